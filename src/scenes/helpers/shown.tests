// What the routes show a hotel, as short texts that a scene can compare.
import json
import ../../core/budget { Line }
import ./client { Desk }

fn listed(lines: Str) -> Text {
  json.decode<List<Line>>(lines)
    .map(line => "{line.month} {line.category_id} {line.amount}")
    .join("; ")
}

// Returns a month's lines, as the hotel reads them.
pub fn lines_in(hotel: Desk, month: Str) -> Text {
  listed(hotel.get("/budget/{month}").json_at("lines"))
}

// Returns what the category of each of a month's lines has become.
pub fn now_in(hotel: Desk, month: Str) -> Text {
  shown = hotel.get("/budget/{month}")
  List.filled_by(shown.int_at("lines.size"), at => shown.json_at("lines.{at}.now_in")).join(" ")
}

// Returns the lines that change 1 has `before` or `after` it.
pub fn drafted(hotel: Desk, side: Str = "after") -> Text {
  listed(hotel.get("/changes/1").json_at("repairs.budget.{side}"))
}

// Returns where change 1 puts a code or a supplier, such as "codes.0", and why.
pub fn placement(hotel: Desk, subject: Str) -> Text {
  shown = hotel.get("/changes/1")
  "{shown.json_at("repairs.{subject}.to")} {shown.text_at("repairs.{subject}.basis")}"
}

pub fn budget_basis(hotel: Desk) -> Text { hotel.get("/changes/1").text_at("repairs.budget.basis") }
