// The starting points that several subjects share, and what a change makes of them.
import time
import server/scenarios { move_clock }
import ./client {
  Desk, add_category, chosen, close, merge, open_hotel, placed_in, shared_by, split,
}

pub type Seed = Int where 0 <= it < 64

pub fn set_clock(to: Str) {
  move_clock((time.parse(to) else panic("that's no time")) - Clock.now())
}

// ## Power and gas

// Two hotels that use the categories 1 (Luz) and 2 (Gás), and 3 (Limpeza), which no test changes.
// Faro has one approver and one code for Luz, and Porto has two of each.
pub fn stocked_hotels() -> (Desk, Desk) {
  (faro, porto) = (open_hotel("Faro"), open_hotel("Porto"))
  for name in ["Luz", "Gás", "Limpeza"] { _ = add_category(name) }
  for hotel in [copy faro, copy porto] {
    hotel.set_code("6241", "Rede", 1)
    hotel.set_code("6242", "Gás", 2)
    hotel.set_code("6267", "Limpeza", 3)
    hotel.set_supplier("PT500", "EDP", 1)
    hotel.set_budget("2027-03", 1, "100.00")
    hotel.set_budget("2027-03", 2, "50.01")
    hotel.set_budget("2027-03", 3, "7.00")
    hotel.set_budget("2027-04", 1, "0.01")
    hotel.set_rule(1, 500, "Ana")
  }

  faro.set_rule(2, 900, "Ana")
  porto.set_rule(2, 200, "Rui")
  porto.set_code("6243", "Outros", 1)
  (faro, porto)
}

// Leaves change 1, which merges 1 and 2 into 4, ready to activate.
pub fn ready_merge() -> (Desk, Desk) {
  (faro, porto) = stocked_hotels()
  _ = merge([1, 2], "Energia")
  porto.answer("1/approver", chosen("Ana"))
  (faro, porto)
}

// What `stocked_hotels` becomes when 1 and 2 are merged into 4, and Porto chooses Ana.
pub const merged_books: List<Text> = [
  "3; 4",
  "1 6241 4; 1 6242 4; 1 6267 3; 2 6241 4; 2 6242 4; 2 6243 4; 2 6267 3",
  "1 PT500 4; 2 PT500 4",
  "1 2027-03 3 7.00; 1 2027-03 4 150.01; 1 2027-04 4 0.01; "
    + "2 2027-03 3 7.00; 2 2027-03 4 150.01; 2 2027-04 4 0.01",
  "1 4 500.00 Ana; 2 4 200.00 Ana",
]

// Leaves change 1, which splits 1 into 4 and 5, ready to activate.
pub fn ready_split() -> (Desk, Desk) {
  (faro, porto) = stocked_hotels()
  _ = split(1, ["Luz", "Rede"])
  porto.answer("1/codes/6243", placed_in(4))
  porto.answer("1/suppliers/PT500", placed_in(4))
  porto.answer("1/budget", shared_by([(4, 1), (5, 2)]))
  (faro, porto)
}

// What `ready_split` becomes.
pub const split_books: List<Text> = [
  "2; 3; 4; 5",
  "1 6241 5; 1 6242 2; 1 6267 3; 2 6241 5; 2 6242 2; 2 6243 4; 2 6267 3",
  "1 PT500 5; 2 PT500 4",
  "1 2027-03 2 50.01; 1 2027-03 3 7.00; 1 2027-03 5 100.00; 1 2027-04 5 0.01; "
    + "2 2027-03 2 50.01; 2 2027-03 3 7.00; 2 2027-03 4 33.33; 2 2027-03 5 66.67; "
    + "2 2027-04 4 0.00; 2 2027-04 5 0.01",
  "1 2 900.00 Ana; 1 4 500.00 Ana; 1 5 500.00 Ana; "
    + "2 2 200.00 Rui; 2 4 500.00 Ana; 2 5 500.00 Ana",
]

// ## Cleaning and laundry

// Change 1 splits category 1 into 2 (Limpeza) and 3 (Lavandaria), and Porto has answered it all.
pub fn answered_laundry() -> Desk {
  (porto, both) = (open_hotel("Porto"), add_category("Limpeza e lavandaria"))
  porto.set_code("6267", "Detergentes", both)
  porto.set_code("6268", "Roupa", both)
  porto.set_supplier("F17", "Lavandaria Sol", both)
  _ = split(both, ["Limpeza", "Lavandaria"])
  porto.answer("1/codes/6267", placed_in(2))
  porto.answer("1/codes/6268", placed_in(3))
  porto.answer("1/suppliers/F17", placed_in(3))
  porto
}

fn stock_laundry(hotel: Desk) {
  hotel.set_code("6267", "Limpeza", 1)
  hotel.set_code("6268", "Lavandaria", 1)
  for (month, category_id, amount) in [
    ("2026-11", 1, "600"),
    ("2026-12", 1, "900"),
    ("2027-01", 1, "3500"),
    ("2027-02", 1, "0"),
    ("2027-08", 1, "12000.01"),
    ("2026-11", 2, "40"),
    ("2027-01", 2, "40"),
  ] {
    hotel.set_budget(month, category_id, amount)
  }
}

// It's January 2027, and 2026-11 is closed. Each hotel uses the categories 1 and 2 (Jardins), and
// change 1 splits the first into 3 (Limpeza) and 4 (Lavandaria).
pub fn laundries(hotel_names: [Str]) -> List<Desk> {
  set_clock("2027-01-07T09:00:00Z")
  for name in ["Limpeza e lavandaria", "Jardins"] { _ = add_category(name) }
  desks = hotel_names.map(name => open_hotel(name))
  for desk in desks { stock_laundry(desk) }
  _ = split(1, ["Limpeza", "Lavandaria"])
  expect close("2026-11").status() == 204
  desks
}

pub fn laundry() -> Desk { laundries(["Porto"])[0] }

// Equal shares for the two parts of that split.
pub const evenly: List<(Int, Int)> = [(3, 1), (4, 1)]
