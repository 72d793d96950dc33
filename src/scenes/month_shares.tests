// Splitting a budget month by month.
import ../main { with_server }
import ./helpers/client {
  activate, by_season, close, group, merge, named, placed_in, refusal, season, shared_by,
}
import ./helpers/fixtures { evenly, laundry }
import ./helpers/postgres { stored_budget }
import ./helpers/shown { budget_basis, drafted, lines_in, now_in }

with main

test "the budget question lists the open months that aren't zero, and closing can end it" {
  with_server(() => {
    porto = laundry()
    asked = `[{"about":"budget","months":["2026-12","2027-01","2027-08"]}]`
    expect porto.get("/changes/1").json_at("questions") == asked
    expect porto.get("/questions").json_at("items.0.questions") == asked
    expect group().get("/changes/1/questions").json_at("waiting_for.0.questions") == asked
    expect porto.get("/changes/1")
      .json_at("repairs.budget")
      .ends_with(`12000.01}],"basis":"unanswered"}`)

    for month in ["2027-01", "2027-08"] { porto.set_budget(month, 1, "0") }
    expect porto.get("/changes/1").json_at("questions.0.months") == `["2026-12"]`
    expect close("2026-12").status() == 204
    expect porto.get("/changes/1").json_at("questions") == "[]"
    expect porto.get("/changes/1").text_at("repairs.budget.basis") == "nothing_to_decide"
  })
}

test "a split goes by season once the other months are closed, and a merge follows it" {
  with_server(() => {
    porto = laundry()
    porto.answer("1/budget", by_season([
      season("2027-01", [(3, 6), (4, 1)]),
      season("2027-08", [(3, 1), (4, 3)]),
    ]))
    expect porto.get("/changes/1").json_at("questions")
      == `[{"about":"budget","months":["2026-12"]}]`
    expect budget_basis(porto) == "unanswered" and refusal(activate(1)) == "409 unanswered"
    expect close("2026-12").status() == 204
    expect porto.get("/changes/1").json_at("questions") == "[]"

    expect activate(1).status() == 200
    expect drafted(porto)
      == "2027-01 3 3000.00; 2027-01 4 500.00; 2027-02 3 0.00; 2027-02 4 0.00; "
        + "2027-08 3 3000.00; 2027-08 4 9000.01"
    expect drafted(porto, "before") == "2027-01 1 3500.00; 2027-02 1 0.00; 2027-08 1 12000.01"
    expect stored_budget()
      == "1 2026-11 1 600.00; 1 2026-11 2 40.00; 1 2026-12 1 900.00; "
        + "1 2027-01 2 40.00; 1 2027-01 3 3000.00; 1 2027-01 4 500.00; "
        + "1 2027-02 3 0.00; 1 2027-02 4 0.00; 1 2027-08 3 3000.00; 1 2027-08 4 9000.01"
    expect porto.get("/budget/2026-12").json_at("is_closed") == "true"
    expect now_in(porto, "2026-12") == "[3,4]"

    _ = merge([4, 2], "Serviços externos")
    expect now_in(porto, "2026-11") == "[3,4] [2]" and now_in(porto, "2027-01") == "[2] [3] [4]"
    expect activate(2).status() == 200
    expect lines_in(porto, "2027-01") == "2027-01 3 3000.00; 2027-01 5 540.00"
    expect lines_in(porto, "2026-11") == "2026-11 1 600.00; 2026-11 2 40.00"
    expect porto.get("/budget/2026-11").json_at("total") == "640.00"
    expect now_in(porto, "2026-11") == "[3,5] [5]"
    expect group().post("/categories", named("Jardins")).status() == 201
    expect now_in(porto, "2026-11") == "[3,5] [5]"
  })
}

test "a month's weights count once it has a line, and each answer replaces the whole of the last" {
  with_server(() => {
    porto = laundry()
    seasons = [season("2027-08", [(3, 1), (4, 3)]), season("2027-09", [(3, 1), (4, 9)])]
    porto.answer("1/budget", by_season(seasons, evenly))
    winter = "2026-12 3 450.00; 2026-12 4 450.00; 2027-01 3 1750.00; 2027-01 4 1750.00; "
      + "2027-02 3 0.00; 2027-02 4 0.00"
    expect drafted(porto) == "{winter}; 2027-08 3 3000.00; 2027-08 4 9000.01"
    porto.set_budget("2027-09", 1, "100")
    expect drafted(porto).ends_with("2027-08 4 9000.01; 2027-09 3 10.00; 2027-09 4 90.00")

    porto.answer("1/budget", shared_by(evenly))
    expect drafted(porto)
      == "{winter}; 2027-08 3 6000.01; 2027-08 4 6000.00; 2027-09 3 50.00; 2027-09 4 50.00"
    porto.answer("1/budget", by_season(seasons))
    expect porto.get("/changes/1").json_at("questions.0.months") == `["2026-12","2027-01"]`
    expect group().delete("/changes/1").status() == 204
  })
}

test "the months that have no weights follow the codes" {
  with_server(() => {
    porto = laundry()
    porto.answer("1/codes/6267", placed_in(4))
    expect budget_basis(porto) == "follows_codes"
    porto.answer("1/budget", by_season([season("2027-01", [(3, 6), (4, 1)])]))
    expect porto.get("/changes/1").json_at("questions") == "[]"
      and budget_basis(porto) == "answered"
    expect drafted(porto)
      == "2026-12 4 900.00; 2027-01 3 3000.00; 2027-01 4 500.00; 2027-02 4 0.00; 2027-08 4 12000.01"

    // Neither of these is used in the end.
    porto.answer("1/budget", by_season([season("2026-12", evenly), season("2027-09", evenly)]))
    expect budget_basis(porto) == "answered"
    expect close("2026-12").status() == 204 and budget_basis(porto) == "follows_codes"
  })
}

fn months_from_2030(count: Int) -> Text {
  by_season(
    List.filled_by(count, at => season("{2030 + at / 12}-{(at % 12 + 1).zero_pad(2)}", evenly))
  )
}

test "a refused budget answer leaves the last one standing" {
  with_server(() => {
    porto = laundry()
    porto.answer("1/budget", months_from_2030(120))
    porto.answer("1/budget", by_season([season("2026-12", [(3, 2), (4, 1)])], evenly))
    (january, closed) = (season("2027-01", evenly), season("2026-11", evenly))
    for_gardens = season("2027-01", [(3, 1), (2, 1)])
    shown = drafted(porto)
    expect shown.starts_with("2026-12 3 600.00; 2026-12 4 300.00; 2027-01")
    for body in [
      copy `{}`,
      copy `{"shares":null,"months":null}`,
      by_season([], evenly),
      by_season([january]).replace(`"months"`, `"shares":[],"months"`),
      by_season([january, january]),
      by_season([season("2100-01", evenly)]),
      by_season([season("1999-12", evenly)]),
      months_from_2030(121),
      by_season([season("2027-01", [])]),
      by_season([season("2027-01", [(3, 0)])]),
      by_season([season("2027-01", [(3, 1), (3, 1)])]),
      by_season([closed, for_gardens, season("2100-01", evenly)]),
    ] {
      expect porto.put("/changes/1/budget", body).status() == 400 and drafted(porto) == shown
    }

    for (body, reason) in [
      (by_season([for_gardens]), "422 not_a_target"),
      (by_season([closed, for_gardens]), "422 not_a_target"),
      (by_season([january, closed]), "409 month_closed"),
    ] {
      expect refusal(porto.put("/changes/1/budget", body)) == reason and drafted(porto) == shown
    }

    expect close("2026-12").status() == 204 and activate(1).status() == 200
    expect lines_in(porto, "2026-12") == "2026-12 1 900.00"
  })
}
