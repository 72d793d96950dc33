// Splitting a budget month by month.
import ../main { with_server }
import ./helpers/client {
  activate, by_month, close, group, merge, named, placed_in, refusal, shared_by, shares_for,
}
import ./helpers/fixtures { evenly, laundry }
import ./helpers/postgres { stored_budget }
import ./helpers/shown { budget_basis, drafted, lines_in, now_in }

with main

test "the budget question lists the open months that aren't zero, and closing can end it" {
  with_server(() => {
    porto = laundry()
    asked = `[{"about":"budget","months":["2026-12","2027-01","2027-08"]}]`
    expect porto.get("/changes/1").json_at("questions") == asked
    expect porto.get("/questions").json_at("items.0.questions") == asked
    expect group().get("/changes/1/questions").json_at("waiting_for.0.questions") == asked
    expect porto.get("/changes/1")
      .json_at("repairs.budget")
      .ends_with(`12000.01}],"basis":"unanswered"}`)

    for month in ["2027-01", "2027-08"] { porto.set_budget(month, 1, "0") }
    expect porto.get("/changes/1").json_at("questions.0.months") == `["2026-12"]`
    expect close("2026-12").status() == 204
    expect porto.get("/changes/1").json_at("questions") == "[]"
    expect porto.get("/changes/1").text_at("repairs.budget.basis") == "nothing_to_decide"
  })
}

test "a split goes by each month's own shares once the other months are closed, and a merge follows it" {
  with_server(() => {
    porto = laundry()
    porto.answer("1/budget", by_month([
      shares_for("2027-01", [(3, 6), (4, 1)]),
      shares_for("2027-08", [(3, 1), (4, 3)]),
    ]))
    expect porto.get("/changes/1").json_at("questions")
      == `[{"about":"budget","months":["2026-12"]}]`
    expect budget_basis(porto) == "unanswered" and refusal(activate(1)) == "409 unanswered"
    expect close("2026-12").status() == 204
    expect porto.get("/changes/1").json_at("questions") == "[]"

    expect activate(1).status() == 200
    expect drafted(porto)
      == "2027-01 3 3000.00; 2027-01 4 500.00; 2027-02 3 0.00; 2027-02 4 0.00; "
        + "2027-08 3 3000.00; 2027-08 4 9000.01"
    expect drafted(porto, "before") == "2027-01 1 3500.00; 2027-02 1 0.00; 2027-08 1 12000.01"
    expect stored_budget()
      == "1 2026-11 1 600.00; 1 2026-11 2 40.00; 1 2026-12 1 900.00; "
        + "1 2027-01 2 40.00; 1 2027-01 3 3000.00; 1 2027-01 4 500.00; "
        + "1 2027-02 3 0.00; 1 2027-02 4 0.00; 1 2027-08 3 3000.00; 1 2027-08 4 9000.01"
    expect porto.get("/budget/2026-12").json_at("is_closed") == "true"
    expect now_in(porto, "2026-12") == "[3,4]"

    _ = merge([4, 2], "Serviços externos")
    expect now_in(porto, "2026-11") == "[3,4] [2]" and now_in(porto, "2027-01") == "[2] [3] [4]"
    expect activate(2).status() == 200
    expect lines_in(porto, "2027-01") == "2027-01 3 3000.00; 2027-01 5 540.00"
    expect lines_in(porto, "2026-11") == "2026-11 1 600.00; 2026-11 2 40.00"
    expect porto.get("/budget/2026-11").json_at("total") == "640.00"
    expect now_in(porto, "2026-11") == "[3,5] [5]"
    expect group().post("/categories", named("Jardins")).status() == 201
    expect now_in(porto, "2026-11") == "[3,5] [5]"
  })
}

test "a month's shares count once it has a line, and each answer replaces the whole of the last" {
  with_server(() => {
    porto = laundry()
    month_shares = [
      shares_for("2027-08", [(3, 1), (4, 3)]),
      shares_for("2027-09", [(3, 1), (4, 9)]),
    ]
    porto.answer("1/budget", by_month(month_shares, evenly))
    winter = "2026-12 3 450.00; 2026-12 4 450.00; 2027-01 3 1750.00; 2027-01 4 1750.00; "
      + "2027-02 3 0.00; 2027-02 4 0.00"
    expect drafted(porto) == "{winter}; 2027-08 3 3000.00; 2027-08 4 9000.01"
    porto.set_budget("2027-09", 1, "100")
    expect drafted(porto).ends_with("2027-08 4 9000.01; 2027-09 3 10.00; 2027-09 4 90.00")

    porto.answer("1/budget", shared_by(evenly))
    expect drafted(porto)
      == "{winter}; 2027-08 3 6000.01; 2027-08 4 6000.00; 2027-09 3 50.00; 2027-09 4 50.00"
    porto.answer("1/budget", by_month(month_shares))
    expect porto.get("/changes/1").json_at("questions.0.months") == `["2026-12","2027-01"]`
    expect group().delete("/changes/1").status() == 204
  })
}

test "the months that have no shares follow the codes" {
  with_server(() => {
    porto = laundry()
    porto.answer("1/codes/6267", placed_in(4))
    expect budget_basis(porto) == "follows_codes"
    porto.answer("1/budget", by_month([shares_for("2027-01", [(3, 6), (4, 1)])]))
    expect porto.get("/changes/1").json_at("questions") == "[]"
      and budget_basis(porto) == "answered"
    expect drafted(porto)
      == "2026-12 4 900.00; 2027-01 3 3000.00; 2027-01 4 500.00; 2027-02 4 0.00; 2027-08 4 12000.01"

    // Neither of these is used in the end.
    porto.answer("1/budget", by_month([
      shares_for("2026-12", evenly),
      shares_for("2027-09", evenly),
    ]))
    expect budget_basis(porto) == "answered"
    expect close("2026-12").status() == 204 and budget_basis(porto) == "follows_codes"
  })
}

fn months_from_2030(count: Int) -> Text {
  by_month(
    List.filled_by(count, at => shares_for("{2030 + at / 12}-{(at % 12 + 1).zero_pad(2)}", evenly))
  )
}

test "a refused budget answer leaves the last one standing" {
  with_server(() => {
    porto = laundry()
    porto.answer("1/budget", months_from_2030(120))
    porto.answer("1/budget", by_month([shares_for("2026-12", [(3, 2), (4, 1)])], evenly))
    (january, closed) = (shares_for("2027-01", evenly), shares_for("2026-11", evenly))
    for_gardens = shares_for("2027-01", [(3, 1), (2, 1)])
    shown = drafted(porto)
    expect shown.starts_with("2026-12 3 600.00; 2026-12 4 300.00; 2027-01")
    for body in [
      copy `{}`,
      copy `{"shares":null,"months":null}`,
      by_month([], evenly),
      by_month([january]).replace(`"months"`, `"shares":[],"months"`),
      by_month([january, january]),
      by_month([shares_for("2100-01", evenly)]),
      by_month([shares_for("1999-12", evenly)]),
      months_from_2030(121),
      by_month([shares_for("2027-01", [])]),
      by_month([shares_for("2027-01", [(3, 0)])]),
      by_month([shares_for("2027-01", [(3, 1), (3, 1)])]),
      by_month([closed, for_gardens, shares_for("2100-01", evenly)]),
    ] {
      expect porto.put("/changes/1/budget", body).status() == 400 and drafted(porto) == shown
    }

    for (body, reason) in [
      (by_month([for_gardens]), "422 not_a_target"),
      (by_month([closed, for_gardens]), "422 not_a_target"),
      (by_month([january, closed]), "409 month_closed"),
    ] {
      expect refusal(porto.put("/changes/1/budget", body)) == reason and drafted(porto) == shown
    }

    expect close("2026-12").status() == 204 and activate(1).status() == 200
    expect lines_in(porto, "2026-12") == "2026-12 1 900.00"
  })
}
