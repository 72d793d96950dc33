// How an amount or a threshold is read.
import json
import ../main { with_server }
import ./helpers/client { Desk, add_category, open_hotel }
import ./helpers/postgres { stored_budget, stored_rules }

with main

// Sets both an amount and a threshold that were 80.00 to what's `written`. They have to be `saved`
// as that, or else refused and left as they were.
fn expect_read_as(porto: Desk, written: Str, saved: Text?) {
  porto.set_budget("2027-03", 1, "80.00")
  porto.set_rule(1, 80, "Ana")
  status = if saved is none { 400 } else { 204 }
  expect porto.put("/budget/2027-03/1", "\{\"amount\":{written}}").status() == status
  expect porto.put("/approval-rules/1", "\{\"threshold\":{written},\"approver\":\"Ana\"}").status()
    == status
  expect stored_budget() == "1 2027-03 1 {saved else "80.00"}"
  expect stored_rules() == "1 1 {saved else "80.00"} Ana"
}

test "an amount or a threshold can't have three digits after the point, even if they're zeros" {
  with_server(() => {
    (porto, _) = (open_hotel("Porto"), add_category("Luz"))
    for written in ["12.500", "1.000", "0.000", "12.5000", `"12.500"`, "1.205"] {
      expect_read_as(porto, written, none)
    }

    for written in ["12.5", "12.50", `"12.50"`] { expect_read_as(porto, written, "12.50") }
    expect_read_as(porto, "12500", "12500.00")
  })
}

type WholeEuros = Int where 0 <= it < 1_000_000_000
type TwoDigits = Int where 0 <= it <= 99

test "an amount is saved as it's written if it has up to two digits after the point, or else refused" (
  euros: WholeEuros,
  cents: TwoDigits,
) {
  set_time_limit(5m)
  with_server(() => {
    (porto, _) = (open_hotel("Porto"), add_category("Luz"))
    for places in 0..=5 {
      digits = copy "{cents.zero_pad(2)}000"[..places]
      number = if places == 0 { "{euros}" } else { "{euros}.{digits}" }
      saved: Text? = if places <= 2 { "{euros}.{digits.pad_end(2, '0')}" } else { none }
      for written in [
        copy number,
        "{number}e0",
        json.quote(number),
        json.quote(number).replace(".", `\u002e`),
      ] {
        expect_read_as(porto, written, saved)
      }
    }
  })
}

test "an amount may have an exponent unless it's in quotes" {
  with_server(() => {
    (porto, _) = (open_hotel("Porto"), add_category("Luz"))
    for written in ["1.25e1", "1.25E+001", "12500e-3", "125e-0001"] {
      expect_read_as(porto, written, "12.50")
    }

    for written in [
      `"1e3"`,
      `"+1"`,
      `".5"`,
      `"1."`,
      `"12,50"`,
      "1e-3",
      "-1",
      "1e30",
      "null",
      "[1]",
    ] {
      expect_read_as(porto, written, none)
    }
  })
}
