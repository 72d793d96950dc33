// Moving budget lines to other categories, without changing any month's total.
import json { Json }
import maps
import sql { Row }
import time { YearMonth }

pub type Euros = Decimal(2)

pub data Line is Json, Row { month: YearMonth, category_id: Int, amount: Euros }

// Large enough that a weight can be an amount in cents.
pub type Weight = Int where 1 <= it <= 100_000_000_000

pub data Share is Json, Row { category_id: Int, weight: Weight }

// The shares of each month that has its own. Any other month goes by the general shares.
pub type MonthShares = Map<YearMonth, List<Share>>

pub spec fn cents_in(lines: [Line], month: YearMonth) -> Int {
  lines.sum(line => if line.month == month { line.amount.units } else { 0 })
}

spec fn cents_at(lines: [Line], month: YearMonth, category_id: Int) -> Int {
  lines.sum(line => {
    if line.month == month and line.category_id == category_id { line.amount.units } else { 0 }
  })
}

// `cents` is less than a cent away from total * weight / whole.
spec fn is_fair(cents: Int, total: Int, weight: Int, whole: Int) -> Bool {
  -whole < cents * whole - total * weight < whole
}

spec fn total_weight(shares: [Share]) -> Int { shares.sum(share => share.weight) }

pub spec fn are_distinct(shares: [Share]) -> Bool {
  every i in 0..shares.size {
    every j in 0..i { shares[i].category_id != shares[j].category_id }
  }
}

// In this month, each share's category has its part of the old total, to within a cent.
pub spec fn is_shared_by(shares: [Share], month: YearMonth, before: [Line], after: [Line]) -> Bool {
  every share in shares {
    is_fair(
      cents_at(after, month, share.category_id),
      cents_in(before, month),
      share.weight,
      total_weight(shares),
    )
  }
}

pub spec fn shares_in(month: YearMonth, shares: [Share], month_shares: MonthShares) -> [Share] {
  if month_shares.get(month) is some(own) { own } else { shares }
}

// Pools each month's lines, and divides that total by its own shares, or else by `shares`.
pub fn reallocate(lines: [Line], shares: [Share], month_shares: MonthShares = Map()) -> List<Line> {
  require not shares.is_empty(), month_shares.all((_, own) => not own.is_empty())
  claim every month: YearMonth { cents_in(result, month) == cents_in(lines, month) }
  claim every line in result { lines.any(old_line => old_line.month == line.month) }
  claim every line in result {
    shares_in(line.month, shares, month_shares).any(share => share.category_id == line.category_id)
  }

  claim every month: YearMonth {
    if are_distinct(shares_in(month, shares, month_shares)) {
      is_shared_by(shares_in(month, shares, month_shares), month, lines, result)
    }
  }

  var moved = List<Line>()
  totals = monthly_totals(lines)
  for month, total in totals {
    invariant every line in moved { totals.has(line.month) }
    invariant every done: YearMonth {
      cents_in(moved, done) == if _rest.has(done) { 0 } else { cents_in(lines, done) }
    }

    invariant every done: YearMonth {
      if totals.has(done) and not _rest.has(done) {
        if are_distinct(shares_in(done, shares, month_shares)) {
          is_shared_by(shares_in(done, shares, month_shares), done, lines, moved)
        }
      } else {
        every id: Int { cents_at(moved, done, id) == 0 }
      }
    }

    moved.append(share_out(month, total, month_shares.get(month) else shares))
  }

  moved
}

// Returns the months whose lines don't come to zero, in ascending order.
pub fn funded_months(lines: [Line]) -> List<YearMonth> {
  claim every month: YearMonth { result.has(month) == (cents_in(lines, month) != 0) }

  monthly_totals(lines).filter((_, total) => total != 0).keys().sorted()
}

fn monthly_totals(lines: [Line]) -> Map<YearMonth, Euros> {
  claim every month: YearMonth { (result.get(month) else 0).units == cents_in(lines, month) }
  claim every month, _ in result { lines.any(line => line.month == month) }

  var totals = Map<YearMonth, Euros>()
  for line in lines { totals.get_or_insert(line.month, 0) += line.amount }
  totals
}

// The cents that rounding leaves over go to the shares that lost most by it, or else to the first.
fn share_out(month: YearMonth, total: Euros, shares: [Share]) -> List<Line> {
  require not shares.is_empty()
  claim every other: YearMonth {
    cents_in(result, other) == if other == month { total.units } else { 0 }
  }

  claim every line in result { line.month == month }
  claim every line in result { shares.any(share => share.category_id == line.category_id) }
  claim every other: YearMonth {
    every id: Int { other == month or cents_at(result, other, id) == 0 }
  }

  claim if are_distinct(shares) {
    every share in shares {
      is_fair(
        cents_at(result, month, share.category_id),
        total.units,
        share.weight,
        total_weight(shares),
      )
    }
  }

  amounts = total.split_by_weights(shares.map(share => Int(share.weight)))
    else panic("every weight is positive")
  List.filled_by(shares.size, at => {
    Line { month, category_id: shares[at].category_id, amount: amounts[at] }
  })
}

// ## Copying a month

// The live categories that each category has become.
pub type NowIn = Map<Int, List<Int>>

pub data NeedsShares { category_id: Int }

spec fn is_clear(line: Line, now_in: NowIn) -> Bool {
  line.amount.units == 0 or now_in[line.category_id].size == 1
}

spec fn cents_now_in(lines: [Line], now_in: NowIn, id: Int) -> Int {
  lines.sum(line => if now_in[line.category_id].has(id) { line.amount.units } else { 0 })
}

// Returns what each live category gets of these lines. It fails if money would have to be shared
// out.
pub fn follow_changes(lines: [Line], now_in: NowIn) -> Map<Int, Euros> {
  require lines.all(line => now_in.has(line.category_id))
  claim succeeds == every line in lines { is_clear(line, now_in) }
  claim if succeeds {
    maps.sum(result, amount => amount.units) == lines.sum(line => line.amount.units)
  }

  claim if succeeds {
    every id: Int {
      result.has(id) == lines.any(line => now_in[line.category_id].has(id))
    }
  }

  claim if succeeds {
    every id: Int {
      (result.get(id) else 0).units == cents_now_in(lines, now_in, id)
    }
  }

  var amounts = Map<Int, Euros>()
  for at, line in lines {
    invariant every id: Int {
      (amounts.get(id) else 0).units == cents_now_in(lines[..at], now_in, id)
    }

    invariant maps.sum(amounts, amount => amount.units)
      == lines[..at].sum(done => done.amount.units)
    invariant every id: Int {
      amounts.has(id) == lines[..at].any(done => now_in[done.category_id].has(id))
    }

    add_line(edit amounts, line, now_in[line.category_id])
  }

  amounts
}

fn add_line(edit amounts: Map<Int, Euros>, line: Line, ids: [Int]) {
  claim succeeds == (line.amount.units == 0 or ids.size == 1)
  claim if succeeds {
    maps.sum(amounts, amount => amount.units)
      == maps.sum(old amounts, amount => amount.units) + line.amount.units
  }

  claim if succeeds {
    every id: Int { amounts.has(id) == ((old amounts).has(id) or ids.has(id)) }
  }

  claim if succeeds {
    every id: Int {
      (amounts.get(id) else 0).units
        == ((old amounts).get(id) else 0).units + if ids.has(id) { line.amount.units } else { 0 }
    }
  }

  if ids is [only] {
    amounts.get_or_insert(only, 0) += line.amount
  } else if line.amount == 0 {
    for id in ids {
      if not amounts.has(id) { amounts[id] = 0 }
    }
  } else {
    fail NeedsShares { category_id: line.category_id }
  }
}
