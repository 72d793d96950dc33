// Moving budget lines to other categories, without changing any month's total.
import json { Json }
import sql { Row }
import time { YearMonth }

pub type Euros = Decimal(2)

// What a controller may enter. A merged line may come to more.
pub type Amount = Euros where 0 <= it <= 1_000_000_000

pub data Line is Json, Row { month: YearMonth, category_id: Int, amount: Euros }

// Large enough that a weight can be an amount in cents.
pub type Weight = Int where 1 <= it <= 100_000_000_000

pub data Share is Json, Row { category_id: Int, weight: Weight }

pub spec fn cents_in(lines: [Line], month: YearMonth) -> Int {
  lines.sum(line => if line.month == month { line.amount.units } else { 0 })
}

// Pools each month's lines, and shares that total out by weight.
pub fn reallocate(lines: [Line], shares: [Share]) -> List<Line> {
  require not shares.is_empty()
  claim every month: YearMonth { cents_in(result, month) == cents_in(lines, month) }
  claim every line in result { shares.any(share => share.category_id == line.category_id) }

  var moved = List<Line>()
  for month, total in monthly_totals(lines) { moved.append(share_out(month, total, shares)) }
  moved
}

fn monthly_totals(lines: [Line]) -> Map<YearMonth, Euros> {
  claim every month: YearMonth { (result.get(month) else 0).units == cents_in(lines, month) }

  var totals = Map<YearMonth, Euros>()
  for line in lines { totals.get_or_insert(line.month, 0) += line.amount }
  totals
}

// The cents that rounding leaves over go to the shares that lost most by it, or else to the first.
fn share_out(month: YearMonth, total: Euros, shares: [Share]) -> List<Line> {
  require not shares.is_empty()
  claim every other: YearMonth {
    cents_in(result, other) == if other == month { total.units } else { 0 }
  }

  claim every line in result { shares.any(share => share.category_id == line.category_id) }

  amounts = total.split_by_weights(shares.map(share => Int(share.weight)))
    else panic("every weight is positive")
  List.filled_by(shares.size, at => {
    Line { month, category_id: shares[at].category_id, amount: amounts[at] }
  })
}
