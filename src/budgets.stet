// Each hotel's budget, which has a line for a category in a month.
import error
import format
import json { Json }
import sql { Row }
import time { YearMonth }
import server/db { Page, Tx }
import server/http
import server/verbs { Verbs }
import ./access { AtHotel, Identity }
import ./amounts { Amount }
import ./categories
import ./core/budget { Euros, Line }
import ./months
import ./paging { Paging }
import ./writes

pub fn add_routes(edit router: http.Router<Identity>) {
  router.query("GET /hotels/:hotel_id/budget", list_months)
  router.query("GET /hotels/:hotel_id/budget/:month", show_month)
  writes.add(edit router, "PUT /hotels/:hotel_id/budget/:month", copy_month)
  writes.add(edit router, "PUT /hotels/:hotel_id/budget/:month/:category_id", set_line)
  writes.add(edit router, "DELETE /hotels/:hotel_id/budget/:month/:category_id", delete_line)
}

// The lines of open and closed months alike.
fn all_lines(hotel: AtHotel) -> sql.Rows<Line> {
  """
    select month, category_id, amount from {access.budget_lines(hotel)}
    union all select month, category_id, amount from {access.closed_lines(hotel)}
    """
}

fn lines_in(edit tx: Tx, hotel: AtHotel, month: YearMonth) -> List<Line> {
  tx.all<Line>("select * from {all_lines(hotel)} where month = {month} order by category_id")
}

pub data LineRow is Row { hotel_id: Int, line: Line }
pub data MonthTotal is Row { month: YearMonth, total: Euros }
data MonthSummary is Json { month: YearMonth, total: Euros, is_closed: Bool }

fn list_months(hotel: AtHotel, edit tx: Tx, paging: Paging) -> Page<MonthSummary> {
  totals: sql.Rows<MonthTotal> =
    "select month, sum(amount) as total from {all_lines(hotel)} group by month"
  page = tx.page<MonthTotal>(totals, "month", paging.page())
  closed = months.closed(edit tx)
  items = page.items.map(item => {
    MonthSummary { month: item.month, total: item.total, is_closed: closed.has(item.month) }
  })

  Page { items, next: page.next }
}

data LineView is Json { line: format.Flat<Line>, now_in: List<Int> }
data MonthBudget is Json { total: Euros, is_closed: Bool, lines: List<LineView> }

fn show_month(hotel: AtHotel, edit tx: Tx, month: YearMonth) -> MonthBudget {
  lines = lines_in(edit tx, hotel, month)
  now_in = categories.now_in(edit tx, lines.map(line => line.category_id))
  MonthBudget {
    total: lines.sum(line => line.amount),
    is_closed: months.closed(edit tx).has(month),
    lines: lines.map(line => LineView {
      line: format.Flat(line),
      now_in: now_in[line.category_id],
    }),
  }
}

data LineBody is Json { amount: Amount }

fn set_line(hotel: AtHotel, edit tx: Tx, month: YearMonth, category_id: Int, body: LineBody) {
  months.check_in_range(month)
  months.closed(edit tx).check_open(month)
  categories.check_live(edit tx, category_id)
  tx.execute("""
    insert into {access.budget_lines(hotel)} (hotel_id, month, category_id, amount)
    values ({hotel.id}, {month}, {category_id}, {body.amount.euros})
    on conflict (hotel_id, month, category_id) do update set amount = excluded.amount
    """)
}

fn delete_line(hotel: AtHotel, edit tx: Tx, month: YearMonth, category_id: Int) {
  months.closed(edit tx).check_open(month)
  tx.must_change("""
    delete from {access.budget_lines(hotel)} where month = {month} and category_id = {category_id}
    """)
}

data CopyBody is Json { copy_of: YearMonth }

fn copy_month(hotel: AtHotel, edit tx: Tx, month: YearMonth, body: CopyBody) {
  months.check_in_range(month)
  months.check_in_range(body.copy_of)
  error.check(body.copy_of != month, "A month can't be copied to itself.")
  lines = lines_in(edit tx, hotel, body.copy_of)
  if lines.is_empty() {
    fail error.new(422, "The month to copy has no lines.", code: "nothing_to_copy")
  }

  months.closed(edit tx).check_open(month)

  // A closed line stays in its category once that's retired, but an open one needs a live category.
  now_in = categories.now_in(edit tx, lines.map(line => line.category_id))
  amounts = budget.follow_changes(lines, now_in) catch unclear {
    fail categories.not_live(unclear.category_id)
  }

  rows = access.budget_lines(hotel)
  tx.execute("delete from {rows} where month = {month}")
  _ = tx.insert_all(rows, amounts.map((category_id, amount) => LineRow {
    hotel_id: hotel.id,
    line: Line { month, category_id, amount },
  }))
}
