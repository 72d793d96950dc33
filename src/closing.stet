// Closing finished months, at every hotel. Their lines go to a table of their own, which no edit
// and no change reaches.
import error
import json { Json }
import time { YearMonth }
import server/db { Tx }
import server/http { SignedIn }
import server/verbs { Verbs }
import ./access { GroupController, Identity }
import ./budgets
import ./drafts
import ./writes

pub fn add_routes(edit router: http.Router<Identity>) {
  router.query("GET /closed-months", show_closed)
  writes.add(edit router, "PUT /closed-months", close, drafts.group_wide)
}

// An older build stored some lines before this, and those stay open.
const first_month = YearMonth { year: 2000, month: 1 }

pub data Closed is Json { through: YearMonth? }

pub fn load(edit tx: Tx) -> Closed {
  Closed { through: tx.one<YearMonth>("select through from {access.closed_months()}") }
}

pub fn Closed.has(self, month: YearMonth) -> Bool {
  @through is some(last) and first_month <= month and month <= last
}

pub fn Closed.check_open(self, month: YearMonth) {
  if @has(month) {
    fail error.conflict("That month is closed.", code: "month_closed")
  }
}

fn show_closed(_: SignedIn<Identity>, edit tx: Tx) -> Closed { load(edit tx) }

data Closing is Json { through: YearMonth }

fn close(group: GroupController, edit tx: Tx, body: Closing) {
  through = body.through
  budgets.check_century(through)
  if load(edit tx).through is some(last) {
    if through == last { return }
    if through < last {
      fail error.conflict("A later month is closed.", code: "already_closed")
    }
  }

  if through.last_day() >= time.date(Clock.now()) {
    fail error.new(422, "That month hasn't ended.", code: "month_not_ended")
  }

  open_lines = access.all_open_lines(group)
  tx.execute("""
    insert into {access.all_closed_lines(group)} (hotel_id, month, category_id, amount)
    select hotel_id, month, category_id, amount from {open_lines}
    where month between {first_month} and {through}
    """)
  tx.execute("delete from {open_lines} where month between {first_month} and {through}")
  tx.execute("""
    insert into {access.closed_months_to_edit(group)} (through) values ({through})
    on conflict (is_only_row) do update set through = excluded.through
    """)
}
