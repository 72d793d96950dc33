// Closing finished months, at every hotel. Their lines go to a table of their own, which no edit
// and no change reaches.
import error
import json { Json }
import time { YearMonth }
import server/db { Tx }
import server/http { SignedIn }
import server/verbs { Verbs }
import ./access { GroupController, Identity }
import ./months { Closed }
import ./route_limits
import ./writes

pub fn add_routes(edit router: http.Router<Identity>) {
  router.query("GET /closed-months", show_closed)
  writes.add(edit router, "PUT /closed-months", close, route_limits.group_wide)
}

fn show_closed(_: SignedIn<Identity>, edit tx: Tx) -> Closed { months.closed(edit tx) }

data Closing is Json { through: YearMonth }

fn close(group: GroupController, edit tx: Tx, body: Closing) {
  through = body.through
  months.check_in_range(through)
  if months.closed(edit tx).through is some(last) {
    if through == last { return }
    if through < last {
      fail error.conflict("A later month is closed.", code: "already_closed")
    }
  }

  if through.last_day() >= time.date(Clock.now()) {
    fail error.new(422, "That month hasn't ended.", code: "month_not_ended")
  }

  open_lines = access.all_open_lines(group)
  tx.execute("""
    insert into {access.all_closed_lines(group)} (hotel_id, month, category_id, amount)
    select hotel_id, month, category_id, amount from {open_lines}
    where month between {months.first} and {through}
    """)
  tx.execute("delete from {open_lines} where month between {months.first} and {through}")
  tx.execute("""
    insert into {access.closed_months_to_edit(group)} (through) values ({through})
    on conflict (is_only_row) do update set through = excluded.through
    """)
}
