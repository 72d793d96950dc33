// The rules on months: which ones a request may name, and which are closed.
import error
import json { Json }
import time { YearMonth }
import server/db { Tx }
import ./access

// These bound the lines that a change has to repair. An older build stored some outside them, so
// reading and deleting take any month, and those are never closed.
pub const first = YearMonth { year: 2000, month: 1 }
const last = YearMonth { year: 2099, month: 12 }

pub fn check_in_range(month: YearMonth) {
  error.check(first <= month and month <= last, "The month must be from 2000-01 to 2099-12.")
}

pub data Closed is Json { through: YearMonth? }

pub fn closed(edit tx: Tx) -> Closed {
  Closed { through: tx.one<YearMonth>("select through from {access.closed_months()}") }
}

pub fn Closed.has(self, month: YearMonth) -> Bool {
  @through is some(through) and first <= month and month <= through
}

pub fn Closed.check_open(self, month: YearMonth) {
  if @has(month) {
    fail error.conflict("That month is closed.", code: "month_closed")
  }
}
