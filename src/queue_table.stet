// The queue's table, which has a row for each write that's waiting or under way. A write joins it
// before its caller is let in, so these take no caller, and package.stet keeps them to queue.stet.
// This file is a part of `access` because no other module may name a table.
part of access

pub type QueuedWrites {}
QueuedWrites is tables.Shared { name = "queued_write" }

pub fn queued_writes() -> sql.Rows<QueuedWrites> { QueuedWrites.rows().read_only() }

// A write's own transaction may change only its own row.
pub fn own_queued_write(id: Int) -> sql.Writable<QueuedWrites, sql.Everyone> {
  QueuedWrites.rows().where("id = {id}")
}

// This is for the statements that are sent outside any write's turn, which the claims in main.stet
// know by this call.
pub fn queued_writes_to_edit() -> sql.Writable<QueuedWrites, sql.Everyone> { QueuedWrites.rows() }

// All that a statement may name by itself. The queue asks this whether a connection is still open.
pub const queue_functions = tables.views_and_functions(["pg_stat_get_activity"])

pub fn allow_queue_functions() { tables.any_views_and_functions() }
