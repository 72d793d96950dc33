// The order of writes, at every instance of the server. A write takes a number from the database as
// it comes, and is saved once no lower one is left. It holds no connection until it's near the
// front, so the size of the pool has no say in the order.
import error
import sql { Row }
import tasks
import server/db { Tx }
import server/marks
import server/slots
import ./access
import ./write_lock

// ## At this instance

// The numbers of this instance's writes, by their ids. It holds nothing of any hotel's. The
// database has the last word on the order, and this only keeps those at the back from asking it.
pub type Numbers { instance_id: Int, by_id: Map<Int, Int> = Map() }

pub locked port Here = Numbers { instance_id, add, remove, front }

const moved_up = tasks.Notify.new()

pub fn Numbers.new() -> Numbers { Numbers { instance_id: new_id() } }

fn new_id() -> Int { Random.below(1 << 62) }

fn Numbers.instance_id(self) -> Int { @instance_id }
fn Numbers.add(edit self, id: Int, number: Int) { @by_id[id] = number }

// The second waits for the lock while the first has it, so that no time is lost between them.
fn Numbers.front(self) -> List<Int> { @by_id.values().sorted().first_items(2) }

fn Numbers.remove(edit self, id: Int) {
  _ = @by_id.swap_remove(id)
  for number in @front() { moved_up.derive(number).wake_all() }
}

unique type Place { id: Int } cleanup Here.remove(id)

// ## A write's turn

// This is well under the server's limit on requests, past which a write would wait with no number.
const at_once = slots.Limit { name: "writes", max_per_key: 200 }

// Runs `save` as one transaction, once each write that came earlier has ended.
pub fn in_turn<R: Owned, E>(save: marks.Change<Tx, R, E>) -> R {
  slots.try_run(at_once, "", () => {
    place = Place { id: new_id() }
    wait_and_save(place.id, save) catch e {
      // If this fails too, the next write drops the number.
      as_cleanup(() => db.beside_the_request(() => give_up(place.id))) catch _ {}
      fail e
    }
  }) else fail error.new(503, "Too many writes are waiting.")
}

fn wait_and_save<R: Owned, E>(id: Int, save: marks.Change<Tx, R, E>) -> R {
  number = db.beside_the_request(() => take_number(id))
  Here.add(id, number)
  if not moved_up.derive(number).wait_until(() => Here.front().has(number)) { fail too_late() }

  var watch = Watch {}
  loop {
    return db.transaction(tx => {
      check_turn(edit tx, id)
      result = save(edit tx)
      tx.execute("delete from {access.own_queued_write(id)}")
      result
    }) catch Behind(behind) {
      watch.wait_for(behind.first)
      continue
    }
  }
}

// These are sent outside a transaction, so that they needn't wait for slow ones to end.
fn take_number(id: Int) -> Int {
  _ = db.execute(
    "insert into {access.queued_writes_to_edit()} (id, copy_id) values ({id}, {Here.instance_id()})"
  )
  db.one<Int>("select number from {access.queued_writes()} where id = {id}") else fail lost_place()
}

fn give_up(id: Int) {
  _ = db.execute("delete from {access.queued_writes_to_edit()} where id = {id}")
}

type Behind { first: Int }

data First is Row { id: Int, number: Int }

// This is where a write waits for the lock. It then fails with `Behind` unless it has the lowest
// number. The lock comes first, so that nobody can drop that number before the commit.
fn check_turn(edit tx: Tx, id: Int) {
  write_lock.acquire(edit tx)
  first = tx.one<First>("""
    select id, number from {access.queued_writes()}
    where exists (select 1 from {access.queued_writes()} own where own.id = {id})
    order by number limit 1
    """)
    else fail lost_place()
  if first.id != id { fail Behind { first: first.number } }
}

fn too_late() -> error.Error { error.new(503, "The write's turn didn't come in time.") }
fn lost_place() -> error.Error { error.new(503, "The write lost its place.") }

// ## A turn that isn't used

// How long an instance may leave its turn unused, which is as long as it may leave a transaction
// idle.
const patience = 3s

// The same, if the connection that took the number has closed, as it does when its process ends.
const patience_once_closed = 100ms

// What a write has seen of the number that's first.
type Watch { first: Int? = none, unused_for: Duration = 0s }

// Only the pauses here are counted, since a wait for the lock may have been for that write's work.
fn Watch.wait_for(edit self, first: Int) {
  if @first != first {
    @first = first
    @unused_for = 0s
    return
  }

  pause = min(1ms + @unused_for, 100ms)
  if tasks.sleep(pause) is not :woke { fail too_late() }
  @unused_for += pause
  if @unused_for >= patience or (@unused_for >= patience_once_closed and not is_connected(first)) {
    db.beside_the_request(() => drop_instance(first))
  }
}

fn is_connected(number: Int) -> Bool {
  db.one<Int>("""
    select number from {access.queued_writes()} queued
    where number = {number} and exists (select pg_stat_get_activity(queued.backend_pid))
    """)
    is not none
}

// Drops the number that's `stuck`, and the rest of its instance's, so that nobody waits for each in
// turn. If it's this instance that failed to give one up, it keeps those that are still in use.
fn drop_instance(stuck: Int) {
  (here, first_in_use) = (Here.instance_id(), Here.front()[0])
  db.transaction(tx => {
    write_lock.acquire(edit tx)
    tx.execute("""
      delete from {access.queued_writes_to_edit()}
      where copy_id in
          (select queued.copy_id from {access.queued_writes()} queued where queued.number = {stuck})
        and (copy_id <> {here} or number < {first_in_use})
      """)
  })
}
