// The order of writes, and the limits on waiting.
import net
import random
import sim
import tasks
import unix
import server/db
import server/scenarios { HostProcess, anonymous, becomes_true, set_peer, start_command, wait }
import server/test_db
import ../main { with_server }
import ./helpers/client { activate, group, named, shared_by }
import ./helpers/every_write { group_chores, porto_answers, porto_edits, sender_of }
import ./helpers/fixtures { Seed, ready_merge, ready_split }
import ./helpers/postgres { add_slip }

with main

// A slow database stands in for large books. The others write for longer than the activation may
// take, so it can't succeed by outlasting them.
test "a long activation isn't held off by other writes, and doesn't make them fail" {
  writes = each(porto_edits(), porto_answers(), group_chores())
  with_server(() => {
    (_, porto) = ready_split()
    writer = sender_of(writes, porto)
    set_peer("sql", :slow(100ms))
    started = Clock.monotonic()
    (status, _) = tasks.all(
      () => group().with_timeout(15s).post("/changes/1/activate", "").end,
      () => {
        while Clock.monotonic() - started < 20s {
          for request in writes { expect request.send_as(writer) < 500 }
        }
      },
    )

    expect status is :status(200)
  })
}

// The ports of two instances of the server.
const here = 8090
const there = 9000

fn start_second_instance() -> HostProcess {
  process = start_command("PORT={there}")
  expect becomes_true(10s, () => anonymous().with_port(there).get("/healthz").end is :status(200))
  process
}

fn hold_up_records(time: Duration) {
  var patient = test_db.of_scene()
  patient.idle_transaction_timeout = none
  with db.Pool = db.new_pool(), db.Db = patient {
    db.transaction_no_retry(tx => {
      _ = tx.execute_and_count(db.unchecked("lock table applied_repair"))
      wait(time)
    })
  }
}

// Activates change 1, and keeps that from ending for `time`, as large books would. `meanwhile`
// starts once it has begun.
fn behind_an_activation<R: Owned>(time: Duration, meanwhile: fn() -> R, ends_with: Int = 200) -> R {
  (_, status, result) = tasks.all(
    () => hold_up_records(time),
    () => {
      wait(50ms)
      activate(1).status()
    },
    () => {
      wait(200ms)
      meanwhile()
    },
  )

  expect status == ends_with
  result
}

// Just over the 0.1 s within which writes may be saved in either order.
const apart = 101ms

// Sends a write to each port in turn, without waiting for the replies, and returns their statuses.
// Each adds a category that's named by its position.
fn add_in_turn(ports: [net.Port]) -> List<Int> {
  tasks.map_index(ports.size, max_tasks: ports.size, at => {
    wait(apart * at)
    group().with_port(ports[at]).post("/categories", named("{at}")).status()
  })
}

// Returns those positions, in the order that they were saved.
fn order_saved() -> List<Int> {
  rows = test_db.rows("select name from category order by id")
  rows.filter_map(row => row[0]?.to_int())
}

type Crowd = Int where 0 <= it <= 100
type Seconds = Int where 1 <= it <= 12

test "writes are saved in the order that they came, however many wait and wherever" (
  count: Crowd,
  seconds: Seconds,
  seed: Seed,
) {
  set_time_limit(10m)
  var rng = random.new(seed)
  var ports: List<net.Port> = List.filled(50, here) + List.filled(50, there)
  if seed % 4 > 0 { rng.shuffle(edit ports) }
  with_server(() => {
    _ = start_second_instance()
    _ = ready_merge()
    statuses = behind_an_activation(1s * seconds, () => add_in_turn(ports[..count]))
    expect statuses == List.filled(count, 201)
    expect order_saved() == List.filled_by(count, at => at)
  })
}

fn queue_size() -> Int { test_db.rows("select id from queued_write").size }

test "fifty writes wait for most of 30 s at each of two instances, and reads go on" {
  set_time_limit(5m)
  ports: List<net.Port> = List.filled_by(100, at => if at % 2 == 0 { here } else { there })
  with_server(() => {
    _ = start_second_instance()
    (faro, _) = ready_merge()
    (statuses, _) = behind_an_activation(
      25s,
      () => tasks.all(
        () => add_in_turn(ports),
        () => {
          wait(15s)
          expect faro.client.with_timeout(1s).get("/hotels/1/codes").status() == 200
        },
      ),
    )

    expect statuses == List.filled(100, 201) and order_saved() == List.filled_by(100, at => at)
    expect queue_size() == 0
  })
}

test "a write gets 503 and saves nothing if its instance has 200 already" {
  set_time_limit(5m)
  with_server(() => {
    _ = ready_merge()
    statuses = behind_an_activation(25s, () => add_in_turn(List.filled(201, here)))
    expect statuses == List.filled(199, 201) + [503, 503]
    expect order_saved() == List.filled_by(199, at => at) and queue_size() == 0
  })
}

test "a write that has waited 30 s gets 503 and saves nothing, and those behind it go on" {
  with_server(() => {
    _ = ready_merge()
    statuses = behind_an_activation(
      32s,
      () => tasks.all(
        () => add_in_turn([here, here, here]),
        () => {
          wait(5s)
          group().post("/categories", named("3")).status()
        },
      ),
    )

    expect statuses == ([503, 503, 503], 201) and order_saved() == [3] and queue_size() == 0
  })
}

test "a write keeps its place while slow reads have all of its instance's connections" {
  with_server(() => {
    _ = start_second_instance()
    _ = ready_merge()
    expect activate(1).status() == 200
    (_, _, statuses) = tasks.all(
      () => hold_up_records(2s),
      () => {
        wait(50ms)
        tasks.each_index(20, max_tasks: 20, _ => {
          expect group().get("/hotels/1/changes/1").status() == 200
        })
      },
      () => {
        wait(200ms)
        add_in_turn([here, there, here, there])
      },
    )

    expect statuses == List.filled(4, 201) and order_saved() == [0, 1, 2, 3]
  })
}

test "a stalled upload holds nobody up, however large it is" {
  padding = " ".repeat(each(0, 300_000))
  with_server(() => {
    (_, porto) = ready_split()
    slow = porto.used_by(porto.client.with_slow_body(10s))
    _ = tasks.all(
      () => slow.answer("1/budget", shared_by([(4, 1)]) + padding),
      () => {
        wait(1s)
        expect group().with_timeout(100ms).post("/categories", named("Água")).status() == 201
      },
    )
  })
}

test "a write that panics leaves its number behind, and costs no other write its place" {
  sim.allow_panics(1)
  with_server(() => {
    _ = ready_merge()
    add_slip("budget_line", "'begin return null; end'")
    statuses = behind_an_activation(1s, () => add_in_turn([here, here, here]), ends_with: 500)
    expect statuses == [201, 201, 201]
    expect order_saved() == [0, 1, 2] and queue_size() == 0
  })
}

// Ten writes wait at the other instance, which is sent `signal` before their turn. Returns how long
// a later write at this one has to wait, after the activation.
fn delay_after(other: HostProcess, signal: unix.SignalKind) -> Duration {
  _ = ready_merge()
  (_, activated_at, saved_at) = behind_an_activation(
    3s,
    () => tasks.all(
      () => tasks.each_index(10, max_tasks: 10, at => {
        wait(20ms * at)
        _ = group().with_port(there).with_timeout(15s).post("/categories", named("{at}"))
      }),
      () => {
        while group().get("/changes/1").text_at("status") == "draft" { wait(20ms) }
        Clock.monotonic()
      },
      () => {
        wait(1s)
        expect queue_size() == 11
        other.signal(signal)
        expect group().post("/categories", named("10")).status() == 201
        Clock.monotonic()
      },
    ),
  )

  saved_at - activated_at
}

test "the writes at an instance that has died hold nobody up" {
  with_server(() => {
    expect delay_after(start_second_instance(), :kill) < 500ms
    expect order_saved() == [10] and queue_size() == 0
  })
}

test "the writes at an instance that has frozen lose their places, and aren't saved when it wakes" {
  with_server(() => {
    other = start_second_instance()
    expect delay_after(other, :stop) < 10s
    other.signal(:cont)
    expect group().with_port(there).post("/categories", named("11")).status() == 201
    expect order_saved() == [10, 11] and queue_size() == 0
  })
}
