// These tests run the real server beside an empty database, on a simulated network and clock.
import net
import random
import sim
import sql
import tasks
import unix
import server/db { Schema }
import server/scenarios { HostProcess, anonymous, becomes_true, set_peer, start_command, wait }
import server/test_db
import ./scenes/helpers/client {
  Desk, activate, chosen, close, expect_taken, group, merge, named, placed_in, refusal, shared_by,
  split, through, with_new_token, with_token,
}
import ./scenes/helpers/every_write {
  Write, group_chores, porto_answers, porto_edits, sender_of, write,
}
import ./scenes/helpers/fixtures { Seed, ready_merge, ready_split }
import ./scenes/helpers/postgres { add_slip, all_books, stored, stored_budget, stored_rules }
import ./scenes/helpers/shown { drafted, lines_in, placement }

with main

pub fn with_server(scene: fn()) { test_db.run(main, database.Migrations.steps, scene) }

// Starts the server on a database that has only the first release's migrations, and these rows.
pub fn with_old_rows(rows: Sql, scene: fn()) {
  test_db.run(main, database.Migrations.steps[..10], inserts: [rows], scene)
}

// ## Races, failures and other programs

// A slow database stands in for large books. The others write for longer than the activation may
// take, so it can't succeed by outlasting them.
test "a long activation isn't held off by other writes, and doesn't make them fail" {
  writes = each(porto_edits(), porto_answers(), group_chores())
  with_server(() => {
    (_, porto) = ready_split()
    writer = sender_of(writes, porto)
    set_peer("sql", :slow(100ms))
    started = Clock.monotonic()
    (status, _) = tasks.all(
      () => group().with_timeout(15s).post("/changes/1/activate", "").end,
      () => {
        while Clock.monotonic() - started < 20s {
          for request in writes { expect request.send_as(writer) < 500 }
        }
      },
    )

    expect status is :status(200)
  })
}

// ## Options that a write doesn't know

test "a dry run isn't taken for the real thing" {
  plain_body = each("", `{}`)
  with_server(() => {
    (faro, _) = ready_merge()
    before = test_db.read_rows()
    for (method, path) in [("POST", "/changes/1/activate"), ("DELETE", "/changes/1")] {
      expect group().call(method, "{path}?dry_run=true", "").status() == 400
      expect group().call(method, path, `{"dry_run": true}`).status() == 400
    }

    expect group().put("/closed-months?hotel_id=1", through("2026-03")).status() == 400
    expect faro.put("/budget/2027-05/1?dry_run=true", `{"amount":1}`).status() == 400
    expect test_db.read_rows() == before and group().get("/changes/1").text_at("status") == "draft"

    expect group().get("/hotels?x=1").status() == 200
    expect group().post("/changes/1/activate", plain_body).status() == 200
  })
}

// Returns this request with each kind of thing that its route has no use for.
fn Write.with_extras(self) -> List<Write> {
  queries = ["dry_run=true", "hotel_id=2", "limit=1", "x", "x=", "=1", "%00"]
  bodies: List<Text> = if @body == `{}` {
    [`{"dry_run":true}`, `{"":null}`, `{}{}`, "[]", "null", "0", `""`, "dry_run=true", " "]
  } else {
    [`{"dry_run":true,` + @body[1..]]
  }

  queries.map(query => write(@method, "{@path}?{query}", @body))
    + bodies.map(body => write(@method, @path, body))
}

test "no write saves anything if it has a query, or a body that its route doesn't know" {
  writes =
    each(porto_edits(), porto_answers(), group_chores() + [write("POST", "/changes/1/activate")])
  with_server(() => {
    (_, porto) = ready_split()
    writer = sender_of(writes, porto)
    for request in writes {
      before = test_db.read_rows()
      for odd in request.with_extras() { expect odd.send_as(writer) == 400 }
      expect test_db.read_rows() == before

      // Neither a bare ? nor white space is an option.
      expect write(request.method, "{request.path}?", " {request.body.replace("}", " }")}\n")
        .send_as(writer) is 200 | 201 | 204
    }
  })
}

// ## The order of writes

// The ports of two copies of the server.
const here = 8090
const there = 9000

fn start_second_copy() -> HostProcess {
  process = start_command("PORT={there}")
  expect becomes_true(10s, () => anonymous().with_port(there).get("/healthz").end is :status(200))
  process
}

fn hold_up_records(time: Duration) {
  var patient = test_db.of_scene()
  patient.idle_transaction_timeout = none
  with db.Pool = db.new_pool(), db.Db = patient {
    db.transaction_no_retry(tx => {
      _ = tx.execute_and_count(db.unchecked("lock table applied_repair"))
      wait(time)
    })
  }
}

// Activates change 1, and keeps that from ending for `time`, as large books would. `meanwhile`
// starts once it has begun.
fn behind_an_activation<R: Owned>(time: Duration, meanwhile: fn() -> R, ends_with: Int = 200) -> R {
  (_, status, result) = tasks.all(
    () => hold_up_records(time),
    () => {
      wait(50ms)
      activate(1).status()
    },
    () => {
      wait(200ms)
      meanwhile()
    },
  )

  expect status == ends_with
  result
}

// Just over the 0.1 s within which writes may be saved in either order.
const apart = 101ms

// Sends a write to each port in turn, without waiting for the replies, and returns their statuses.
// Each adds a category that's named by its position.
fn add_in_turn(ports: [net.Port]) -> List<Int> {
  tasks.map_index(ports.size, max_tasks: ports.size, at => {
    wait(apart * at)
    group().with_port(ports[at]).post("/categories", named("{at}")).status()
  })
}

// Returns those positions, in the order that they were saved.
fn order_saved() -> List<Int> {
  rows = test_db.rows("select name from category order by id")
  rows.filter_map(row => row[0]?.to_int())
}

type Crowd = Int where 0 <= it <= 100
type Seconds = Int where 1 <= it <= 12

test "writes are saved in the order that they came, however many wait and wherever" (
  count: Crowd,
  seconds: Seconds,
  seed: Seed,
) {
  set_time_limit(10m)
  var rng = random.new(seed)
  var ports: List<net.Port> = List.filled(50, here) + List.filled(50, there)
  if seed % 4 > 0 { rng.shuffle(edit ports) }
  with_server(() => {
    _ = start_second_copy()
    _ = ready_merge()
    statuses = behind_an_activation(1s * seconds, () => add_in_turn(ports[..count]))
    expect statuses == List.filled(count, 201)
    expect order_saved() == List.filled_by(count, at => at)
  })
}

fn queue_size() -> Int { test_db.rows("select id from queued_write").size }

test "fifty writes wait for most of 30 s at each of two copies, and reads go on" {
  set_time_limit(5m)
  ports: List<net.Port> = List.filled_by(100, at => if at % 2 == 0 { here } else { there })
  with_server(() => {
    _ = start_second_copy()
    (faro, _) = ready_merge()
    (statuses, _) = behind_an_activation(
      25s,
      () => tasks.all(
        () => add_in_turn(ports),
        () => {
          wait(15s)
          expect faro.client.with_timeout(1s).get("/hotels/1/codes").status() == 200
        },
      ),
    )

    expect statuses == List.filled(100, 201) and order_saved() == List.filled_by(100, at => at)
    expect queue_size() == 0
  })
}

test "a write gets 503 and saves nothing if its copy has 200 already" {
  set_time_limit(5m)
  with_server(() => {
    _ = ready_merge()
    statuses = behind_an_activation(25s, () => add_in_turn(List.filled(201, here)))
    expect statuses == List.filled(199, 201) + [503, 503]
    expect order_saved() == List.filled_by(199, at => at) and queue_size() == 0
  })
}

test "a write that has waited 30 s gets 503 and saves nothing, and those behind it go on" {
  with_server(() => {
    _ = ready_merge()
    statuses = behind_an_activation(
      32s,
      () => tasks.all(
        () => add_in_turn([here, here, here]),
        () => {
          wait(5s)
          group().post("/categories", named("3")).status()
        },
      ),
    )

    expect statuses == ([503, 503, 503], 201) and order_saved() == [3] and queue_size() == 0
  })
}

test "a write keeps its place while slow reads have all of its copy's connections" {
  with_server(() => {
    _ = start_second_copy()
    _ = ready_merge()
    expect activate(1).status() == 200
    (_, _, statuses) = tasks.all(
      () => hold_up_records(2s),
      () => {
        wait(50ms)
        tasks.each_index(20, max_tasks: 20, _ => {
          expect group().get("/hotels/1/changes/1").status() == 200
        })
      },
      () => {
        wait(200ms)
        add_in_turn([here, there, here, there])
      },
    )

    expect statuses == List.filled(4, 201) and order_saved() == [0, 1, 2, 3]
  })
}

test "a stalled upload holds nobody up, however large it is" {
  padding = " ".repeat(each(0, 300_000))
  with_server(() => {
    (_, porto) = ready_split()
    slow = porto.used_by(porto.client.with_slow_body(10s))
    _ = tasks.all(
      () => slow.answer("1/budget", shared_by([(4, 1)]) + padding),
      () => {
        wait(1s)
        expect group().with_timeout(100ms).post("/categories", named("Água")).status() == 201
      },
    )
  })
}

test "a write that panics leaves its number behind, and costs no other write its place" {
  sim.allow_panics(1)
  with_server(() => {
    _ = ready_merge()
    add_slip("budget_line", "'begin return null; end'")
    statuses = behind_an_activation(1s, () => add_in_turn([here, here, here]), ends_with: 500)
    expect statuses == [201, 201, 201]
    expect order_saved() == [0, 1, 2] and queue_size() == 0
  })
}

// Ten writes wait at the other copy, which is sent `signal` before their turn. Returns how long a
// later write at this one has to wait, after the activation.
fn delay_after(other: HostProcess, signal: unix.SignalKind) -> Duration {
  _ = ready_merge()
  (_, activated_at, saved_at) = behind_an_activation(
    3s,
    () => tasks.all(
      () => tasks.each_index(10, max_tasks: 10, at => {
        wait(20ms * at)
        _ = group().with_port(there).with_timeout(15s).post("/categories", named("{at}"))
      }),
      () => {
        while group().get("/changes/1").text_at("status") == "draft" { wait(20ms) }
        Clock.monotonic()
      },
      () => {
        wait(1s)
        expect queue_size() == 11
        other.signal(signal)
        expect group().post("/categories", named("10")).status() == 201
        Clock.monotonic()
      },
    ),
  )

  saved_at - activated_at
}

test "the writes at a copy that has died hold nobody up" {
  with_server(() => {
    expect delay_after(start_second_copy(), :kill) < 500ms
    expect order_saved() == [10] and queue_size() == 0
  })
}

test "the writes at a copy that has frozen lose their places, and aren't saved when it wakes" {
  with_server(() => {
    other = start_second_copy()
    expect delay_after(other, :stop) < 10s
    other.signal(:cont)
    expect group().with_port(there).post("/categories", named("11")).status() == 201
    expect order_saved() == [10, 11] and queue_size() == 0
  })
}

// ## Rows that an older build wrote

// A hotel that was there before the server started, as the group's controller reaches it.
fn old_hotel(id: Int) -> Desk { Desk { id, account_id: 1, client: group() } }

// Both hotels answered for the code 1 and the suppliers 1 and 2. Porto has since deleted supplier
// 2, and Faro has made its code inactive.
const old_answers: Sql = """
  insert into hotel (name, name_key) values ('Porto', 'porto'), ('Faro', 'faro');
  insert into change (kind, status, proposed_at) values ('split', 'draft', now());
  insert into category (name, name_key, status, made_by, replaced_by) values
    ('Luz', 'luz', 'live', null, 1), ('Rede', 'rede', 'proposed', 1, null), ('Solar', 'solar', 'proposed', 1, null);
  insert into local_code (hotel_id, code, name, category_id, is_active) values
    (1, '1', 'Cabos', 1, true), (2, '1', 'Painéis', 1, false);
  insert into supplier_default values (1, '1', 'EDP', 1), (2, '1', 'Galp', 1), (2, '2', 'Endesa', 1);
  insert into placement_answer
    select 1, id, about, key, 3 from hotel, (values ('code', '1'), ('supplier', '1'), ('supplier', '2')) subject (about, key)
  """

test "an old answer is for the name that its subject has now, and is dropped if that's gone" {
  with_old_rows(old_answers, () => {
    expect stored(
      "select concat_ws(' ', hotel_id, about, key, name) from placement_answer order by 1"
    )
      == "1 code 1 Cabos; 1 supplier 1 EDP; 2 code 1 Painéis; 2 supplier 1 Galp; 2 supplier 2 Endesa"
    expect placement(old_hotel(1), "codes.0") == "3 answered"
    expect placement(old_hotel(1), "suppliers.0") == "3 answered"
  })
}

const old_twins: Sql = """
  insert into hotel (name, name_key) values ('Porto', 'porto');
  insert into category (name, name_key, status) values
    ('Luz', 'luz', 'live'), ('Luz\u{200b}', 'luz\u{200b}', 'live');
  insert into budget_line values (1, '0227-03', 1, 10), (1, '0227-03', 2, 10)
  """

test "two old categories that now have the same name go on working, and can be merged" {
  with_old_rows(old_twins, () => {
    listed = group().get("/categories")
    expect listed.text_at("items.0.name") == "Luz"
      and listed.text_at("items.1.name") == "Luz\u{200b}"
    expect refusal(group().post("/categories", named("LUZ"))) == "409 name_taken"
    expect merge([1, 2], "Luz").status() == 201 and activate(1).status() == 200
    expect old_hotel(1).get("/budget/0227-03").json_at("lines")
      == `[{"month":"0227-03","category_id":3,"amount":20.00,"now_in":[3]}]`
    expect old_hotel(1).delete("/budget/0227-03/3").status() == 204 and stored_budget() == ""
  })
}

// The last of each is a twin of the one before, and none is typed plainly.
const old_look_alikes: Sql = """
  insert into category (name, name_key, status) select name, lower(name), 'live'
    from unnest(array['Pao', 'Cafe', 'Sol  e mar', 'Sol e mar\u{200b}']) name;
  insert into hotel (name, name_key) select name, name_key from category where id > 2 order by id;
  insert into account (name, name_key, role) select name, name_key, 'group_controller' from hotel order by id
  """

test "an old name is compared in the new way, for as long as it or its twin is in use" {
  leaving = each(3, 4)
  with_old_rows(old_look_alikes, () => {
    expect_taken("Sol e mar")
    expect refusal(split(leaving, ["Sol e mar", "Praia"])) == "409 name_taken"
    expect activate(split(leaving, ["Sol", "Mar"]).int_at("id")).status() == 200
    expect_taken("Sol e mar")

    scenarios.kill()
    scenarios.start([])
    expect_taken("Sol e mar")
    for id in [1, 2] {
      old_hotel(id).used_by(with_new_token(id + 1)).set_code("1", "Pão", 1)
    }

    expect stored("select name from hotel order by id") == "Sol  e mar; Sol e mar\u{200b}"
  })
}

const old_twin_parts: Sql = """
  insert into hotel (name, name_key) values ('Porto', 'porto');
  insert into account (name, name_key, role, hotel_id) values ('Rui', 'rui', 'hotel_controller', 1);
  insert into change (kind, status, proposed_at) values ('split', 'draft', now());
  insert into category (name, name_key, status, made_by, replaced_by) values
    ('Luz', 'luz', 'live', null, 1),
    ('Rede', 'rede', 'proposed', 1, null), ('Rede\u{200b}', 'rede\u{200b}', 'proposed', 1, null);
  insert into local_code (hotel_id, code, name, category_id, is_active) values (1, '1', 'Rede', 1, true)
  """

test "an old split whose parts now have the same name asks about a code of that name" {
  with_old_rows(old_twin_parts, () => {
    porto = old_hotel(1).used_by(with_new_token(2))
    expect porto.get("/changes/1").json_at("questions") == `[{"about":"code","key":"1"}]`
    porto.answer("1/codes/1", placed_in(2))
    expect activate(1).status() == 200 and all_books()[..2] == ["2; 3", "1 1 2"]
  })
}

const old_blank_approver: Sql = """
  insert into hotel (name, name_key) values ('Porto', 'porto');
  insert into account (name, name_key, role, hotel_id) values ('Rui', 'rui', 'hotel_controller', 1);
  insert into category (name, name_key, status) values ('Luz', 'luz', 'live'), ('\u{200b}', '\u{200b}', 'live');
  insert into approval_rule values (1, 1, 500, 'Ana'), (1, 2, 200, '\u{200b}')
  """

test "an old name with nothing visible goes on working, even as the chosen approver" {
  with_old_rows(old_blank_approver, () => {
    _ = merge([1, 2], "Energia")
    old_hotel(1).used_by(with_new_token(2)).answer("1/approver", chosen("\u{200b}"))
    expect activate(1).status() == 200 and stored_rules() == "1 3 200.00 \u{200b}"
  })
}

const old_laundry: Sql = """
  insert into hotel (name, name_key) values ('Porto', 'porto');
  insert into change (kind, status, proposed_at) values ('split', 'draft', now());
  insert into category (name, name_key, status, made_by, replaced_by) values
    ('Limpeza e lavandaria', 'limpeza e lavandaria', 'live', null, 1), ('Jardins', 'jardins', 'live', null, null),
    ('Limpeza', 'limpeza', 'proposed', 1, null), ('Lavandaria', 'lavandaria', 'proposed', 1, null);
  insert into local_code (hotel_id, code, name, category_id, is_active) values
    (1, '6267', 'Limpeza', 1, true), (1, '6268', 'Lavandaria', 1, true);
  insert into budget_line values
    (1, '0227-03', 1, 10), (1, '2026-11', 1, 600), (1, '2026-12', 1, 900), (1, '2027-01', 1, 3500),
    (1, '2027-02', 1, 0), (1, '2027-08', 1, 12000.01), (1, '2026-11', 2, 40), (1, '2027-01', 2, 40);
  insert into share_answer values (1, 1, 3, 1), (1, 1, 4, 3)
  """

test "an old database has nothing closed, and a month before 2000 never is" {
  with_old_rows(old_laundry, () => {
    porto = old_hotel(1)
    expect group().get("/closed-months").body == `{}`
    expect drafted(porto).contains("2026-11 3 150.00; 2026-11 4 450.00")
    expect close("2026-12").status() == 204 and activate(1).status() == 200
    expect lines_in(porto, "2026-11") == "2026-11 1 600.00; 2026-11 2 40.00"
    expect lines_in(porto, "0227-03") == "0227-03 3 2.50; 0227-03 4 7.50"
    expect porto.get("/budget/0227-03").json_at("is_closed") == "false"
    expect porto.get("/budget").json_at("items.0")
      == `{"month":"0227-03","total":10.00,"is_closed":false}`
    for id in [3, 4] { expect porto.delete("/budget/0227-03/{id}").status() == 204 }
    expect lines_in(porto, "0227-03") == ""
  })
}

const old_tokens: Sql = """
  insert into account (name, name_key, role) values ('Eva', 'eva', 'group_controller');
  update account set token_hash = sha256(convert_to(repeat(id::text, 64), 'UTF8'))
  """

test "a token that was issued for the admin stops working, and no other does" {
  with_old_rows(old_tokens, () => {
    expect with_token("Eva", "2".repeat(64)).get("/accounts").status() == 200
    expect with_token("admin", "1".repeat(64)).get("/accounts").status() == 401
    expect group().get("/accounts").status() == 200
  })
}
