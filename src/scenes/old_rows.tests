// Starting on rows that an older build wrote.
import sql
import server/scenarios
import ../main { with_old_rows }
import ./helpers/client {
  Desk, activate, chosen, close, expect_taken, group, merge, named, placed_in, refusal, split,
  with_new_token, with_token,
}
import ./helpers/postgres { all_books, stored, stored_budget, stored_rules }
import ./helpers/shown { drafted, lines_in, placement }

with main

// A hotel that was there before the server started, as the group's controller reaches it.
fn old_hotel(id: Int) -> Desk { Desk { id, account_id: 1, client: group() } }

// Both hotels answered for the code 1 and the suppliers 1 and 2. Porto has since deleted supplier
// 2, and Faro has made its code inactive.
const old_answers: Sql = """
  insert into hotel (name, name_key) values ('Porto', 'porto'), ('Faro', 'faro');
  insert into change (kind, status, proposed_at) values ('split', 'draft', now());
  insert into category (name, name_key, status, made_by, replaced_by) values
    ('Luz', 'luz', 'live', null, 1), ('Rede', 'rede', 'proposed', 1, null), ('Solar', 'solar', 'proposed', 1, null);
  insert into local_code (hotel_id, code, name, category_id, is_active) values
    (1, '1', 'Cabos', 1, true), (2, '1', 'Painéis', 1, false);
  insert into supplier_default values (1, '1', 'EDP', 1), (2, '1', 'Galp', 1), (2, '2', 'Endesa', 1);
  insert into placement_answer
    select 1, id, about, key, 3 from hotel, (values ('code', '1'), ('supplier', '1'), ('supplier', '2')) subject (about, key)
  """

test "an old answer is for the name that its subject has now, and is dropped if that's gone" {
  with_old_rows(old_answers, () => {
    expect stored(
      "select concat_ws(' ', hotel_id, about, key, name) from placement_answer order by 1"
    )
      == "1 code 1 Cabos; 1 supplier 1 EDP; 2 code 1 Painéis; 2 supplier 1 Galp; 2 supplier 2 Endesa"
    expect placement(old_hotel(1), "codes.0") == "3 answered"
    expect placement(old_hotel(1), "suppliers.0") == "3 answered"
  })
}

const old_twins: Sql = """
  insert into hotel (name, name_key) values ('Porto', 'porto');
  insert into category (name, name_key, status) values
    ('Luz', 'luz', 'live'), ('Luz\u{200b}', 'luz\u{200b}', 'live');
  insert into budget_line values (1, '0227-03', 1, 10), (1, '0227-03', 2, 10)
  """

test "two old categories that now have the same name go on working, and can be merged" {
  with_old_rows(old_twins, () => {
    listed = group().get("/categories")
    expect listed.text_at("items.0.name") == "Luz"
      and listed.text_at("items.1.name") == "Luz\u{200b}"
    expect refusal(group().post("/categories", named("LUZ"))) == "409 name_taken"
    expect merge([1, 2], "Luz").status() == 201 and activate(1).status() == 200
    expect old_hotel(1).get("/budget/0227-03").json_at("lines")
      == `[{"month":"0227-03","category_id":3,"amount":20.00,"now_in":[3]}]`
    expect old_hotel(1).delete("/budget/0227-03/3").status() == 204 and stored_budget() == ""
  })
}

// The last of each is a twin of the one before, and none is typed plainly.
const old_look_alikes: Sql = """
  insert into category (name, name_key, status) select name, lower(name), 'live'
    from unnest(array['Pao', 'Cafe', 'Sol  e mar', 'Sol e mar\u{200b}']) name;
  insert into hotel (name, name_key) select name, name_key from category where id > 2 order by id;
  insert into account (name, name_key, role) select name, name_key, 'group_controller' from hotel order by id
  """

test "an old name is compared in the new way, for as long as it or its twin is in use" {
  leaving = each(3, 4)
  with_old_rows(old_look_alikes, () => {
    expect_taken("Sol e mar")
    expect refusal(split(leaving, ["Sol e mar", "Praia"])) == "409 name_taken"
    expect activate(split(leaving, ["Sol", "Mar"]).int_at("id")).status() == 200
    expect_taken("Sol e mar")

    scenarios.kill()
    scenarios.start([])
    expect_taken("Sol e mar")
    for id in [1, 2] {
      old_hotel(id).used_by(with_new_token(id + 1)).set_code("1", "Pão", 1)
    }

    expect stored("select name from hotel order by id") == "Sol  e mar; Sol e mar\u{200b}"
  })
}

const old_twin_parts: Sql = """
  insert into hotel (name, name_key) values ('Porto', 'porto');
  insert into account (name, name_key, role, hotel_id) values ('Rui', 'rui', 'hotel_controller', 1);
  insert into change (kind, status, proposed_at) values ('split', 'draft', now());
  insert into category (name, name_key, status, made_by, replaced_by) values
    ('Luz', 'luz', 'live', null, 1),
    ('Rede', 'rede', 'proposed', 1, null), ('Rede\u{200b}', 'rede\u{200b}', 'proposed', 1, null);
  insert into local_code (hotel_id, code, name, category_id, is_active) values (1, '1', 'Rede', 1, true)
  """

test "an old split whose parts now have the same name asks about a code of that name" {
  with_old_rows(old_twin_parts, () => {
    porto = old_hotel(1).used_by(with_new_token(2))
    expect porto.get("/changes/1").json_at("questions") == `[{"about":"code","key":"1"}]`
    porto.answer("1/codes/1", placed_in(2))
    expect activate(1).status() == 200 and all_books()[..2] == ["2; 3", "1 1 2"]
  })
}

const old_blank_approver: Sql = """
  insert into hotel (name, name_key) values ('Porto', 'porto');
  insert into account (name, name_key, role, hotel_id) values ('Rui', 'rui', 'hotel_controller', 1);
  insert into category (name, name_key, status) values ('Luz', 'luz', 'live'), ('\u{200b}', '\u{200b}', 'live');
  insert into approval_rule values (1, 1, 500, 'Ana'), (1, 2, 200, '\u{200b}')
  """

test "an old name with nothing visible goes on working, even as the chosen approver" {
  with_old_rows(old_blank_approver, () => {
    _ = merge([1, 2], "Energia")
    old_hotel(1).used_by(with_new_token(2)).answer("1/approver", chosen("\u{200b}"))
    expect activate(1).status() == 200 and stored_rules() == "1 3 200.00 \u{200b}"
  })
}

const old_laundry: Sql = """
  insert into hotel (name, name_key) values ('Porto', 'porto');
  insert into change (kind, status, proposed_at) values ('split', 'draft', now());
  insert into category (name, name_key, status, made_by, replaced_by) values
    ('Limpeza e lavandaria', 'limpeza e lavandaria', 'live', null, 1), ('Jardins', 'jardins', 'live', null, null),
    ('Limpeza', 'limpeza', 'proposed', 1, null), ('Lavandaria', 'lavandaria', 'proposed', 1, null);
  insert into local_code (hotel_id, code, name, category_id, is_active) values
    (1, '6267', 'Limpeza', 1, true), (1, '6268', 'Lavandaria', 1, true);
  insert into budget_line values
    (1, '0227-03', 1, 10), (1, '2026-11', 1, 600), (1, '2026-12', 1, 900), (1, '2027-01', 1, 3500),
    (1, '2027-02', 1, 0), (1, '2027-08', 1, 12000.01), (1, '2026-11', 2, 40), (1, '2027-01', 2, 40);
  insert into share_answer values (1, 1, 3, 1), (1, 1, 4, 3)
  """

test "an old database has nothing closed, and a month before 2000 never is" {
  with_old_rows(old_laundry, () => {
    porto = old_hotel(1)
    expect group().get("/closed-months").body == `{}`
    expect drafted(porto).contains("2026-11 3 150.00; 2026-11 4 450.00")
    expect close("2026-12").status() == 204 and activate(1).status() == 200
    expect lines_in(porto, "2026-11") == "2026-11 1 600.00; 2026-11 2 40.00"
    expect lines_in(porto, "0227-03") == "0227-03 3 2.50; 0227-03 4 7.50"
    expect porto.get("/budget/0227-03").json_at("is_closed") == "false"
    expect porto.get("/budget").json_at("items.0")
      == `{"month":"0227-03","total":10.00,"is_closed":false}`
    for id in [3, 4] { expect porto.delete("/budget/0227-03/{id}").status() == 204 }
    expect lines_in(porto, "0227-03") == ""
  })
}

const old_tokens: Sql = """
  insert into account (name, name_key, role) values ('Eva', 'eva', 'group_controller');
  update account set token_hash = sha256(convert_to(repeat(id::text, 64), 'UTF8'))
  """

test "a token that was issued for the admin stops working, and no other does" {
  with_old_rows(old_tokens, () => {
    expect with_token("Eva", "2".repeat(64)).get("/accounts").status() == 200
    expect with_token("admin", "1".repeat(64)).get("/accounts").status() == 401
    expect group().get("/accounts").status() == 200
  })
}
