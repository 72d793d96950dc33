// Accounts, and their tokens.
import tasks
import server/scenarios { TestClient, wait }
import server/test_db
import ../main { admin_token, with_server }
import ./helpers/client {
  add_category, add_group_controller, group, named, open_hotel, placed_in, refusal, with_new_token,
  with_token,
}
import ./helpers/every_write { group_chores, porto_answers, porto_edits, write }
import ./helpers/fixtures { ready_split }
import ./helpers/postgres { stored }

with main

test "an account has a hotel only if it's that hotel's controller" {
  with_server(() => {
    _ = open_hotel("Faro")
    for (body, status) in [
      (`{"name":"Ana","role":"hotel_controller"}`, 400),
      (`{"name":"Ana","role":"group_controller","hotel_id":1}`, 400),
      (`{"name":"Ana","role":"hotel_controller","hotel_id":9}`, 422),
      (`{"name":"Ana","role":"group_controller"}`, 201),
      (`{"name":"ANA","role":"group_controller"}`, 409),
    ] {
      expect group().post("/accounts", body).status() == status
    }
  })
}

test "a second group controller can run the group, but can't answer for a hotel" {
  with_server(() => {
    (faro, power) = (open_hotel("Faro"), add_category("Luz"))
    ana = with_new_token(add_group_controller("Ana"))
    expect ana.post("/splits", `{"category_id":1,"into":["Rede","Solar"]}`).status() == 201

    at_faro = faro.used_by(ana)
    at_faro.set_code("6241", "Rede", power)
    expect at_faro.put("/changes/1/codes/6241", placed_in(3)).status() == 403
    expect at_faro.client.post("/changes/1/activate", "").status() == 200
    expect refusal(group().post("/categories", named("Rede"))) == "409 name_taken"
    expect group().post("/categories", named("Luz")).status() == 201
  })
}

// ## Revoking and replacing a token

test "a token stops working once it's replaced or revoked" {
  with_server(() => {
    (faro, porto) = (open_hotel("Faro"), open_hotel("Porto"))
    expect group().post("/accounts/{faro.account_id}/token", "").status() == 201
    expect faro.client.get("/hotels").status() == 401
    expect porto.client.get("/hotels").status() == 200
    expect group().delete("/accounts/{porto.account_id}/token").status() == 204
    expect porto.client.get("/hotels").status() == 401
  })
}

test "the admin's token can't be revoked or replaced, since it's a setting" {
  with_server(() => {
    faro = open_hotel("Faro")
    id = add_group_controller("Eva")
    eva = with_new_token(id)
    for method in ["DELETE", "POST"] {
      for caller in [copy eva, group()] {
        reply = caller.call(method, "/accounts/1/token", "")
        expect refusal(reply) == "409 admin_token"
          and reply.text_at("error").contains("ADMIN_TOKEN")
      }

      expect faro.client.call(method, "/accounts/1/token", "").status() == 403
      expect group().get("/accounts").status() == 200
    }

    expect eva.delete("/accounts/{id}/token").status() == 204
    expect eva.get("/accounts").status() == 401
  })
}

test "a group controller who is being revoked can't give themselves a new token" {
  with_server(() => {
    id = add_group_controller("Eva")
    eva = with_new_token(id)
    (held, revoked) = tasks.all(
      () => eva.with_slow_body(2s).post("/accounts/{id}/token", "\{}").status(),
      () => {
        wait(1s)
        group().delete("/accounts/{id}/token").status()
      },
    )

    expect revoked == 204 and held == 401
    expect stored("select id from account where token_hash is not null") == ""
  })
}

test "no write is saved once its token has been revoked or replaced, even one that had begun" {
  ending = each("DELETE", "POST")
  with_server(() => {
    (_, porto) = ready_split()
    eva_id = add_group_controller("Eva")
    for (account_id, writes) in [
      (porto.account_id, porto_edits() + porto_answers()),
      (eva_id, porto_edits() + group_chores() + [write("POST", "/changes/1/activate")]),
    ] {
      for request in writes {
        slow = with_new_token(account_id).with_slow_body(2s)
        (status, rows_when_ended) = tasks.all(
          () => request.send_as(slow),
          () => {
            wait(1s)
            expect group().call(ending, "/accounts/{account_id}/token", "").status() is 201 | 204
            test_db.read_rows()
          },
        )

        expect status == 401 and test_db.read_rows() == rows_when_ended
        expect request.send_as(with_new_token(account_id).with_slow_body(2s)) is 200 | 201 | 204
      }
    }
  })
}

type TokenCall = replace | revoke

// The admin, a hotel's controller and a second group controller.
type AccountId = Int where 1 <= it <= 3

test "once revoking or replacing succeeds, no earlier token of that account works" (
  calls: [(TokenCall, AccountId); 6],
) {
  with_server(() => {
    faro = open_hotel("Faro")
    eva = with_new_token(add_group_controller("Eva"))
    boss = with_new_token(add_group_controller("Rui"))
    var working = Map.of_pairs([(1, group()), (2, faro.client), (3, eva)])
    var ended = List<TestClient>()
    for (call, id) in calls {
      reply =
        boss.call(if call == :replace { "POST" } else { "DELETE" }, "/accounts/{id}/token", "")
      if reply.status() < 300 and working.swap_remove(id) is some(earlier) { ended.push(earlier) }
      if reply.status() == 201 {
        working[id] = with_token("account {id}", reply.text_at("token"))
      }

      for client in ended { expect client.get("/hotels").status() == 401 }
      for _, client in working { expect client.get("/hotels").status() == 200 }
    }
  })
}
