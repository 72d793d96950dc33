// Which names count as the same, and which are refused.
import json
import tasks
import server/scenarios { anonymous }
import ../main { with_server }
import ./helpers/client {
  account_named, activate, add_category, approved_by, expect_taken, group, mapped, merge, named,
  open_hotel, refusal, split,
}
import ./helpers/fixtures { answered_laundry }
import ./helpers/shown { placement }

with main

test "no two live categories have the same name" {
  with_server(() => {
    expect anonymous().post("/categories", named("Manutenção")).status() == 401
    expect group().post("/categories", named("Manutenção")).text_at("status") == "live"
    expect refusal(group().post("/categories", named("MANUTENÇÃO"))) == "409 name_taken"
    expect group().post("/categories", named(" ")).status() == 400
    expect open_hotel("Faro").client.get("/categories").int_at("items.size") == 1
  })
}

test "a category can't be added again with other spaces or invisible characters" {
  with_server(() => {
    for name in ["Água e luz", "Pão", "Café"] { _ = add_category(name) }
    for name in ["Água\u{a0}e luz", "Água  e luz", "Água e luz\u{200b}", "Á\u{ad}gua e luz"] {
      expect refusal(group().post("/categories", named(name))) == "409 name_taken"
      expect refusal(merge([2, 3], name)) == "409 name_taken"
    }

    for name in ["Agua e luz", "Águaeluz"] {
      expect group().post("/categories", named(name)).status() == 201
    }
  })
}

test "a category, a hotel or an account can't be named only a zero-width space" {
  with_server(() => {
    expect group().post("/categories", named("\u{200b}")).status() == 400
    expect group().post("/hotels", named("\u{200b}")).status() == 400
    expect group().post("/accounts", `{"name":"\u200b","role":"group_controller"}`).status() == 400
  })
}

// Ways to type "Sol e mar" that nobody could tell from it.
const look_alikes: List<Text> = [
  "SOL\u{a0}E\u{202f}MAR",
  "Sol \u{200b} e  mar",
  "\u{feff} Sol e mar \u{2060}",
  "S\u{ad}ol e\u{fe0f} mar\u{e0001}",
]

test "no route gives out a name that looks like one in use" {
  first = each(look_alikes)
  with_server(() => {
    for name in ["Pão", "Café", copy first] { _ = add_category(name) }
    _ = open_hotel(first)
    for name in look_alikes + ["Sol e mar"] {
      expect_taken(name)
      expect split(3, [first, name]).status() == 400
    }

    for path in ["/categories", "/hotels", "/accounts"] {
      expect group().get(path).body.contains("\"name\":{json.quote(first)}")
    }
  })
}

test "of several look-alike names that are sent at once, one is given out" {
  path = each("/categories", "/hotels", "/accounts")
  with_server(() => {
    statuses = tasks.map(look_alikes, name => {
      group()
        .post(path, if path == "/accounts" { account_named(name) } else { named(name) })
        .status()
    })

    expect statuses.sorted() == [201, 409, 409, 409]
  })
}

test "no route takes a new name with nothing visible" {
  name = each("\u{200b}", "\u{ad} \u{3164}", "\u{2060}\u{a0}\u{fe0f}")
  with_server(() => {
    (faro, power, gas) = (open_hotel("Faro"), add_category("Luz"), add_category("Gás"))
    for reply in [
      group().post("/categories", named(name)),
      merge([power, gas], name),
      split(power, ["Rede", name]),
      group().post("/hotels", named(name)),
      group().post("/accounts", account_named(name)),
      faro.put("/codes/6241", mapped(name, power)),
      faro.put("/suppliers/PT500", mapped(name, power)),
      faro.put("/approval-rules/{power}", approved_by(name, 500)),
    ] {
      expect reply.status() == 400
    }
  })
}

test "codes, suppliers' numbers and approvers are compared exactly" {
  with_server(() => {
    (faro, power, gas) = (open_hotel("Faro"), add_category("Luz"), add_category("Gás"))
    for key in ["62%2041", "62%C2%A041", "62%2041%E2%80%8B"] {
      faro.set_code(key, "Luz", power)
      faro.set_supplier(key, "EDP", power)
    }

    expect faro.get("/codes").int_at("items.size") == 3
    expect faro.get("/suppliers").int_at("items.size") == 3

    faro.set_rule(power, 500, "Ana")
    faro.set_rule(gas, 500, "Ana\u{200b}")
    _ = merge([power, gas], "Energia")
    expect faro.get("/changes/1").json_at("questions") == `[{"about":"approver"}]`
  })
}

test "an answer still counts while its subject's name only looks the same" {
  with_server(() => {
    porto = answered_laundry()
    porto.set_code("6268", "Rou\u{ad}pa", 1)
    porto.set_supplier("F17", "Lavandaria\u{a0} Sol", 1)
    expect porto.get("/changes/1").json_at("questions") == "[]"
  })
}

test "a code has its part's name whatever spaces it was typed with, and keeps them" {
  with_server(() => {
    (porto, linen) = (open_hotel("Porto"), add_category("Roupa"))
    porto.set_code("6268", "Roupa\u{a0}de cama", linen)
    _ = split(linen, ["Roupa de cama", "Fardas"])
    expect placement(porto, "codes.0") == "2 same_name"
    expect activate(1).status() == 200
    expect porto.get("/codes").text_at("items.0.name") == "Roupa\u{a0}de cama"
  })
}
