// Who may see and do what.
import server/access_test { Customer }
import server/scenarios { Reply }
import server/two_worlds
import ../main { with_server }
import ./helpers/client {
  Desk, add_category, add_group_controller, by_month, chosen, close, group, mapped, named,
  open_hotel, placed_in, refusal, shares_for, split,
}

with main

test "a hotel's controller sees only their hotel, and can't run the group" {
  with_server(() => {
    (_, porto) = (open_hotel("Faro"), open_hotel("Porto"))
    expect refusal(group().post("/hotels", named("PORTO"))) == "409 name_taken"
    expect group().get("/hotels").int_at("items.size") == 2
    expect porto.client.get("/hotels").json_at("items") == `[{"id":2,"name":"Porto"}]`
    expect porto.client.get("/accounts").status() == 403
    for path in ["/hotels", "/categories", "/accounts", "/accounts/1/token"] {
      expect porto.client.post(path, named("Braga")).status() == 403
    }
  })
}

test "a hotel's codes are open to its controller and the group's, and to no other hotel's" {
  with_server(() => {
    (faro, porto, power) = (open_hotel("Faro"), open_hotel("Porto"), add_category("Luz"))
    faro.used_by(group()).set_code("6241", "Luz", power)
    expect faro.get("/codes").int_at("items.size") == 1
    expect porto.get("/codes").int_at("items.size") == 0

    intruder = faro.used_by(porto.client)
    expect intruder.get("/codes").status() == 404
    expect intruder.put("/codes/6241", mapped("Luz", power)).status() == 404
    expect group().get("/hotels/99/codes").status() == 404
  })
}

// ## On every route

fn set_up_hotel(name: Str) -> Customer {
  hotel = open_hotel(name)
  (power, gas) = (add_category("Luz {hotel.id}"), add_category("Gás {hotel.id}"))

  // The test repeats these requests, and can't make one work if its category is in the split below.
  // So the category that stays out of it comes first.
  for category_id in [gas, power] {
    hotel.set_code("{name}-code{category_id}", name, category_id)
    hotel.set_supplier("{name}-supplier{category_id}", name, category_id)
    hotel.set_budget("2027-03", category_id, "12.34")
    hotel.set_rule(category_id, 500, name)
  }

  change = split(power, ["Rede {hotel.id}", "Solar {hotel.id}"])
  (id, part) = (change.int_at("id"), change.int_at("targets.0.id"))
  hotel.answer("{id}/codes/{name}-code{power}", placed_in(part))
  hotel.answer("{id}/suppliers/{name}-supplier{power}", placed_in(part))
  hotel.answer("{id}/budget", by_month([shares_for("2027-03", [(part, 1)])], [(part, 1)]))
  hotel.answer("{id}/approver", chosen(name))
  hotel.set_inactive_code("{name}-spare", name, gas)
  _ = hotel.get("/codes")
  hotel.set_budget("2026-0{hotel.id}", gas, "56.78")
  _ = close("2026-0{hotel.id}")
  _ = add_group_controller("Chefe {hotel.id}")
  _ = hotel.get("/changes/{id}")
  _ = hotel.get("/budget/2027-03")
  expect hotel.copy_budget(from: "2027-03", to: "2027-04").status() == 204
  _ = hotel.delete("/budget/2027-03/{gas}")
  _ = hotel.delete("/suppliers/{name}-supplier{gas}")
  _ = hotel.delete("/approval-rules/{gas}")
  Customer {
    people: [hotel.client],
    staff: [group()],
    staff_only: [
      "/accounts/*",
      "POST /hotels",
      "POST /categories",
      "POST /merges",
      "POST /splits",
      "PUT /closed-months",
      "DELETE /changes/:change_id",
      "/changes/:change_id/questions",
      "/changes/:change_id/activate",
    ],
    refused: [(group(), "PUT /hotels/:hotel_id/changes/*")],  // It can't answer for a hotel.
  }
}

// This finds each route by itself, including any that are added later, and fails if one hotel's
// controller can see or change another's books.
test "each route keeps hotels apart" {
  set_time_limit(10m)
  access_test.run(with_server, set_up_hotel, [
    :shared("GET /categories"),
    :shared("GET /changes"),
    :shared("GET /changes/:change_id"),
    :shared("GET /closed-months"),
    // Changes and categories are the whole group's, so any hotel may name one in its own books.
    :shared_input("/hotels/:hotel_id/*", "change_id"),
    :shared_input("/hotels/:hotel_id/*", "category_id"),
    :shared_reply("GET /hotels/:hotel_id/questions"),  // It lists all of the group's drafts.
  ])
}

// The access test shows that these refuse a hotel's controller outright.
const group_writes: [Str] = [
  "POST /categories",
  "POST /accounts",
  "POST /accounts/:id/token",
  "DELETE /accounts/:id/token",
  "POST /hotels",
  "POST /merges",
  "POST /splits",
  "DELETE /changes/:change_id",
  "POST /changes/:change_id/activate",
  "PUT /closed-months",
]

// Both hotels use the same keys, so that a row of one could be taken for the other's.
fn fill_and_answer(hotel: Desk, name: Str, part: Int) -> Reply {
  hotel.set_code("1", name, 1)
  hotel.set_supplier("1", name, 1)
  hotel.set_budget("2027-03", 1, "{part}")
  hotel.set_rule(1, part, name)
  hotel.answer("1/codes/1", placed_in(part))
  hotel.answer("1/suppliers/1", placed_in(part))
  hotel.answer("1/budget", by_month([shares_for("2027-03", [(part, 1)])], [(part, 1)]))
  hotel.put("/changes/1/approver", chosen(name))
}

// The access test looks for another hotel's data in a reply. This also notices a count, an order
// or a refusal that depends on it. It tries each id and word of the scene in each input, so the
// scene has few of them.
test "a hotel can't tell what another has in its books, or how it has answered" {
  set_time_limit(10m)
  two_worlds.run(with_server, worlds => {
    (faro, porto) = (open_hotel("Faro"), open_hotel("Porto"))
    _ = split(add_category("Luz"), ["Luz", "Faro"])
    _ = fill_and_answer(faro, "Faro", 2)
    _ = worlds.secretly(
      owner: porto.client,
      outsiders: [faro.client],
      () => fill_and_answer(porto, "Porto", 3),
    )

    // Only Porto has lines for 2027-04, and Faro copies from that month and then to it.
    _ = worlds.secretly(
      owner: porto.client,
      outsiders: [faro.client],
      () => porto.copy_budget(from: "2027-03", to: "2027-04"),
    )
    _ = faro.copy_budget(from: "2027-04", to: "2027-03")
    _ = faro.copy_budget(from: "2027-03", to: "2027-04")
  }, except: group_writes)
}
