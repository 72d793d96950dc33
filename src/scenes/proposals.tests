// Proposing a merge or a split, and canceling it.
import tasks
import ../main { with_server }
import ./helpers/client {
  add_category, group, inactive, mapped, merge, named, open_hotel, refusal, split,
}

with main

test "a proposed category can't be used yet, and the old ones still can" {
  with_server(() => {
    (faro, power, gas) = (open_hotel("Faro"), add_category("Luz"), add_category("Gás"))
    change = merge([power, gas], "Energia")
    expect change.status() == 201 and change.text_at("status") == "draft"
    expect faro.client.get("/changes/1").json_at("targets") == `[{"id":3,"name":"Energia"}]`
    expect faro.client.get("/changes?status=draft").int_at("items.size") == 1
    expect faro.client.get("/changes?status=active").int_at("items.size") == 0
    expect group().get("/categories").int_at("items.size") == 2

    faro.set_code("6241", "Luz", power)
    expect refusal(faro.put("/codes/6241", mapped("Luz", 3))) == "422 category_not_live"
    expect faro.put("/codes/6241", inactive("Luz", 3)).status() == 422
    expect refusal(split(3, ["A", "B"])) == "422 category_not_live"
  })
}

test "a change needs distinct live categories, and names that are free" {
  with_server(() => {
    (power, gas, water) = (add_category("Luz"), add_category("Gás"), add_category("Água"))
    expect merge([power], "Energia").status() == 400
    expect merge([power, power], "Energia").status() == 400
    expect split(power, ["Rede"]).status() == 400
    expect split(power, ["Rede", "REDE"]).status() == 400
    expect refusal(merge([power, 99], "Energia")) == "422 category_not_live"
    expect refusal(merge([power, gas], "água")) == "409 name_taken"

    expect split(power, ["Luz", "Solar"]).status() == 201
    expect refusal(merge([power, gas], "Energia")) == "409 category_in_change"
    expect refusal(merge([gas, water], "Solar")) == "409 name_taken"
    expect refusal(group().post("/categories", named("Solar"))) == "409 name_taken"
  })
}

test "canceling a draft frees its categories and its names" {
  with_server(() => {
    (faro, power, gas) = (open_hotel("Faro"), add_category("Luz"), add_category("Gás"))
    path = "/changes/{merge([power, gas], "Energia").int_at("id")}"
    expect faro.client.delete(path).status() == 403
    expect group().delete(path).status() == 204
    expect group().get(path).status() == 404
    expect merge([power, gas], "Energia").status() == 201
  })
}

test "of two proposals for one category at once, one is refused" {
  with_server(() => {
    for name in ["Luz", "Gás", "Água"] { _ = add_category(name) }
    statuses = tasks.map_index(2, at => merge([1, 2 + at], "Novo {at}").status())
    expect statuses.sorted() == [201, 409]
  })
}
