#!/usr/bin/env python3
"""Writes wait behind a long activation, and then two that depend on their order come half a second
apart, at one instance of the server or at two."""
import concurrent.futures
import time

from harness import Group, server
from large_books import THREE_YEARS, widest_split

HOTELS = 40


def long_split(group, hotels, name):
    category = group.add_category(name)
    split = widest_split(group, category, stem=name)
    for hotel in hotels:
        desk = hotel.at(group.port)
        desk.set_budget(THREE_YEARS, category, 1000)
        desk.share_budget(split, lambda _: 1)
    return split


def behind_an_activation(group, hotels, name, waiting, first, second):
    """Calls `first` and then `second`, once `waiting` budget lines are in the queue, and returns
    their results. Nothing waits for an earlier reply, so each needs its own connection."""
    split = long_split(group, hotels, name)
    other = group.add_category(f"Fora de {name}")
    with concurrent.futures.ThreadPoolExecutor(waiting + 3) as pool:
        writes = [pool.submit(Group(group.port).send, "POST", f"/changes/{split['id']}/activate")]
        time.sleep(0.1)
        for n in range(waiting):
            hotel = hotels[n % HOTELS].at(group.port)
            writes.append(pool.submit(hotel.send, "PUT", f"{hotel.path}/budget/2030-01/{other}", {"amount": n}))
            time.sleep(0.02)
        earlier = pool.submit(first)
        time.sleep(0.5)
        later = pool.submit(second)
    assert [write.result()[0] for write in writes] == [200] + [204] * waiting
    return earlier.result(), later.result()


def correct_a_threshold(group, hotels, category, name, waiting, second_port):
    porto = hotels[0]
    path = f"{porto.path}/approval-rules/{category}"
    replies = behind_an_activation(
        group,
        hotels,
        name,
        waiting,
        lambda: porto.at(group.port).send("PUT", path, {"threshold": 5000, "approver": "Ana"}),
        lambda: porto.at(second_port).send("PUT", path, {"threshold": 500, "approver": "Ana"}),
    )
    assert [status for status, _ in replies] == [204, 204]
    thresholds = [rule["threshold"] for rule in group.items(f"{porto.path}/approval-rules")]
    assert thresholds == [500], thresholds


def add_a_code_too_late(group, hotels, name, waiting, second_port):
    porto, category = hotels[0], group.add_category("Loiça")
    split = group.split(category, ["Pratos", "Copos"])
    assert group.progress(split)["is_ready"]
    glass = {"name": "Vidros", "category_id": category}
    activation, code = behind_an_activation(
        group,
        hotels,
        name,
        waiting,
        lambda: Group(group.port).send("POST", f"/changes/{split['id']}/activate"),
        lambda: porto.at(second_port).send("PUT", f"{porto.path}/codes/6299", glass),
    )
    assert activation[0] == 200, activation
    assert (code[0], code[1]["code"]) == (422, "category_not_live"), code


def main():
    with server(0) as here, server(1) as there:
        group = Group(here)
        hotels = [group.open_hotel(f"Hotel {n}") for n in range(HOTELS)]
        power = group.add_category("Luz")
        correct_a_threshold(group, hotels, power, "Obras", waiting=30, second_port=there)
        correct_a_threshold(group, hotels, power, "Jardins", waiting=48, second_port=here)
        add_a_code_too_late(group, hotels, "Cozinha", waiting=14, second_port=there)


main()
