#!/usr/bin/env python3
"""Writes wait behind a long activation, and then two that depend on their order come half a second
apart, at one instance of the server or at two."""
import concurrent.futures
import time

from harness import ADMIN_TOKEN, Client, server

HOTELS, PARTS = 40, 100
MONTHS = [f"{year}-{month:02}" for year in (2026, 2027, 2028) for month in range(1, 13)]


def send(port, token, method, path, body=None):
    """Sends a request on a connection of its own, and doesn't wait for the reply."""
    return pool.submit(lambda: Client(port, token).send(method, path, body))


def add_category(name):
    return group.call("POST", "/categories", {"name": name})["id"]


def long_split(name):
    category = add_category(name)
    names = [f"{name} {n}" for n in range(PARTS)]
    split = group.call("POST", "/splits", {"category_id": category, "into": names})
    shares = [{"category_id": part["id"], "weight": 1} for part in split["targets"]]
    for path, token in hotels:
        hotel = Client(here, token)
        for month in MONTHS:
            hotel.call("PUT", f"{path}/budget/{month}/{category}", {"amount": 1000})
        hotel.call("PUT", f"{path}/changes/{split['id']}/budget", {"shares": shares})
    return split["id"]


def behind_an_activation(name, waiting, first, second):
    """Returns the replies to the two requests, which come after `waiting` budget lines."""
    activation = send(here, ADMIN_TOKEN, "POST", f"/changes/{long_split(name)}/activate")
    time.sleep(0.1)
    lines = []
    for n in range(waiting):
        path, token = hotels[n % HOTELS]
        lines.append(send(here, token, "PUT", f"{path}/budget/2030-01/{cleaning}", {"amount": n}))
        time.sleep(0.02)
    earlier = send(*first)
    time.sleep(0.5)
    later = send(*second)
    assert activation.result()[0] == 200
    assert [line.result()[0] for line in lines] == [204] * waiting
    return earlier.result(), later.result()


def correct_a_threshold(name, waiting, port):
    rule = f"{porto}/approval-rules/{power}"
    replies = behind_an_activation(
        name,
        waiting,
        (here, porto_token, "PUT", rule, {"threshold": 5000, "approver": "Ana"}),
        (port, porto_token, "PUT", rule, {"threshold": 500, "approver": "Ana"}),
    )
    assert [status for status, _ in replies] == [204, 204]
    thresholds = [rule["threshold"] for rule in group.items(f"{porto}/approval-rules")]
    assert thresholds == [500], thresholds


def add_a_code_too_late(name, waiting, port):
    category = add_category("Loiça")
    split = group.call("POST", "/splits", {"category_id": category, "into": ["Pratos", "Copos"]})
    assert group.call("GET", f"/changes/{split['id']}/questions")["is_ready"]
    activation, code = behind_an_activation(
        name,
        waiting,
        (here, ADMIN_TOKEN, "POST", f"/changes/{split['id']}/activate"),
        (port, porto_token, "PUT", f"{porto}/codes/6299", {"name": "Vidros", "category_id": category}),
    )
    assert activation[0] == 200, activation
    assert (code[0], code[1]["code"]) == (422, "category_not_live"), code


with server(0) as here, server(1) as there, concurrent.futures.ThreadPoolExecutor(60) as pool:
    group = Client(here)
    hotels = [group.open_hotel(f"Hotel {n}") for n in range(HOTELS)]
    porto, porto_token = hotels[0]
    power, cleaning = add_category("Luz"), add_category("Limpeza")
    correct_a_threshold("Obras", 30, there)
    correct_a_threshold("Jardins", 48, here)
    add_a_code_too_late("Cozinha", 14, there)
