#!/usr/bin/env python3
"""Hotels go on editing their books through one instance of the server, while the group merges and
splits categories through another. Every write that was accepted has to be there at the end."""
import collections
import concurrent.futures
import decimal
import itertools
import random
import threading
import time

from harness import Group, server, target_ids

HOTELS = 4
CHANGES = 16
WRITES = 400  # at most, for each hotel


def answer(hotel, change, question, rng):
    base = f"/changes/{change['id']}"
    if question["about"] == "budget":
        hotel.share_budget(change, lambda _: rng.randint(1, 7))
    elif question["about"] == "approver":
        rule = rng.choice(hotel.draft(change)["repairs"]["approval"]["before"])
        hotel.put(f"{base}/approver", {"approver": rule["approver"]})
    else:
        placement = {"category_id": rng.choice(target_ids(change))}
        hotel.put(f"{base}/{question['about']}s/{question['key']}", placement)


def edit_books(hotel, is_done):
    """Returns the codes and the budget totals that the server accepted."""
    rng = random.Random(hotel.path)
    codes, totals = set(), {}

    def put(tail, body):
        status, reply = hotel.send("PUT", hotel.path + tail, body)
        assert status == 204 or reply.get("code") == "category_not_live", (status, reply)
        return status == 204

    for n in itertools.takewhile(lambda _: not is_done.is_set(), range(WRITES)):
        category = rng.choice(list(hotel.items("/categories")))["id"]
        if put(f"/codes/{n}", {"name": "Diversos", "category_id": category}):
            codes.add(str(n))

        # Each month is written once, so its total is known whatever happens to its category.
        month, cents = f"{2000 + n // 12}-{n % 12 + 1:02}", rng.randrange(1_000_000)
        if put(f"/budget/{month}/{category}", {"amount": cents / 100}):
            totals[month] = decimal.Decimal(cents) / 100
        time.sleep(0.03)
    return codes, totals


def run_changes(port, hotels, thresholds):
    """Keeps `thresholds`, each hotel's for each live category, as the spec says it should be."""
    group, rng = Group(port), random.Random(1)
    desks = {hotel.id: hotel.at(port) for hotel in hotels}
    for n in range(CHANGES):
        live = [category["id"] for category in group.items("/categories")]
        if n % 2:
            change = group.merge(rng.sample(live, 3), f"Fusão {n}")
        else:
            change = group.split(rng.choice(live), [f"{n}a", f"{n}b", f"{n}c"])

        while True:
            status, reply = group.send("POST", f"/changes/{change['id']}/activate")
            if status == 200:
                break
            assert reply.get("code") == "unanswered", (status, reply)
            for waiting in group.progress(change)["waiting_for"]:
                for question in waiting["questions"]:
                    answer(desks[waiting["hotel"]["id"]], change, question, rng)

        for expected in thresholds.values():
            strictest = min(expected.pop(source["id"]) for source in change["sources"])
            expected.update({target["id"]: strictest for target in change["targets"]})


def main():
    with server(0) as group_port, server(1) as hotel_port:
        group, rng = Group(group_port), random.Random(0)
        hotels = [group.open_hotel(f"Hotel {n}") for n in range(HOTELS)]
        thresholds = collections.defaultdict(dict)
        for n in range(6):
            category = group.add_category(f"Categoria {n}")
            for hotel in hotels:
                rule = {"threshold": rng.randrange(1000), "approver": rng.choice(["Ana", "Rui"])}
                group.call("PUT", f"{hotel.path}/approval-rules/{category}", rule)
                thresholds[hotel.id][category] = rule["threshold"]

        is_done = threading.Event()
        with concurrent.futures.ThreadPoolExecutor(HOTELS) as pool:
            editors = [pool.submit(edit_books, hotel.at(hotel_port), is_done) for hotel in hotels]
            try:
                run_changes(group_port, hotels, thresholds)
            finally:
                is_done.set()

        group = Group(group_port)
        live = {category["id"] for category in group.items("/categories")}
        for hotel, editor in zip(hotels, editors):
            codes, totals = editor.result()
            stored = list(group.items(f"{hotel.path}/codes"))
            assert codes and {code["code"] for code in stored} == codes
            assert all(code["category_id"] in live for code in stored)
            assert {row["month"]: row["total"] for row in group.items(f"{hotel.path}/budget")} == totals
            rules = group.items(f"{hotel.path}/approval-rules")
            assert {rule["category_id"]: rule["threshold"] for rule in rules} == thresholds[hotel.id]


main()
