#!/usr/bin/env python3
"""Splits a category into the most parts allowed, at 40 hotels with three years of budgets, and then
merges them all back. One hotel goes on editing another category meanwhile."""
import concurrent.futures
import contextlib
import decimal
import threading
import time

from harness import Client, server

HOTELS, PARTS, CODES = 40, 100, 100
MONTHS = [f"{year}-{month:02}" for year in (2026, 2027, 2028) for month in range(1, 13)]
NAMES = [f"Parte {n} ".ljust(200, "ç") for n in range(PARTS)]
AMOUNT = decimal.Decimal("999999999.99")


def stock(port, path, token, category, change):
    client = Client(port, token)
    for n in range(CODES):
        client.call("PUT", f"{path}/codes/{n}", {"name": NAMES[n], "category_id": category})
    for month in MONTHS:
        client.call("PUT", f"{path}/budget/{month}/{category}", {"amount": float(AMOUNT)})
    client.call("PUT", f"{path}/approval-rules/{category}", {"threshold": 250, "approver": "Ana"})
    shares = [{"category_id": part["id"], "weight": 10**11 - part["id"]} for part in change["targets"]]
    client.call("PUT", f"{path}/changes/{change['id']}/budget", {"shares": shares})


@contextlib.contextmanager
def editing(port, path, token, category):
    """Sets a budget line of zero twice a second, which has to be accepted every time."""
    is_done = threading.Event()

    def edit():
        client = Client(port, token)
        while not is_done.wait(0.5):
            client.call("PUT", f"{path}/budget/{MONTHS[0]}/{category}", {"amount": 0})

    with concurrent.futures.ThreadPoolExecutor(1) as pool:
        editor = pool.submit(edit)
        try:
            yield
        finally:
            is_done.set()
        editor.result()


def activate(group, change):
    started = time.monotonic()
    assert group.call("GET", f"/changes/{change['id']}/questions")["is_ready"]
    checked = time.monotonic()
    group.call("POST", f"/changes/{change['id']}/activate")
    print(f"{change['kind']}: {checked - started:.1f} s to check, {time.monotonic() - checked:.1f} s to activate")


def check_books(group, path, change):
    targets = {target["id"] for target in change["targets"]}
    assert [row["total"] for row in group.items(f"{path}/budget")] == [AMOUNT] * len(MONTHS)
    assert {code["category_id"] for code in group.items(f"{path}/codes")} == targets
    assert {rule["category_id"] for rule in group.items(f"{path}/approval-rules")} == targets
    record = group.call("GET", f"{path}/changes/{change['id']}")["repairs"]
    assert len(record["budget"]["after"]) == len(MONTHS) * len(targets)


with server() as port:
    group = Client(port)
    hotels = [group.open_hotel(f"Hotel {n}") for n in range(HOTELS)]
    category = group.call("POST", "/categories", {"name": "Tudo"})["id"]
    other = group.call("POST", "/categories", {"name": "Limpeza"})["id"]
    split = group.call("POST", "/splits", {"category_id": category, "into": NAMES})
    with concurrent.futures.ThreadPoolExecutor(4) as pool:
        list(pool.map(lambda hotel: stock(port, *hotel, category, split), hotels))

    group = Client(port)
    with editing(port, *hotels[0], other):
        activate(group, split)
    for path, _ in hotels:
        check_books(group, path, split)

    parts = [part["id"] for part in split["targets"]]
    merge = group.call("POST", "/merges", {"category_ids": parts, "into": "Tudo"})
    with editing(port, *hotels[0], other):
        activate(group, merge)
    for path, _ in hotels:
        check_books(group, path, merge)
