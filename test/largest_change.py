#!/usr/bin/env python3
"""Splits a category into the most parts allowed, at 40 hotels with three years of budgets, and then
merges them all back."""
import concurrent.futures
import decimal
import time

from harness import Client, server

HOTELS, PARTS, CODES = 40, 100, 100
MONTHS = [f"{year}-{month:02}" for year in (2026, 2027, 2028) for month in range(1, 13)]
NAMES = [f"Parte {n} ".ljust(200, "ç") for n in range(PARTS)]
AMOUNT = decimal.Decimal("999999999.99")


def stock(port, path, token, category, change):
    client = Client(port, token)
    for n in range(CODES):
        client.call("PUT", f"{path}/codes/{n}", {"name": NAMES[n], "category_id": category})
    for month in MONTHS:
        client.call("PUT", f"{path}/budget/{month}/{category}", {"amount": float(AMOUNT)})
    client.call("PUT", f"{path}/approval-rules/{category}", {"threshold": 250, "approver": "Ana"})
    shares = [{"category_id": part["id"], "weight": 10**11 - part["id"]} for part in change["targets"]]
    client.call("PUT", f"{path}/changes/{change['id']}/budget", {"shares": shares})


def activate(group, change):
    started = time.monotonic()
    assert group.call("GET", f"/changes/{change['id']}/questions")["is_ready"]
    checked = time.monotonic()
    group.call("POST", f"/changes/{change['id']}/activate")
    print(f"{change['kind']}: {checked - started:.1f} s to check, {time.monotonic() - checked:.1f} s to activate")


def check_books(group, path, change):
    targets = {target["id"] for target in change["targets"]}
    assert [row["total"] for row in group.items(f"{path}/budget")] == [AMOUNT] * len(MONTHS)
    assert {code["category_id"] for code in group.items(f"{path}/codes")} == targets
    assert {rule["category_id"] for rule in group.items(f"{path}/approval-rules")} == targets
    record = group.call("GET", f"{path}/changes/{change['id']}")["repairs"]
    assert len(record["budget"]["after"]) == len(MONTHS) * len(targets)


with server() as port:
    group = Client(port)
    hotels = [group.open_hotel(f"Hotel {n}") for n in range(HOTELS)]
    category = group.call("POST", "/categories", {"name": "Tudo"})["id"]
    split = group.call("POST", "/splits", {"category_id": category, "into": NAMES})
    with concurrent.futures.ThreadPoolExecutor(4) as pool:
        list(pool.map(lambda hotel: stock(port, *hotel, category, split), hotels))

    group = Client(port)
    activate(group, split)
    for path, _ in hotels:
        check_books(group, path, split)

    parts = [part["id"] for part in split["targets"]]
    merge = group.call("POST", "/merges", {"category_ids": parts, "into": "Tudo"})
    activate(group, merge)
    for path, _ in hotels:
        check_books(group, path, merge)
