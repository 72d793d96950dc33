#!/usr/bin/env python3
"""Splits a category into the most parts allowed, at 40 hotels with three years of budgets, and then
merges them all back. One hotel goes on editing another category meanwhile."""
import concurrent.futures
import contextlib
import decimal
import threading

from harness import Group, server, target_ids, timed
from large_books import LARGEST_WEIGHT, THREE_YEARS, widest_split

HOTELS = 40
AMOUNT = decimal.Decimal("999999999.99")


def stock(hotel, category, split):
    for n, part in enumerate(split["targets"]):
        hotel.put(f"/codes/{n}", {"name": part["name"], "category_id": category})
    hotel.set_budget(THREE_YEARS, category, float(AMOUNT))
    hotel.put(f"/approval-rules/{category}", {"threshold": 250, "approver": "Ana"})
    hotel.share_budget(split, lambda part: LARGEST_WEIGHT - part)


@contextlib.contextmanager
def editing(hotel, category):
    """Sets a budget line of zero twice a second, which has to be accepted every time."""
    is_done = threading.Event()

    def edit():
        while not is_done.wait(0.5):
            hotel.set_budget(THREE_YEARS[:1], category, 0)

    with concurrent.futures.ThreadPoolExecutor(1) as pool:
        editor = pool.submit(edit)
        try:
            yield
        finally:
            is_done.set()
        editor.result()


def check_books(group, hotel, change):
    path, targets = hotel.path, set(target_ids(change))
    assert [row["total"] for row in group.items(f"{path}/budget")] == [AMOUNT] * len(THREE_YEARS)
    assert {code["category_id"] for code in group.items(f"{path}/codes")} == targets
    assert {rule["category_id"] for rule in group.items(f"{path}/approval-rules")} == targets
    record = group.call("GET", f"{path}/changes/{change['id']}")["repairs"]
    assert len(record["budget"]["after"]) == len(THREE_YEARS) * len(targets)


def carry_out(group, hotels, change, edited_category):
    with editing(hotels[0].at(group.port), edited_category):
        with timed(f"checking the {change['kind']}"):
            assert group.progress(change)["is_ready"]
        with timed(change["kind"]):
            group.activate(change)
    for hotel in hotels:
        check_books(group, hotel, change)


def main():
    with server() as port:
        group = Group(port)
        hotels = [group.open_hotel(f"Hotel {n}") for n in range(HOTELS)]
        category, other = group.add_category("Tudo"), group.add_category("Limpeza")
        split = widest_split(group, category, name_length=200)
        with concurrent.futures.ThreadPoolExecutor(4) as pool:
            list(pool.map(lambda hotel: stock(hotel, category, split), hotels))

        group = Group(port)  # The server may have closed the idle connection.
        carry_out(group, hotels, split, other)
        carry_out(group, hotels, group.merge(target_ids(split), "Tudo"), other)


main()
