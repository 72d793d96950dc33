#!/usr/bin/env python3
"""One hotel has the largest amount in every month that's allowed. That category is split into the
most parts allowed, and then merged back. The hotel has to be able to read each draft and record."""
import decimal
import time

from harness import Client, server

PARTS = 100
MONTHS = [f"{year}-{month:02}" for year in range(2000, 2100) for month in range(1, 13)]
AMOUNT = 1_000_000_000


def carry_out(group, hotel, path, change):
    shown = hotel.call("GET", f"{path}/changes/{change['id']}")["repairs"]
    assert [item["questions"] for item in hotel.items(f"{path}/questions")] == [[]]
    assert group.call("GET", f"/changes/{change['id']}/questions")["is_ready"]
    started = time.monotonic()
    group.call("POST", f"/changes/{change['id']}/activate")
    print(f"{change['kind']}: {time.monotonic() - started:.1f} s to activate")

    assert hotel.call("GET", f"{path}/changes/{change['id']}")["repairs"] == shown
    parts = [part["id"] for part in change["targets"]]
    share = decimal.Decimal(AMOUNT) / len(parts)
    lines = [(line["month"], line["category_id"], line["amount"]) for line in shown["budget"]["after"]]
    assert lines == [(month, part, share) for month in MONTHS for part in parts]
    totals = [(row["month"], row["total"]) for row in hotel.items(f"{path}/budget")]
    assert totals == [(month, AMOUNT) for month in MONTHS]


with server() as port:
    group = Client(port)
    path, token = group.open_hotel("Porto")
    hotel = Client(port, token)
    category = group.call("POST", "/categories", {"name": "Tudo"})["id"]
    for month in MONTHS:
        hotel.call("PUT", f"{path}/budget/{month}/{category}", {"amount": AMOUNT})
    for month in ("1999-12", "2100-01"):
        assert hotel.send("PUT", f"{path}/budget/{month}/{category}", {"amount": AMOUNT})[0] == 400

    names = [f"Parte {n}" for n in range(PARTS)]
    split = group.call("POST", "/splits", {"category_id": category, "into": names})
    parts = [part["id"] for part in split["targets"]]
    shares = [{"category_id": part, "weight": 1} for part in parts]
    hotel.call("PUT", f"{path}/changes/{split['id']}/budget", {"shares": shares})
    carry_out(group, hotel, path, split)
    carry_out(group, hotel, path, group.call("POST", "/merges", {"category_ids": parts, "into": "Tudo"}))
