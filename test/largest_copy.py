#!/usr/bin/env python3
"""Nothing limits a month's lines, so this copies one that has far more than any hotel's would: to
empty months, over a full one, again once it's closed, and once its categories have been merged."""
import time

from harness import Client, server

CATEGORIES = 50
PARTS = 100


def lines_of(hotel, path, month):
    shown = hotel.call("GET", f"{path}/budget/{month}")
    return [(line["category_id"], line["amount"]) for line in shown["lines"]]


def copy_first_month(hotel, path, month, lines):
    started = time.monotonic()
    hotel.call("PUT", f"{path}/budget/{month}", {"copy_of": "2000-01"})
    print(f"{month}: {time.monotonic() - started:.2f} s to make {len(lines)} lines")
    assert lines_of(hotel, path, month) == lines


with server() as port:
    group = Client(port)
    path, token = group.open_hotel("Porto")
    hotel = Client(port, token)
    families = []
    for n in range(CATEGORIES):
        category = group.call("POST", "/categories", {"name": f"Tudo {n}"})["id"]
        hotel.call("PUT", f"{path}/budget/2000-01/{category}", {"amount": 1_000_000_000})
        names = [f"Parte {n}.{part}" for part in range(PARTS)]
        split = group.call("POST", "/splits", {"category_id": category, "into": names})
        shares = [{"category_id": part["id"], "weight": part["id"]} for part in split["targets"]]
        hotel.call("PUT", f"{path}/changes/{split['id']}/budget", {"shares": shares})
        group.call("POST", f"/changes/{split['id']}/activate")
        families.append([part["id"] for part in split["targets"]])

    lines = lines_of(hotel, path, "2000-01")
    assert len(lines) == CATEGORIES * PARTS
    for month in ("2000-02", "2099-12", "2099-12"):
        copy_first_month(hotel, path, month, lines)
    group.call("PUT", "/closed-months", {"through": "2000-02"})
    copy_first_month(hotel, path, "2000-03", lines)

    merged = []
    for n, parts in enumerate(families):
        merge = group.call("POST", "/merges", {"category_ids": parts, "into": f"Tudo {n}"})
        group.call("POST", f"/changes/{merge['id']}/activate")
        merged.append((merge["targets"][0]["id"], 1_000_000_000))
    copy_first_month(hotel, path, "2000-03", merged)

    totals = [(row["month"], row["total"]) for row in hotel.items(f"{path}/budget")]
    months = ("2000-01", "2000-02", "2000-03", "2099-12")
    assert totals == [(month, CATEGORIES * 1_000_000_000) for month in months]
