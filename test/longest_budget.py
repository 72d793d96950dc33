#!/usr/bin/env python3
"""One hotel has the largest amount in every month that's allowed. That category is split into the
most parts allowed, and then merged back. The hotel has to be able to read each draft and record."""
import decimal

from harness import Group, server, target_ids, timed
from large_books import EVERY_MONTH, LARGEST_AMOUNT, split_longest_budget


def carry_out(group, hotel, change):
    shown = hotel.draft(change)["repairs"]
    assert hotel.questions() == [[]]
    assert group.progress(change)["is_ready"]
    with timed(change["kind"]):
        group.activate(change)

    assert hotel.draft(change)["repairs"] == shown
    parts = target_ids(change)
    amount = decimal.Decimal(LARGEST_AMOUNT) / len(parts)
    lines = [(line["month"], line["category_id"], line["amount"]) for line in shown["budget"]["after"]]
    assert lines == [(month, part, amount) for month in EVERY_MONTH for part in parts]
    totals = [(row["month"], row["total"]) for row in hotel.items(f"{hotel.path}/budget")]
    assert totals == [(month, LARGEST_AMOUNT) for month in EVERY_MONTH]


def main():
    with server() as port:
        group = Group(port)
        hotel, split = split_longest_budget(group)
        for month in ("1999-12", "2100-01"):
            line = f"{hotel.path}/budget/{month}/{split['sources'][0]['id']}"
            assert hotel.send("PUT", line, {"amount": LARGEST_AMOUNT})[0] == 400

        hotel.share_budget(split, lambda _: 1)
        carry_out(group, hotel, split)
        carry_out(group, hotel, group.merge(target_ids(split), "Tudo"))


main()
