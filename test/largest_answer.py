#!/usr/bin/env python3
"""One hotel has every month that's allowed, and gives the largest budget answer to a 100-way split.
The group then closes 25 years of the result, and merges the parts back."""
import json

from harness import Group, server, shares, target_ids, timed
from large_books import EVERY_MONTH, LARGEST_AMOUNT, LARGEST_WEIGHT, MOST_PARTS, split_longest_budget

WITH_OWN_SHARES, CLOSED = EVERY_MONTH[:120], EVERY_MONTH[:300]


def answer_and_activate(group, hotel, split):
    """Returns the lines that the split made."""
    assert hotel.draft(split)["questions"] == [{"about": "budget", "months": EVERY_MONTH}]
    parts = target_ids(split)
    general = {part: LARGEST_WEIGHT for part in parts}
    own = {
        month: {part: LARGEST_WEIGHT - n * part * 10**6 for part in parts}
        for n, month in enumerate(WITH_OWN_SHARES)
    }
    month_shares = [{"month": month, "shares": shares(weights)} for month, weights in own.items()]
    body = json.dumps({"shares": shares(general), "months": month_shares}, indent=4)
    with timed("answer"):
        hotel.put(f"/changes/{split['id']}/budget", body)
    assert hotel.questions() == [[]]
    with timed("split"):
        group.activate(split)

    lines = hotel.draft(split)["repairs"]["budget"]["after"]
    assert len(lines) == len(EVERY_MONTH) * MOST_PARTS
    for line in lines:
        weights = own.get(line["month"], general)
        weight, whole = weights[line["category_id"]], sum(weights.values())
        assert abs(int(line["amount"] * 100) * whole - LARGEST_AMOUNT * 100 * weight) < whole
    return lines


def close_and_merge_back(group, hotel, split, lines):
    with timed("closing"):
        group.close_through(CLOSED[-1])
    merge = group.merge(target_ids(split), "Tudo")
    with timed("merge"):
        group.activate(merge)

    totals = [(row["month"], row["total"], row["is_closed"]) for row in hotel.items(f"{hotel.path}/budget")]
    assert totals == [(month, LARGEST_AMOUNT, month in CLOSED) for month in EVERY_MONTH]
    kept = [{**line, "now_in": target_ids(merge)} for line in lines if line["month"] == CLOSED[1]]
    assert hotel.get(f"/budget/{CLOSED[1]}")["lines"] == kept


def main():
    with server() as port:
        group = Group(port)
        hotel, split = split_longest_budget(group)
        lines = answer_and_activate(group, hotel, split)
        close_and_merge_back(group, hotel, split, lines)


main()
