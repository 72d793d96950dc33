#!/usr/bin/env python3
"""Nothing limits a month's lines, so this copies one that has far more than any hotel's would: to
empty months, over a full one, again once it's closed, and once its categories have been merged."""
from harness import Group, server, target_ids, timed
from large_books import LARGEST_AMOUNT, MOST_PARTS, widest_split

CATEGORIES = 50


def add_lines(group, hotel, name):
    """Gives the first month a line in each part of a new category, and returns those parts."""
    category = group.add_category(name)
    hotel.set_budget(["2000-01"], category, LARGEST_AMOUNT)
    split = widest_split(group, category, stem=name)
    hotel.share_budget(split, lambda part: part)
    group.activate(split)
    return target_ids(split)


def lines_of(hotel, month):
    return [(line["category_id"], line["amount"]) for line in hotel.get(f"/budget/{month}")["lines"]]


def copy_first_month(hotel, month, lines):
    with timed(f"{len(lines)} lines for {month}"):
        hotel.put(f"/budget/{month}", {"copy_of": "2000-01"})
    assert lines_of(hotel, month) == lines


def main():
    with server() as port:
        group = Group(port)
        hotel = group.open_hotel("Porto")
        families = [add_lines(group, hotel, f"Tudo {n}") for n in range(CATEGORIES)]

        lines = lines_of(hotel, "2000-01")
        assert len(lines) == CATEGORIES * MOST_PARTS
        for month in ("2000-02", "2099-12", "2099-12"):
            copy_first_month(hotel, month, lines)
        group.close_through("2000-02")
        copy_first_month(hotel, "2000-03", lines)

        merged = []
        for n, parts in enumerate(families):
            merge = group.merge(parts, f"Tudo {n}")
            group.activate(merge)
            merged.append((target_ids(merge)[0], LARGEST_AMOUNT))
        copy_first_month(hotel, "2000-03", merged)

        totals = [(row["month"], row["total"]) for row in hotel.items(f"{hotel.path}/budget")]
        months = ("2000-01", "2000-02", "2000-03", "2099-12")
        assert totals == [(month, CATEGORIES * LARGEST_AMOUNT) for month in months]


main()
