#!/usr/bin/env python3
"""One hotel has every month that's allowed, and gives the largest budget answer to a 100-way split.
The group then closes 25 years of the result, and merges the parts back."""
import json
import time

from harness import Client, server

PARTS, WITH_OWN_SHARES, CLOSED = 100, 120, 300
MONTHS = [f"{year}-{month:02}" for year in range(2000, 2100) for month in range(1, 13)]
AMOUNT = 1_000_000_000


def timed(label, client, *request):
    started = time.monotonic()
    reply = client.call(*request)
    print(f"{label}: {time.monotonic() - started:.2f} s")
    return reply


with server() as port:
    group = Client(port)
    path, token = group.open_hotel("Porto")
    hotel = Client(port, token)
    category = group.call("POST", "/categories", {"name": "Tudo"})["id"]
    for month in MONTHS:
        hotel.call("PUT", f"{path}/budget/{month}/{category}", {"amount": AMOUNT})

    names = [f"Parte {n}" for n in range(PARTS)]
    split = group.call("POST", "/splits", {"category_id": category, "into": names})
    parts, draft = [part["id"] for part in split["targets"]], f"{path}/changes/{split['id']}"
    assert hotel.call("GET", draft)["questions"] == [{"about": "budget", "months": MONTHS}]

    general = {part: 10**11 for part in parts}
    own = {month: {part: 10**11 - n * part * 10**6 for part in parts} for n, month in enumerate(MONTHS[:WITH_OWN_SHARES])}

    def shares(weights):
        return [{"category_id": part, "weight": weight} for part, weight in weights.items()]

    months = [{"month": month, "shares": shares(weights)} for month, weights in own.items()]
    timed("answer", hotel, "PUT", f"{draft}/budget", json.dumps({"shares": shares(general), "months": months}, indent=4))
    assert [item["questions"] for item in hotel.items(f"{path}/questions")] == [[]]
    timed("split", group, "POST", f"/changes/{split['id']}/activate")
    lines = hotel.call("GET", draft)["repairs"]["budget"]["after"]
    assert len(lines) == len(MONTHS) * PARTS
    for line in lines:
        weights = own.get(line["month"], general)
        whole = sum(weights.values())
        assert abs(int(line["amount"] * 100) * whole - AMOUNT * 100 * weights[line["category_id"]]) < whole

    timed("closing", group, "PUT", "/closed-months", {"through": MONTHS[CLOSED - 1]})
    merge = group.call("POST", "/merges", {"category_ids": parts, "into": "Tudo"})
    timed("merge", group, "POST", f"/changes/{merge['id']}/activate")
    totals = [(row["month"], row["total"], row["is_closed"]) for row in hotel.items(f"{path}/budget")]
    assert totals == [(month, AMOUNT, n < CLOSED) for n, month in enumerate(MONTHS)]
    now_in = [merge["targets"][0]["id"]]
    kept = [{**line, "now_in": now_in} for line in lines if line["month"] == MONTHS[1]]
    assert hotel.call("GET", f"{path}/budget/{MONTHS[1]}")["lines"] == kept
