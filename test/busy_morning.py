#!/usr/bin/env python3
"""Runs the built program on many orders over real sockets. Each order's scans are made up from the
status that it should get, and are sent in a random order."""
import os
import random
import re
import sys

from carriers import Carriers

ORDERS = int(sys.argv[1]) if len(sys.argv) > 1 else 5_000
rng = random.Random(1)
carriers = Carriers()


def send_parcel(order, number, fate):
    carriers.ship(order, number, 12)
    if rng.random() < 0.3:
        carriers.long_distance_scan(number, 90, rng.choice(["DL", "RD", "HO"]), "Long ago", "OLD")
    carriers.long_distance_scan(number, 11, "PU", "Leeds")
    if rng.random() < 0.3:
        carriers.long_distance_scan(number, 10, "RL", "Dover", number + "R")
        number += "R"

    if rng.random() < 0.5:
        scan = carriers.long_distance_scan
        moved, held, turned, delivered = "DP", "CH", "RS", "DL"
    else:
        carriers.long_distance_scan(number, 9, "HO", "Paris", "L" + number)
        carriers.long_distance_scan(number, 9, "DL", "The local carrier's depot")
        number = "L" + number
        scan = carriers.local_scan
        moved, held, turned, delivered = 20, 25, 70, 50
        if rng.random() < 0.3:
            scan(number, 10, rng.choice([50, 79]), "Another parcel's")

    scan(number, 8, moved, "Lyon")
    endings = {
        "moving": [(1, moved)],
        "stalled": [(1, held)],
        "returning": [(3, turned), (1, delivered)],
        "delivered": [(7, delivered)],
    }
    for days, code in endings[fate]:
        scan(number, days, code, "Lyon")


FATES = {
    "moving": [["moving"], ["moving", "moving"]],
    "stalled": [["stalled"], ["delivered", "stalled"]],
    "returning": [["returning"], ["delivered", "returning", "stalled"]],
    "partly delivered": [["delivered", "moving"]],
    "delivered": [["delivered"], ["delivered", "delivered"]],
}
expected = {str(order): rng.choice(list(FATES)) for order in range(ORDERS)}
for order, status in expected.items():
    for index, fate in enumerate(rng.choice(FATES[status])):
        send_parcel(order, f"N{order}-{index}", fate)
for scans in [*carriers.long_distance.values(), *carriers.local.values()]:
    rng.shuffle(scans)

report = carriers.run(os.environ["PROGRAM"], int(os.environ["PORT"]))
found = re.findall(r"^Order (\d+): ([a-z ]+?)(?: \(.*\))?$", report, re.MULTILINE)
assert sorted(found) == sorted(expected.items()), set(found) ^ set(expected.items())
