#!/usr/bin/env python3
"""Plans a large range with the built program, and checks its report against shoppers who are
followed step by step.
Usage: large.py [PRODUCTS [SHELVES [WITHDRAWALS]]]
Each is a number. With 0 shelves, the plan is for a capacity."""
import os
import random
import subprocess
import sys

from limits import Capacity, Shelves
from report import OTHERS, PRINTED_ERROR, Report, check_near
from store import LEAVE, Store

# Ranking every product takes too long to do at each drop, so it's done once these percentages of
# them have gone: at the start, soon after, and halfway through the 85% that a capacity drops.
# They're only samples, and others would do as well.
RANKED_AT_PERCENTS = [0, 10, 43]


def main(count=2_000, shelf_count=0, withdrawals=0):
    rng = random.Random(1)
    store = Store(rng, count, shelf_count, withdrawals)
    limit = Shelves(store, rng, shelf_count) if shelf_count else Capacity(store)
    command = [os.environ["PROGRAM"], *store.write_files(), *limit.write_files()]
    report = Report(subprocess.check_output(command, text=True))

    too_wide = limit.too_wide()
    sales = store.follow(store.demand, report.kept)
    check_products(store, limit, too_wide, report)
    check_sales(store, sales, report)
    limit.check_fit(report, sales)
    check_endings(store, report)
    check_forced_costs(store, too_wide, report)
    check_choices(store, limit, too_wide, report)


def check_products(store, limit, too_wide, report):
    """Each product is kept or dropped once, and the forced drops come first and say why."""
    assert store.protected <= report.kept
    assert sorted([*report.kept, *report.dropped]) == sorted(store.names)
    forced = store.withdrawn + too_wide
    assert report.dropped[:len(forced)] == forced
    causes = dict.fromkeys(store.withdrawn, "withdrawn") | dict.fromkeys(too_wide, "too wide")
    for drop in report.drops:
        assert (drop.place, drop.cause) == (limit.place(drop.name), causes.get(drop.name)), drop


def check_sales(store, sales, report):
    for name, purchases in report.purchases.items():
        check_near(purchases, sales[name], f"purchases of {name}")
    check_near(report.totals["Demand"], sum(store.demand.values()), "demand")
    check_near(report.totals["Purchases"], sum(sales[name] for name in report.kept), "purchases")
    check_near(report.totals["Departures"], sales[LEAVE], "departures")


def check_endings(store, report):
    """Every drop's shoppers add up, and up to a hundred drops' are followed to their ends."""
    for drop in report.drops:
        error = abs(sum(number for number, _ in drop.endings) - store.demand[drop.name])
        assert error <= PRINTED_ERROR * len(drop.endings), f"{drop.name}'s shoppers don't add up"

    for drop in report.drops[::len(store.names) // 100]:
        ended = store.follow({drop.name: store.demand[drop.name]}, report.kept)
        for number, to in drop.endings:
            unnamed = [n for product, n in ended.items() if product != LEAVE]
            if to not in (LEAVE, OTHERS):
                check_near(number, max(unnamed, default=0), f"{drop.name}'s next largest share")
            expected = sum(unnamed) if to == OTHERS else ended.pop(to, 0)
            check_near(number, expected, f"{drop.name} to {to}")


def check_forced_costs(store, too_wide, report):
    """Checks the first, middle and last withdrawals, and the first and last that are too wide."""
    count = len(store.withdrawn)
    steps = [0, count // 2, count - 1] if store.withdrawn else []
    steps += [count, count + len(too_wide) - 1] if too_wide else []
    for step in steps:
        drop = report.drops[step]
        costs = store.costs_of_dropping([drop.name], store.without(report.dropped[:step]))
        check_near(drop.cost, costs[drop.name], f"cost of forcing out {drop.name}")


def check_choices(store, limit, too_wide, report):
    """At a few steps, the drop is the permitted one that loses least for its needed space."""
    steps = [len(store.withdrawn) + max(len(store.names) * percent // 100, len(too_wide))
             for percent in RANKED_AT_PERCENTS]
    for step in steps + limit.telling_steps(len(report.drops)):
        stocked = store.without(report.dropped[:step])
        spaces = limit.needed_spaces(stocked)
        costs = store.costs_of_dropping(spaces, stocked)
        rates = {name: costs[name] / spaces[name] for name in spaces}
        drop = report.drops[step]
        check_near(drop.cost, costs[drop.name], f"cost of {drop.name}")
        assert rates[drop.name] <= min(rates.values()) + 1e-6, f"drop {step + 1} isn't the cheapest"


main(*map(int, sys.argv[1:]))
