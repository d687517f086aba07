#!/usr/bin/env python3
"""Plans a large range with the built program, and checks its report with no linear algebra,
by passing shoppers from one product to the next until hardly any are left.
An argument sets the number of products, a second plans for that many shelves, and a third
withdraws that many products."""
import os
import random
import re
import subprocess
import sys
from collections import defaultdict

COUNT = int(sys.argv[1]) if len(sys.argv) > 1 else 2_000
SHELVES = int(sys.argv[2]) if len(sys.argv) > 2 else 0
WITHDRAWALS = int(sys.argv[3]) if len(sys.argv) > 3 else 0
CAPACITY = COUNT * 15 // 100
LINKS = 4
PRINTED_ERROR = 0.0051  # The report has two decimal places.
LEAVE = "leave"
OTHERS = "other"

rng = random.Random(1)
names = [f"p{i}" for i in range(COUNT)]
demand = {name: rng.uniform(0, 10_000) for name in names}
margin = {name: rng.uniform(-0.2, 3) for name in names}
protected = set(rng.sample(names, COUNT // 50))
substitutes = {
    name: [(names[(i + step) % COUNT], rng.uniform(0, 1 / LINKS))
           for step in rng.sample([-3, -2, -1, 1, 2, 3, rng.randrange(4, COUNT - 3)], LINKS)]
    for i, name in enumerate(names)
}
shelf_of = {name: i * SHELVES // COUNT for i, name in enumerate(names)}
width = {name: rng.randint(5, 40) if SHELVES else 1 for name in names}
withdrawn = rng.sample([name for name in names if name not in protected], WITHDRAWALS)


def on_shelf(shelf, stocked):
    return [name for name in stocked if shelf_of[name] == shelf]


def used(products):
    return sum(width[name] for name in products)


def narrowest_choice(products, count):
    ordered = sorted(products, key=lambda name: (name not in protected, width[name]))
    return ordered[:max(count, len(protected.intersection(products)))]


# Some shelves already fit, and on many the least number rules out the cheapest drops.
space, least = [], []
for shelf in range(SHELVES):
    products = [name for name in on_shelf(shelf, names) if name not in withdrawn]
    least.append(rng.randrange(len(products) // 2))
    share = rng.choice([0.1, 0.2, 0.2, 0.3, 0.5, 1])
    narrowest = used(narrowest_choice(products, least[shelf]))
    space.append(max(int(used(products) * share), narrowest + 9))


def is_too_wide(name, products):
    others = [other for other in products if other != name]
    shelf = shelf_of[name]
    return width[name] + used(narrowest_choice(others, least[shelf] - 1)) > space[shelf]


left = [on_shelf(shelf, set(names) - set(withdrawn)) for shelf in range(SHELVES)]
too_wide = [name for name in names
            if SHELVES and name not in withdrawn and is_too_wide(name, left[shelf_of[name]])]
forced = withdrawn + too_wide


def needed_spaces(stocked):
    """Returns the needed space that each permitted drop would free."""
    if not SHELVES:
        return dict.fromkeys(stocked - protected, 1)
    spaces = {}
    for shelf in range(SHELVES):
        products = set(on_shelf(shelf, stocked))
        excess = used(products) - space[shelf]
        for name in products - protected if excess > 0 else []:
            choice = narrowest_choice(products - {name}, least[shelf])
            if len(choice) >= least[shelf] and used(choice) <= space[shelf]:
                spaces[name] = min(width[name], excess)
    return spaces


def run_planner():
    with open("products.csv", "w") as file:
        print("name,demand,margin,protected,shelf,width", file=file)
        for name in names:
            flag = "yes" if name in protected else "no"
            print(name, demand[name], margin[name], flag, shelf_of[name], width[name],
                  sep=",", file=file)
    with open("substitutes.csv", "w") as file:
        print("from,to,chance", file=file)
        for name in names:
            for other, chance in substitutes[name]:
                print(name, other, chance, sep=",", file=file)
    with open("shelves.csv", "w") as file:
        print("shelf,space,least", file=file)
        for shelf in range(SHELVES):
            print(shelf, space[shelf], least[shelf], sep=",", file=file)
    limit = ["--shelves", "shelves.csv"] if SHELVES else ["-c", str(CAPACITY)]
    command = [os.environ["PROGRAM"], "products.csv", "substitutes.csv", *limit]
    command += [f"--withdraw={name}" for name in withdrawn]
    return subprocess.check_output(command, text=True)


def follow(shoppers, stocked):
    """Returns how many of the shoppers buy each stocked product, and how many leave."""
    ended = defaultdict(float)
    while shoppers:
        still_looking = defaultdict(float)
        for name, number in shoppers.items():
            if name in stocked:
                ended[name] += number
            elif number > 1e-10:
                ended[LEAVE] += number * (1 - sum(chance for _, chance in substitutes[name]))
                for other, chance in substitutes[name]:
                    still_looking[other] += number * chance
        shoppers = still_looking
    return ended


def cost_of_dropping(name, buyers, stocked):
    stocked.remove(name)
    ended = follow({name: buyers}, stocked)
    stocked.add(name)
    return buyers * margin[name] - sum(n * margin[to] for to, n in ended.items() if to != LEAVE)


def check_near(printed, expected, what):
    assert abs(float(printed) - expected) <= PRINTED_ERROR, f"{what}: {printed}, not {expected}"


_, summary, *sections = run_planner().split("\n\n")
shelf_rows = sections.pop(0).splitlines()[1:] if SHELVES else []
final_range = sections.pop(0)
totals = dict(line.rsplit(None, 1) for line in summary.splitlines())
purchases = {row[0]: row[4 if SHELVES else 2]
             for row in map(str.split, final_range.splitlines()[1:])}
place = r"\d+ wide on \d+, " if SHELVES else ""
why = "(?:withdrawn, |too wide, )?"
drops = [re.match(rf"Drop \d+: (\w+), {place}{why}(\w+) ([\d.]+)", section).groups()
         for section in sections]
dropped = [name for name, _, _ in drops]
kept = set(purchases)

assert (SHELVES or len(kept) == CAPACITY) and protected <= kept
assert sorted([*kept, *dropped]) == sorted(names)
assert dropped[:len(forced)] == forced
assert all((", withdrawn, " in section) == (step < WITHDRAWALS)
           and (", too wide, " in section) == (WITHDRAWALS <= step < len(forced))
           for step, section in enumerate(sections))

sales = follow(demand, kept)
for name in kept:
    check_near(purchases[name], sales[name], f"purchases of {name}")
check_near(totals["Demand"], sum(demand.values()), "demand")
check_near(totals["Purchases"], sum(sales[name] for name in kept), "purchases")
check_near(totals["Departures"], sales[LEAVE], "departures")

assert len(shelf_rows) == SHELVES
for shelf, row in enumerate(shelf_rows):
    products = on_shelf(shelf, kept)
    *figures, earns = row.split()
    assert list(map(int, figures)) == [shelf, space[shelf], used(products), len(products)]
    check_near(earns, sum(sales[name] * margin[name] for name in products), f"shelf {shelf}")
    assert used(products) <= space[shelf] and len(products) >= least[shelf]
    if gone := on_shelf(shelf, dropped[WITHDRAWALS:]):
        assert used(products) + width[gone[-1]] > space[shelf], f"shelf {shelf} already fitted"

for step, section in enumerate(sections):
    name = dropped[step]
    rows = re.findall(r"^ +([\d.]+) +[\d.]+%  (?:buy |go to \S+ )?(\w+)", section, re.M)
    assert len(rows) == len(section.splitlines()) - 1
    total = sum(float(number) for number, _ in rows)
    assert abs(total - demand[name]) <= PRINTED_ERROR * len(rows), f"{name}'s shoppers don't add up"
    if step % (COUNT // 100) != 0:
        continue
    ended = follow({name: demand[name]}, kept)
    for number, to in rows:
        unnamed = [n for product, n in ended.items() if product != LEAVE]
        if to not in (LEAVE, OTHERS):
            check_near(number, max(unnamed, default=0), f"the next largest share of {name}")
        check_near(number, sum(unnamed) if to == OTHERS else ended.pop(to, 0), f"{name} to {to}")

given = [0, WITHDRAWALS // 2, WITHDRAWALS - 1] if withdrawn else []
for step in given + ([WITHDRAWALS, len(forced) - 1] if too_wide else []):
    stocked = set(names) - set(dropped[:step])
    name, verb, change = drops[step]
    cost = cost_of_dropping(name, follow(demand, stocked)[name], stocked)
    check_near(change, cost if verb == "losing" else -cost, f"cost of forcing out {name}")

later = [max(WITHDRAWALS + step, len(forced)) for step in [0, COUNT // 10, COUNT * 43 // 100]]
for step in later + ([len(drops) - 20] if SHELVES else []):
    stocked = set(names) - set(dropped[:step])
    buyers = follow(demand, stocked)
    spaces = needed_spaces(stocked)
    costs = {name: cost_of_dropping(name, buyers[name], stocked) for name in spaces}
    rates = {name: costs[name] / spaces[name] for name in spaces}
    name, verb, change = drops[step]
    check_near(change, costs[name] if verb == "losing" else -costs[name], f"cost of {name}")
    assert rates[name] <= min(rates.values()) + 1e-6, f"drop {step + 1} isn't the cheapest"
