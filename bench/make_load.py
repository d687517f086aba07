#!/usr/bin/env python3
"""Writes products.csv and substitutes.csv for timing the planner.
Usage: make_load.py FOLDER COUNT LINKS [shuffled] [digits]
LINKS is about how many substitutes each product has, or "all" for every pair. "shuffled" mixes the
categories together, and "digits" writes every digit of each chance."""
import os
import random
import sys

folder, count, links, *flags = sys.argv[1:]
count = int(count)
rng = random.Random(1)
show = repr if "digits" in flags else "{:.6g}".format

ids = list(range(count))
if "shuffled" in flags:
    rng.shuffle(ids)
category_of = {}
while len(category_of) < count:
    members = ids[len(category_of):][:rng.randint(50, 400)]
    category_of.update((i, members) for i in members)
names = [f"SKU-{i:06}" for i in range(count)]


def weights(i):
    """Nine tenths of a product's substitutes, or of its chances, are in its own category."""
    own = category_of[i]
    if links == "all":
        outside = len(own) / count / 9
        return {j: rng.expovariate(1) * (1 if category_of[j] is own else outside)
                for j in range(count) if j != i}
    wanted = round(int(links) * rng.uniform(0.8, 1.2))
    others = rng.sample(own, min(len(own), wanted * 9 // 10)) + rng.sample(ids, -(-wanted // 10))
    return {j: rng.expovariate(1) for j in others if j != i}


os.makedirs(folder, exist_ok=True)
with open(f"{folder}/products.csv", "w") as file:
    print("name,demand,margin,protected", file=file)
    for name in names:
        demand, margin = 10 * rng.paretovariate(1.1), rng.uniform(-0.2, 3)
        print(f"{name},{demand:.2f},{margin:.2f},{'yes' if rng.random() < 0.03 else 'no'}", file=file)
with open(f"{folder}/substitutes.csv", "w") as file:
    print("from,to,chance", file=file)
    for i, name in enumerate(names):
        row = weights(i)
        scale = rng.uniform(0.4, 0.9) / (sum(row.values()) or 1)
        file.writelines(f"{name},{names[j]},{show(weight * scale)}\n" for j, weight in row.items())
