#!/usr/bin/env python3
"""A plan that fits in memory has to be made, though a row for every stocked product wouldn't fit.
Two thirds of these products are protected, so it takes 12 GB and not 27. The argument is the built
program."""
import os
import re
import subprocess
import sys
import tempfile

COUNT = 69_000

with tempfile.TemporaryDirectory() as folder:
    with open(f"{folder}/products.csv", "w") as file:
        file.write("name,demand,margin,protected\n")
        file.writelines(f"p{i},{1 + i % 97},{1 + i % 7},{'yes' if i % 3 else ''}\n"
                        for i in range(COUNT))
    with open(f"{folder}/substitutes.csv", "w") as file:
        file.write("from,to,chance\n")
        file.writelines(f"p{i},p{(i + step) % COUNT},0.3\n"
                        for i in range(COUNT) for step in (1, 3))

    command = [os.path.abspath(sys.argv[1]), "products.csv", "substitutes.csv", "-c", "47000"]
    report = subprocess.check_output(command, cwd=folder, text=True)

assert report.startswith("Keep 47,000 of 69,000 products.\n"), report[:300]
assert re.search(r"^Margin of the final range +11655068\.33$", report, re.M), report[:300]
