#!/usr/bin/env python3
"""A file that lists enough pairs for a full matrix has to stop with exit code 102 if that's larger
than the machine, and not fill it a row at a time. The argument is the built program. It needs
Linux, and writes a file of about a fifteenth of the machine's memory."""
import math
import os
import sys
import tempfile

sys.path.append(os.path.join(os.path.dirname(__file__), "..", "test"))
from watch import run_within

PAIRS_PER_LINK = 30  # The program takes a full matrix from 1 pair in 32.

with open("/proc/meminfo") as file:
    sizes = {name: int(size) * 1024 for name, size, *_ in map(str.split, file)}
count = math.isqrt((sizes["MemTotal:"] + sizes["SwapTotal:"]) // 7)

with tempfile.TemporaryDirectory() as folder:
    with open(f"{folder}/products.csv", "w") as file:
        file.write("name,demand,margin,protected\n")
        file.writelines(f"{i},1,1,\n" for i in range(count))
    with open(f"{folder}/substitutes.csv", "w") as file:
        file.write("from,to,chance\n")
        links = count // PAIRS_PER_LINK
        rows = "".join(f"@,{to},0\n" for to in range(links))
        file.writelines(rows.replace("@", str(i)) for i in range(links, count))

    command = [os.path.abspath(sys.argv[1]), "products.csv", "substitutes.csv", "-c", "0"]
    code, _, errors = run_within(sizes["MemAvailable:"] // 2, command, folder)

assert code == 102 and "ran out of memory" in errors, (code, errors)
