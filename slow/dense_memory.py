#!/usr/bin/env python3
"""A file that lists enough pairs for a full matrix has to stop with exit code 102 if that's larger
than the machine, and not fill it a row at a time. The argument is the built program. It needs
Linux, and writes a file of about a fifteenth of the machine's memory."""
import math
import os
import subprocess
import sys
import tempfile
import time

PAIRS_PER_LINK = 30  # The program takes a full matrix from 1 pair in 32.

with open("/proc/meminfo") as file:
    sizes = {name: int(size) * 1024 for name, size, *_ in map(str.split, file)}
count = math.isqrt((sizes["MemTotal:"] + sizes["SwapTotal:"]) // 7)


def resident_bytes(process):
    with open(f"/proc/{process.pid}/statm") as file:
        return int(file.read().split()[1]) * os.sysconf("SC_PAGE_SIZE")


with tempfile.TemporaryDirectory() as folder:
    with open(f"{folder}/products.csv", "w") as file:
        file.write("name,demand,margin,protected\n")
        file.writelines(f"{i},1,1,\n" for i in range(count))
    with open(f"{folder}/substitutes.csv", "w") as file:
        file.write("from,to,chance\n")
        links = count // PAIRS_PER_LINK
        rows = "".join(f"@,{to},0\n" for to in range(links))
        file.writelines(rows.replace("@", str(i)) for i in range(links, count))

    command = [os.path.abspath(sys.argv[1]), "products.csv", "substitutes.csv", "-c", "0"]
    process = subprocess.Popen(command, cwd=folder, stderr=subprocess.PIPE, text=True)
    while process.poll() is None:
        if resident_bytes(process) > sizes["MemAvailable:"] // 2:
            process.kill()
            sys.exit("the program went on allocating")
        time.sleep(0.02)

errors = process.stderr.read()
assert process.returncode == 102 and "ran out of memory" in errors, (process.returncode, errors)
