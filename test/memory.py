#!/usr/bin/env python3
"""A plan whose matrices need a terabyte has to stop at once with exit code 102, and not fill the
machine a row at a time. The same catalog has to work when little of it is dropped."""
import os
import sys

from watch import run_within

COUNT = 500_000

# If the program has missed the problem, it's stopped here, before the machine runs short.
MAX_RESIDENT_BYTES = 2 << 30


def grants_only_what_it_has():
    try:
        with open("/proc/sys/vm/overcommit_memory") as file:
            return file.read().strip() != "1"
    except OSError:
        return False


def run(substitutes, capacity=None, space=None, withdrawn=()):
    """Plans for a capacity or a shelf's space. Returns the exit code, output and errors."""
    with open("substitutes.csv", "w") as file:
        file.write("from,to,chance\n" + substitutes)
    with open("shelves.csv", "w") as file:
        file.write(f"shelf,space,least\ns,{space},\n")
    limit = ["-c", str(capacity)] if space is None else ["--shelves", "shelves.csv"]
    command = [os.environ["PROGRAM"], "products.csv", "substitutes.csv", *limit]
    command += [f"--withdraw={name}" for name in withdrawn]
    return run_within(MAX_RESIDENT_BYTES, command)


if not grants_only_what_it_has():
    with open(os.environ["SKIP_FILE"], "w") as file:
        file.write("this system may grant an allocation of any size")
    sys.exit()

with open("products.csv", "w") as file:
    file.write("name,demand,margin,protected,shelf,width\n")
    file.writelines(f"p{i},1,1,,s,{COUNT if i == 0 else 1}\n" for i in range(COUNT))

code, out, errors = run("p0,p1,0.5\n", 0)
assert code == 102 and out == "" and "ran out of memory" in errors, (code, errors)

code, out, errors = run("p0,p1,0.5\n", COUNT - 1)
assert code == 0 and "Drop 1: p0, losing 0.50" in out, (code, errors)

# Every product is too wide for the first of these, and only one for the second.
for space in [0, 1]:
    code, out, errors = run("p0,p1,0.5\n", space=space)
    assert code == 102 and out == "" and "ran out of memory" in errors, (code, errors)

# Dropping the narrow products would take a terabyte too, but the wide one is all that has to go.
code, out, errors = run("p0,p1,0.5\n", space=COUNT)
assert code == 0 and f"Drop 1: p0, {COUNT} wide on s, losing 0.50" in out, (code, errors)

code, out, errors = run("p0,p1,0.5\n", COUNT, withdrawn=["p1", "p0"])
assert code == 0 and "Drop 2: p0, withdrawn, losing 1.00" in out, (code, errors)

# Withdrawals count as drops, though the range already fits. A command line can't hold a
# terabyte's worth, so a very large machine might have room for these, which take 147 GB.
if os.sysconf("SC_PHYS_PAGES") * os.sysconf("SC_PAGE_SIZE") < 100e9:
    code, out, errors = run("p0,p1,0.5\n", COUNT, withdrawn=[f"p{i}" for i in range(40_000)])
    assert code == 102 and out == "" and "ran out of memory" in errors, (code, errors)

code, out, errors = run("p0,p1,0.5\np0,p1,0.25\n", 0)
assert code == 2 and out == "" and "line 3: the chance from p0 to p1" in errors, (code, errors)
