"""Reads the planner's report for large.py, whose products' names are single words."""
import re
from collections import namedtuple

PRINTED_ERROR = 0.0051  # The report has two decimal places.
OTHERS = "other"

# `place` is a product's width and shelf, and `cause` is why it had to go. Either may be None.
# `endings` has a number of shoppers for each product that's named, for OTHERS and for leaving.
Drop = namedtuple("Drop", "name place cause cost endings")

HEADING = re.compile(r"Drop \d+: (\w+), (?:(\d+ wide on \d+), )?(?:(withdrawn|too wide), )?"
                     r"(losing|gaining) ([\d.]+)")
ENDING = re.compile(r" +([\d.]+) +[\d.]+%  (?:buy |go to \S+ )?(\w+)")


class Report:
    def __init__(self, text):
        _, summary, *sections = text.split("\n\n")
        self.totals = dict(line.rsplit(None, 1) for line in summary.splitlines())
        self.shelves = read_table(sections.pop(0)) if sections[0].startswith("Shelf ") else []
        final_range = read_table(sections.pop(0))
        self.purchases = {row["Final range"]: row["Purchases"] for row in final_range}
        self.drops = [read_drop(section) for section in sections]
        self.kept = set(self.purchases)
        self.dropped = [drop.name for drop in self.drops]


def read_table(section):
    header, *lines = section.splitlines()
    return [dict(zip(re.split("  +", header), line.split())) for line in lines]


def read_drop(section):
    heading, *lines = section.splitlines()
    name, place, cause, verb, change = HEADING.match(heading).groups()
    cost = float(change) if verb == "losing" else -float(change)
    endings = [(float(found[1]), found[2]) for found in map(ENDING.match, lines)]
    return Drop(name, place, cause, cost, endings)


def check_near(printed, expected, what):
    assert abs(float(printed) - expected) <= PRINTED_ERROR, f"{what}: {printed}, not {expected}"
