"""The two things that large.py's range may have to fit. They have the same methods, and hold all
that differs between a plan for a capacity and one for shelves."""
from report import check_near

KEPT_PERCENT = 15

# The tightest shelves have this much more space than their narrowest choice needs. Widths run from
# 5 to 40, so that leaves them a few other choices, and makes their widest products too wide.
SPARE_SPACE = 9

# This near the end, many shelves already fit, and most drops would free more space than is needed.
DROPS_FROM_THE_END = 20


class Capacity:
    def __init__(self, store):
        self.store = store
        self.size = len(store.names) * KEPT_PERCENT // 100

    def write_files(self):
        """Returns the planner's arguments for this limit."""
        return ["-c", str(self.size)]

    def place(self, name):
        """Returns what a drop's heading says about where the product stood."""
        return None

    def too_wide(self):
        return []

    def needed_spaces(self, stocked):
        """Returns the needed space that each permitted drop would free."""
        return dict.fromkeys(stocked - self.store.protected, 1)

    def telling_steps(self, drop_count):
        """Returns the steps at which this limit makes the choice of a drop unusual."""
        return []

    def check_fit(self, report, sales):
        assert len(report.kept) == self.size and not report.shelves


class Shelves:
    def __init__(self, store, rng, count):
        """Some shelves already fit, and on many the least number rules out the cheapest drops."""
        self.store = store
        self.count = count
        available = store.without(store.withdrawn)
        self.available = [self.on_shelf(shelf, available) for shelf in range(count)]
        self.space, self.least = [], []
        for products in self.available:
            least = rng.randrange(len(products) // 2)
            share = rng.choice([0.1, 0.2, 0.2, 0.3, 0.5, 1])
            narrowest = self.used(self.narrowest_choice(products, least))
            self.least.append(least)
            self.space.append(max(int(self.used(products) * share), narrowest + SPARE_SPACE))

    def write_files(self):
        with open("shelves.csv", "w") as file:
            print("shelf,space,least", file=file)
            for shelf in range(self.count):
                print(shelf, self.space[shelf], self.least[shelf], sep=",", file=file)
        return ["--shelves", "shelves.csv"]

    def place(self, name):
        return f"{self.store.width[name]} wide on {self.store.shelf_of[name]}"

    def too_wide(self):
        return [name for name in self.store.names
                if name not in self.store.withdrawn and self.is_too_wide(name)]

    def needed_spaces(self, stocked):
        spaces = {}
        for shelf in range(self.count):
            products = set(self.on_shelf(shelf, stocked))
            excess = self.used(products) - self.space[shelf]
            for name in products - self.store.protected if excess > 0 else []:
                choice = self.narrowest_choice(products - {name}, self.least[shelf])
                if len(choice) >= self.least[shelf] and self.used(choice) <= self.space[shelf]:
                    spaces[name] = min(self.store.width[name], excess)
        return spaces

    def telling_steps(self, drop_count):
        return [drop_count - DROPS_FROM_THE_END]

    def check_fit(self, report, sales):
        assert len(report.shelves) == self.count
        for shelf, row in enumerate(report.shelves):
            products = self.on_shelf(shelf, report.kept)
            space, used = self.space[shelf], self.used(products)
            figures = [int(row[heading]) for heading in ["Shelf", "Space", "Used", "Products"]]
            assert figures == [shelf, space, used, len(products)]
            earned = sum(sales[name] * self.store.margin[name] for name in products)
            check_near(row["Earns"], earned, f"shelf {shelf}")
            assert used <= space and len(products) >= self.least[shelf]
            if gone := self.on_shelf(shelf, report.dropped[len(self.store.withdrawn):]):
                assert used + self.store.width[gone[-1]] > space, f"shelf {shelf} already fitted"

    def on_shelf(self, shelf, products):
        return [name for name in products if self.store.shelf_of[name] == shelf]

    def used(self, products):
        return sum(self.store.width[name] for name in products)

    def narrowest_choice(self, products, count):
        protected, width = self.store.protected, self.store.width
        ordered = sorted(products, key=lambda name: (name not in protected, width[name]))
        return ordered[:max(count, len(protected.intersection(products)))]

    def is_too_wide(self, name):
        shelf = self.store.shelf_of[name]
        others = [other for other in self.available[shelf] if other != name]
        beside = self.narrowest_choice(others, self.least[shelf] - 1)
        return self.store.width[name] + self.used(beside) > self.space[shelf]
