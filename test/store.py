"""Draws a large store for large.py, and follows its shoppers with no linear algebra."""
from collections import defaultdict

LINKS = 4
NEIGHBORS = [-3, -2, -1, 1, 2, 3]
LEAVE = "leave"


class Store:
    """The products, by name. Each one's substitutes are mostly its neighbors, so there are loops.
    With no shelves, every product is 1 wide."""

    def __init__(self, rng, count, shelf_count, withdrawals):
        names = self.names = [f"p{i}" for i in range(count)]
        self.demand = {name: rng.uniform(0, 10_000) for name in names}
        self.margin = {name: rng.uniform(-0.2, 3) for name in names}
        self.protected = set(rng.sample(names, count // 50))
        self.substitutes = {
            name: [(names[(i + step) % count], rng.uniform(0, 1 / LINKS))
                   for step in rng.sample([*NEIGHBORS, rng.randrange(4, count - 3)], LINKS)]
            for i, name in enumerate(names)
        }
        self.shelf_of = {name: i * shelf_count // count for i, name in enumerate(names)}
        self.width = {name: rng.randint(5, 40) if shelf_count else 1 for name in names}
        unprotected = [name for name in names if name not in self.protected]
        self.withdrawn = rng.sample(unprotected, withdrawals)

    def write_files(self):
        """Returns the planner's arguments for this store, apart from its limit."""
        with open("products.csv", "w") as file:
            print("name,demand,margin,protected,shelf,width", file=file)
            for name in self.names:
                flag = "yes" if name in self.protected else "no"
                print(name, self.demand[name], self.margin[name], flag, self.shelf_of[name],
                      self.width[name], sep=",", file=file)
        with open("substitutes.csv", "w") as file:
            print("from,to,chance", file=file)
            for name in self.names:
                for other, chance in self.substitutes[name]:
                    print(name, other, chance, sep=",", file=file)
        withdrawals = [f"--withdraw={name}" for name in self.withdrawn]
        return ["products.csv", "substitutes.csv", *withdrawals]

    def without(self, gone):
        return set(self.names) - set(gone)

    def follow(self, shoppers, stocked):
        """Passes shoppers from one product to the next until hardly any are left. Returns how many
        of them buy each stocked product, and how many leave."""
        ended = defaultdict(float)
        while shoppers:
            still_looking = defaultdict(float)
            for name, number in shoppers.items():
                if name in stocked:
                    ended[name] += number
                elif number > 1e-10:
                    substitutes = self.substitutes[name]
                    ended[LEAVE] += number * (1 - sum(chance for _, chance in substitutes))
                    for other, chance in substitutes:
                        still_looking[other] += number * chance
            shoppers = still_looking
        return ended

    def costs_of_dropping(self, names, stocked):
        """Returns the margin that would be lost by dropping each of these products alone."""
        buyers = self.follow(self.demand, stocked)
        others = set(stocked)
        costs = {}
        for name in names:
            others.remove(name)
            ended = self.follow({name: buyers[name]}, others)
            others.add(name)
            earned = sum(number * self.margin[to] for to, number in ended.items() if to != LEAVE)
            costs[name] = buyers[name] * self.margin[name] - earned
        return costs
