# Shelf range planner

Decides which products a small store should keep, by following shoppers from missing products to
their substitutes. SPEC.md has the brief, and NOTES.md the rules.
