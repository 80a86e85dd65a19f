# Notes

## Open questions
- **What should `--depth` do without `--index`?** Every space group has infinitely many maximal subgroups, so a depth alone can't end the search. It then takes the steps of index 2, 3 and 4. Those include every maximal subgroup that isn't isomorphic to its parent. The output's first line says so.
- **Which closure is "the oldest"?** It's taken to be the one that has gone unused for longest, and not the one that was computed first.
- **Which cell grows?** The primitive one, so losing a centering counts as an enlargement. Bases are primitive too, and aren't turned into the conventional settings of the International Tables.

## Rules that must always hold
1. A step's index is the ratio of the point-group orders times the factor by which the cell grows. A step whose closure's size disagrees is never printed.
2. A step that keeps the lattice has a cell enlargement of one, and a step that keeps the point group has a point-group ratio of one.
3. The indexes along a chain multiply to the index of the chain's final subgroup.
4. A group has one key, however its generators are listed or ordered, and no other group has that key.
5. Under each group, I see every maximal subgroup within my limits, once, and nothing else.
6. The cache stays within my memory limit, and that limit never changes the tree.
