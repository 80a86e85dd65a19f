# Notes

## Open questions
None.

## Rules that must always hold
1. A step's index is the ratio of the point-group orders times the factor by which the cell grows. A step whose closure's size disagrees is never printed.
2. A step that keeps the lattice has a cell enlargement of one, and a step that keeps the point group has a point-group ratio of one.
3. The indexes along a chain multiply to the index of the chain's final subgroup.
4. A group has one key, however its generators are listed or ordered, and no other group has that key.
5. Under each group, I see every maximal subgroup within my limits, once, and nothing else.
6. The cache stays within my memory limit, and that limit never changes the tree.
7. Any line's cell and generators, given back as input, give that very subgroup with no warning: the same class, cell and generators, and the same maximal subgroups, in the same order and with the same bases.
8. Whether I'm warned depends only on the group and the given cell, and never on how the generators were listed.

## Other rules
- `--depth` alone takes the steps of index 4 or less. Those include every maximal subgroup that isn't isomorphic to its parent.
- The oldest closure is the one that has gone unused for longest.
- The cell that grows is the primitive one, so losing a centering counts as an enlargement. Bases are primitive too, and aren't turned into the conventional settings of the International Tables.
- A measured memory limit is enough. It needn't be proved.
- `--cell` names the three translations that are implied, in the input's axes. The axes and the origin don't change, and any basis of the same lattice, of either hand, gives the same tree.
- A cell that isn't three vectors, has a decimal, a zero denominator or a term with none of a, b and c, or has no volume, is a bad option, and is refused before the generators are read. One whose numbers outgrow 64 bits ends the run as any overflow does, with exit code 1.
- I'm warned unless the group's translations inside the given cell are none, or just those of A, B, C, I, F, R obverse or R reverse. They're taken as fractions of the three vectors as I wrote them, so another basis of the same lattice can change the warning. A warning never changes the tree or the exit code.
- Conjugate subgroups each get a line, and a subgroup that several chains reach is shown and descended under each of them.
- Under a group, the t steps come first, and each kind is in order of index. The tree doesn't depend on how the generators were listed.
- Generators may use capitals and spaces. Decimals are refused, since 0.333 isn't 1/3, and so is an input with no generators.
- Any of Unicode's line breaks ends a line and its comment, including a lone CR. A semicolon doesn't end a comment.
- The input's axes have to be ones in which every rotation is an integer matrix, as they are in all the standard settings.
- Lines are printed as they're found. An overflow or a rejected step ends the run, and leaves the tree unfinished.
- The units of `--memory` are powers of 1,024. The limit covers the kept closures, their keys and the gaps that dropped ones leave, and not the rest of the program. Two thirds of it are allowed for those gaps, so `--stats` reports at most a third as kept. With 0, nothing is kept.
