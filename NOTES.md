# Notes

## Open questions
None.

## Rules that must always hold
1. A step's index is the ratio of the point-group orders times the factor by which the cell grows. A step whose closure's size disagrees is never printed.
2. A step that keeps the lattice has a cell enlargement of one, and a step that keeps the point group has a point-group ratio of one.
3. The indexes along a chain multiply to the index of the chain's final subgroup.
4. A group has one key, however its generators are listed or ordered, and no other group has that key.
5. With no target, under each group I see every maximal subgroup within my limits, once, and nothing else.
6. The cache stays within my memory limit, and that limit never changes the tree.
7. Any line's cell and generators, given back as input, give that very subgroup with no warning: the same class, type, cell and generators, and the same maximal subgroups, in the same order and with the same bases.
8. Whether I'm warned depends only on the group and the given cell, and never on how the generators were listed.
9. A group's type never depends on its generators, its origin or its choice of right-handed axes. A mirror image has the same type, except in the eleven enantiomorphic pairs, where it has the other.
10. A target shows every chain to a match within my limits, once, and no line that's off those chains, whatever the memory limit. That includes chains through a mirror image's type.
11. With `--distinct`, of all the lines that show one matching subgroup, the first ends in `# match` and the others in `# match again`, whatever the memory limit.
12. With `--to-cell` and no `--index`, `--depth N` shows just those chains of the unlimited search that have at most N steps.

## Other rules
- With neither `--index` nor `--to-cell`, `--depth` takes the steps of index 4 or less. Those include every maximal subgroup that isn't isomorphic to its parent.
- The oldest closure is the one that has gone unused for longest.
- The cell that grows is the primitive one, so losing a centering counts as an enlargement. Bases are primitive too, and aren't turned into the conventional settings of the International Tables.
- A measured memory limit is enough. It needn't be proved.
- `--cell` names the three translations that are implied, in the input's axes. The axes and the origin don't change, and any basis of the same lattice, of either hand, gives the same tree.
- A cell that isn't three vectors, has a decimal, a zero denominator or a term with none of a, b and c, or has no volume, is a bad option, and is refused before the generators are read. One whose numbers outgrow 64 bits ends the run as any overflow does, with exit code 1.
- I'm warned unless the group's translations inside the given cell are none, or just those of A, B, C, I, F, R obverse or R reverse. They're taken as fractions of the three vectors as I wrote them, so another basis of the same lattice can change the warning. A warning never changes the tree or the exit code.
- A type is the International Tables' number and short symbol for the standard setting, with an e in Aem2, Aea2, Cmce, Cmme and Ccce. The input's axes count as right-handed, whatever the hand of `--cell`.
- `--to` takes a type's number or that symbol, ignoring case and spaces. Any of the symbol's underscores may be left out. Anything else is a bad option, including Pbnm, the older Cmca, a full symbol, and an underscore that's in another place or in a number.
- `--to-cell` is written and refused as `--cell` is, after any centering letter and colon. Its vectors are in the input's axes, whatever `--cell` is. A bad `--to` or `--to-cell` is refused before the generators are read, except for a lattice that has a translation that the first group lacks.
- A match is a subgroup, other than the first group, that has the type and exactly the lattice that were asked for. A target only takes lines out of the tree, and the search goes on below a match.
- With neither `--depth` nor `--index`, `--to` alone is a bad option, and `--to-cell` searches every depth and every index. No time goes on subgroups whose cell can no longer lead to the target's.
- Whatever the limits, `Chains found: 0` comes within two seconds if no subgroup at any depth has the type, or if the group's rotations that keep the target's lattice can't make up the type's class.
- A step of index 5 or more leads to its parent's type or its mirror image's. Where that leaves too few steps to reach the target, raising `--index` adds no time.
- `--distinct` changes only the remarks on repeated matches, and adds `Subgroups found: M` after the count of chains. A repeat has the very same cell and generators as an earlier line, so conjugates aren't repeats, and a chain that my limits leave out doesn't make one. With neither `--to` nor `--to-cell`, it's a bad option.
- Whatever is remembered for `--distinct` counts toward `--memory`. It may at most double the time of three searches: Pm-3m to Pnma with the cell a+c,2b,-a+c or 2a,2b,2c, and Fm-3m to P2_1/c with the cell a,b,c.
- Conjugate subgroups each get a line, and a subgroup that several chains reach is shown and descended under each of them.
- Under a group, the t steps come first, and each kind is in order of index. The tree doesn't depend on how the generators were listed.
- Generators may use capitals and spaces. Decimals are refused, since 0.333 isn't 1/3, and so is an input with no generators.
- Any of Unicode's line breaks ends a line and its comment, including a lone CR. A semicolon doesn't end a comment.
- The input's axes have to be ones in which every rotation is an integer matrix, as they are in all the standard settings.
- Lines are printed as they're found. With `--to` or `--to-cell`, each reaches a file or a pipe as soon as a terminal would show it. An overflow or a rejected step ends the run, and leaves the tree unfinished, with no count of chains or of subgroups.
- The units of `--memory` are powers of 1,024. The limit covers the kept closures, their keys and the gaps that dropped ones leave, and not the rest of the program. Two thirds of it are allowed for those gaps, so `--stats` reports at most a third as kept. With 0, nothing is kept.
