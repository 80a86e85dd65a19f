# Notes

## Open questions
- **What should `--depth` do without `--index`?** Every space group has infinitely many maximal subgroups, so a depth alone can't end the search. It then takes the steps of index 2, 3 and 4. Those include every maximal subgroup that isn't isomorphic to its parent. The output's first line says so.
- **Which closure is "the oldest"?** It's taken to be the one that has gone unused for longest, and not the one that was computed first.
- **Which cell grows?** The primitive one, so losing a centering counts as an enlargement. Bases are primitive too, and aren't turned into the conventional settings of the International Tables.
- **Should a line of the tree be usable as input?** It isn't, since the input can't name a cell. P4₁'s subgroup `-y,x,z+9/4` with the cell `a,b,3c` is a P4₃, but its generators alone read as P4₁ again, with no warning. The alternative is a `--cell` option.
- **Should generators that shrink the cell be refused?** They aren't, since that's how a centering is given. So a slip such as `-y,x,z+1/3` gives the tree of a P4 with the cell `a,b,1/3c`, and only the cell column shows it. The alternative is to warn of any cell that isn't a standard centering's.

## Rules that must always hold
1. A step's index is the ratio of the point-group orders times the factor by which the cell grows. A step whose closure's size disagrees is never printed.
2. A step that keeps the lattice has a cell enlargement of one, and a step that keeps the point group has a point-group ratio of one.
3. The indexes along a chain multiply to the index of the chain's final subgroup.
4. A group has one key, however its generators are listed or ordered, and no other group has that key.
5. Under each group, I see every maximal subgroup within my limits, once, and nothing else.
6. The cache stays within my memory limit, and that limit never changes the tree.

## Other rules
- Conjugate subgroups each get a line, and a subgroup that several chains reach is shown and descended under each of them.
- Under a group, the t steps come first, and each kind is in order of index. The tree doesn't depend on how the generators were listed.
- Generators may use capitals and spaces. Decimals are refused, since 0.333 isn't 1/3, and so is an input with no generators.
- Any of Unicode's line breaks ends a line and its comment, including a lone CR. A semicolon doesn't end a comment.
- The input's axes have to be ones in which every rotation is an integer matrix, as they are in all the standard settings.
- Lines are printed as they're found. An overflow or a rejected step ends the run, and leaves the tree unfinished.
- The units of `--memory` are powers of 1,024. The limit covers the kept closures, their keys and the gaps that dropped ones leave, and not the rest of the program. Two thirds of it are allowed for those gaps, so `--stats` reports at most a third as kept. With 0, nothing is kept.
