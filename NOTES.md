# Notes

## Open questions
None.

## Rules that must always hold
1. A step's index is the ratio of the point-group orders times the factor by which the cell grows. That factor is one if the step keeps the lattice, and the ratio is one if it keeps the point group. A step whose closure's size disagrees is never printed.
2. The indexes along a chain multiply to the index of the chain's final subgroup.
3. A group has one key, and no other group has that key. How its generators are listed, ordered or chosen never changes the key, the type, the tree or whether I'm warned.
4. A group's type never depends on its origin or its choice of right-handed axes. A mirror image has the same type, except in the eleven enantiomorphic pairs, where it has the other.
5. With no target, under each group I see every maximal subgroup within my limits, once, and nothing else.
6. A target shows every chain to a match within my limits, once, and no line that's off those chains. That includes chains through a mirror image's type. With `--to-cell` and no `--index`, `--depth N` shows just those chains of the unlimited search that have at most N steps.
7. With `--distinct`, of all the lines that show one matching subgroup, the first ends in `# match` and the others in `# match again`. A chain that my limits leave out doesn't make a repeat.
8. Any line's cell and generators, given back as input, give that very subgroup with no warning: the same class, type, cell and generators, and the same maximal subgroups, in the same order and with the same bases.
9. The cache stays within my memory limit, and that limit never changes the tree or its marks.

## Other rules

### Input
- Generators may use capitals and spaces. Decimals are refused, since 0.333 isn't 1/3, and so is an input with no generators.
- Any of Unicode's line breaks ends a line and its comment, including a lone CR. A semicolon doesn't end a comment.
- The input's axes have to be ones in which every rotation is an integer matrix, as they are in all the standard settings.
- Any basis of the same lattice for `--cell`, of either hand, gives the same tree. It can change the warning, which depends on just the group and the three vectors as I wrote them, since a centering is taken as fractions of those.
- A cell that isn't three vectors, has a decimal, a zero denominator or a term with none of a, b and c, or has no volume, is a bad option.
- A bad option is refused before the generators are read, except for a `--to-cell` that has a translation that the first group lacks.
- The symbols have an e in Aem2, Aea2, Cmce, Cmme and Ccce. `--to` refuses an older symbol such as Cmca, a full symbol, and a number with an underscore in it.

### The tree
- The cell that grows is the primitive one, so losing a centering counts as an enlargement.
- Conjugate subgroups each get a line, and a subgroup that several chains reach is shown and descended under each of them.
- Under a group, the t steps come first, and each kind is in order of index.
- Lines are printed as they're found. An overflow or a rejected step ends the run, and leaves the tree unfinished, with no count of chains or of subgroups.

### Memory and time
- The units of `--memory` are powers of 1,024. The limit covers the kept closures, their keys, the gaps that dropped ones leave and whatever is remembered for `--distinct`, and not the rest of the program. Two thirds of it are allowed for those gaps, so `--stats` reports at most a third as kept. With 0, nothing is kept. It's enough to measure that the limit is met.
- The oldest closure, which is dropped first, is the one that has gone unused for longest.
- With `--to-cell`, no time goes on subgroups whose cell can no longer lead to the target's.
- The answer for a target that symmetry rules out comes within two seconds.
- `--distinct` may at most double the time of three searches: Pm-3m to Pnma with the cell a+c,2b,-a+c or 2a,2b,2c, and Fm-3m to P2_1/c with the cell a,b,c.
