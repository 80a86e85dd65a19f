# Reviews

## 2027-01-07, of commit 69a37b1
I found one bug, which costs time. I saw no wrong answer and no panic.

### Bug: minutes of searching for a target that symmetry rules out
    $ echo 'x-y,x,z+1/3; -y,-x,-z+2/3' | tmp/main --to P2_1/c --depth 6

This asks whether high quartz, P6_222, has P2_1/c as a subgroup. The right answer is `Chains found: 0`, at once, since class 622 has no inversion and so no subgroup of it has one. The program gave that answer after 223 seconds, and showed no progress. Other targets that can't be reached are answered at once, such as `--to P3 --depth 5` from P222.

These have no chains either:

| Generators | Options | Why there are none | What it did |
|-|-|-|-|
| `-x,-y,z; x,-y,-z` (P222) | `--to P2_1/c --depth 5` | 222 has no inversion | answered after 130 s |
| `x-y,x,z+1/2; -y,-x,-z+1/2; -x,-y,-z` (P6_3/mmc) | `--to P4_1 --index 256` | 6/mmm has no fourfold axis | no answer in 330 s |
| `-y,x,z; z,x,y; -x,-y,-z` (Pm-3m) | `--to P4 --to-cell 2a,4b,8c` | no fourfold axis keeps that lattice | no answer in 400 s |

The times are from `stet build`'s program, with up to four runs at once on four cores.

### For the owner to decide
- With `--depth` alone, a phase that needs a step of index 5 or more gets `Chains found: 0`, even when `--to-cell` names its cell. `-y,x,z+1/4` with `--to P41 --to-cell a,b,5c --depth 3` finds none, though that subgroup is one step down. It's as documented, and the heading says "by steps of index 4 or less", but it can be read as "not a subgroup".
- A slip that gives a standard centering gets no warning, as README.md says. `-x,y,-z; -x,y+1/2,-z+1/2` silently becomes an A-centered C2.
- `--distinct` is slower where `--depth` cuts chains off, as README.md says. Pm-3m by `--to-cell 2a,2b,2c` took 26 s against 6 s at depth 5, and 76 s against 33 s at depth 6.
- Lines appear as they're found on a terminal, but in blocks of about 27 in a pipe. Ctrl-C loses the lines that are waiting: a search that was sent to a file and stopped after 3 s left it empty, without even the heading.
- A very oblique `--cell` can overflow with numbers in the thousands, where README.md says millions. `-x,-y,-z` with `--cell=-2728a+7050b+7585c,1804a-934b-4343c,-6521a-1424b-2975c` exits with 1 and says why. None of 1,800 random cells with numbers up to 1,000 did.

### What I tried
- All 230 types, three or more times each, in random axes, origins, hands and cell sizes. Their maximal subgroups up to index 9 (5 for P1 and P-1) agreed with a brute-force search of my own, and so did the indexes and bases. The types were the same as in the standard setting, or the mirror image's.
- About 4,900 searches on those groups by `--to`, `--to-cell` or both, with `--distinct`, mixed limits, and memory limits of 0, 10K and 64M. Each agreed with the whole tree, cut down and marked afterward. About 1,600 lines, given back as input, gave the same subgroup with no warning.
- 12,000 runs with damaged text, infinite point groups and numbers up to 2^63. Each ended with exit code 0, 1 or 2, and none printed a count after an error.
- A byte-order mark, UTF-16, numbered and quoted lines, odd options, 90,000 generators, a linked file, a full disk, and the program's own output as input.
- Peak memory on four trees, two of them with `--distinct`, under limits from 64K to 64M. The cache stayed within each, as far as the noise of about 100K lets me tell.
- Real transitions of perovskite, zirconia and magnetite. Magnetite's 2,576 chains to Cc take a second.

## 2027-01-07, second review, of commit b47c0c3
I found one more bug, which also costs time. I saw no wrong answer and no panic. The code hasn't changed, so the bug above is still open.

### Bug: minutes of searching for a few short chains, when `--index` is generous
    $ echo '-y,x,z; z,x,y; -x,-y,-z' | tmp/main --to Pnma --depth 4 --index 1000

This asks for perovskite's chains to Pnma of up to four steps. A large `--index` is the only way to lift `--depth`'s limit on a step's index. The right answer is the 120 chains that `--depth 4` alone gives in 1.2 seconds, and it should take seconds too: a step of index 5 or more leads to an isomorphic group, and Pnma takes four steps without one. The program gave those same chains after 122 seconds, and after 401 with `--index 2000`.

Unlike the targets in the bug above, these can all be reached:

| Generators | Options | The right answer | What it did |
|-|-|-|-|
| `-x,-y,-z` (P-1) | `--to P1 --depth 1 --index 500` | 1 chain, the only t step | answered after 190 s, and gave no answer in 420 s with `--index 1000` |
| `-x,y+1/2,-z+1/2; -x,-y,-z` (P2_1/c) | `--to P1 --depth 2 --index 1000` | 3 chains, each of two t steps | answered after 261 s |

Without `--index`, each gives the same chains in 0.1 s. In the first, even a terminal shows the match only when the search ends, though it's the tree's first step and NOTES.md says that lines are printed as they're found.

The times are with up to four runs at once on four cores. They're from `stet build`'s program, except for the run that gave no answer and the one on a terminal, which were `stet release`'s.

### For the owner to decide
- Since `--to` ignores underscores, a screw axis in a shortened or mistyped symbol can vanish. `P3_12`, for quartz's P3_121, is taken as P312 (149), and `P6_22` as P622 (177). It's as documented, and only the heading shows it.
- `--distinct` can also be slower with no `--depth`, which README.md doesn't mention. Pm-3m by `--to Pm-3m --to-cell 25a,25b,25c` took 7.5 s against 2.7 s. The ticket's three searches stayed within twice the time, even with `--memory 0`.

### What I tried
- All 230 types, from their Hall symbols and not from the program's table. Each got the right number, symbol and class with no warning, and `--to` took each symbol and number.
- 905 random lattices of index 5 to 64, in groups of the 230 types, by `--to-cell --distinct`. The matches were just the subgroups that a brute-force search of my own found, and each mark and count of subgroups was right. Four more ran past my limit of 20 s.
- About 40 superstructures, most of them real, such as NaNbO3's, PbZrO3's, maghemite's and 1T-TaS2's, timed with and without `--distinct`. Those that took over ten seconds had over 10,000 chains.
- Closed standard streams, a folder, a named pipe, output appended to the input file, names and options that aren't UTF-8, repeated options, odd sizes and fractions, and a 256K stack.

## 2027-01-07, since those reviews
Both bugs are fixed. So are three of the points for the owner: `--depth` with `--to-cell`, the lines that waited in a pipe, and the misplaced underscores.
