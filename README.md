# owners

Finds who owns each path in a repository, by a CODEOWNERS file in which the last matching rule wins.
It compiles the rules into a matcher that's indexed by path segment, and keeps a plain scan of every
rule as the reference.

    stet build -o tmp/owners

`who` prints each path, a tab and its owners. With `--scan` it uses the reference.

    $ tmp/owners who example/CODEOWNERS example/paths
    docs/app.js	@writers @ann
    src/docs/app.js	@web
    src/build
    src/build/out/app.js	@release
    docs/old/a.md

`compare` runs both, lists every path on which they differ, and times them. Either command reads the
paths from standard input if no list is named.

    git ls-files | tmp/owners compare example/CODEOWNERS

Here's its report for 20,000 paths of a generated monorepo. A "call" is one pass over the whole
list, on one core. Timing takes at least seven passes of the scan.

    5,000 rules, 20,000 paths, 0 differences

               a call    best  spread  rounds           rate  against scan
    scan       2.02 s  1.81 s   13.3%       6  9.91 kpaths/s
    compiled  1.01 ms  933 us   17.0%      20  19.9 Mpaths/s  1890.37x faster

                a call     best  spread  rounds           rate
    compiling  2.44 ms  2.35 ms    2.0%      20  2.05 Mrules/s

The exit code is 1 if the two differ, and 2 for bad input or a failed read or write.

## Rules
A line has a pattern and then its owners, if any. A word that starts with `#` begins a comment.

| Pattern | Matches |
|-|-|
| `build` | a file of that name, or everything beneath a directory of that name, at any depth |
| `/build`, `src/build` | the same, but only from the root |
| `build/` | everything beneath such a directory, and never a plain file of that name |
| `*.js`, `v?.md` | `*` is any part of one name, and `?` is one character |
| `docs/*` | the files directly in docs |
| `a/**/z`, `docs/**` | `**` is any number of directories, or at the end, everything beneath |
| `my\ file`, `\#1` | a backslash makes the next character ordinary |

## How it's fast
`slow/time.sh tmp/owners` times `who` on a generated monorepo of 5,000 rules and 1,000,000 paths,
and a number after that repeats the lists. These times are from four cores of a noisy machine.

| List | To /dev/null | To a file | Memory |
|-|-|-|-|
| sorted | 0.04 s | 0.05 s | 8 MB |
| shuffled | 0.06 s | 0.07 s | 7 MB |
| sorted, 50 times over | 1.5 s | 2.7 s | 12 MB |
| shuffled, 50 times over | 2.6 s | 3.7 s | 9 MB |

The list is answered in pieces, on all cores (src/input.stet). A file is read twice, first to check
it, so it's never held in memory. A list from a pipe is held, and takes about twice as long. Vectors
split and check the lines (src/piece.stet).

Each rule is filed by its shape (src/shape.stet, src/compiling.stet), and paths go through the
matcher's stages in batches (src/matcher.stet). Paths in a row that have the same directory share
its work.

| Patterns such as | Are found by |
|-|-|
| `/a/b/`, `/a/b/c.go`, `/a/b/*` | a tree with an edge for each segment (src/name_tree.stet) |
| `name/`, `*_name.ts`, `**/src/name*`, `*name*` | one automaton for them all, which goes on from where the tree ends (src/substrings.stet) |
| `/a/b/**/*.go` | a table of the tree's directories by the names' endings (src/endings.stet) |
| any other, such as `/a/*/b` or `a?c` | a general tree of segments and wildcards (src/index.stet, src/walk.stet) |

The general tree is much slower, and is only walked for a path that one of its rules could still
win. It also takes any rules beyond the automaton's 65,536 states or the table's 63 endings.

## What's proved, and what's only tested
These are proved of the **scan**, for every call that returns:
- The rule that it picks matches the path, and no later rule does. It picks none just when no rule
  matches, and then the path has no owners.
- A pattern that starts with `/`, but not `/**`, is anchored. Up to its first `**`, an anchored
  pattern's segments have to match the path's own first names, so it never matches a deeper copy.
- A pattern that ends in `/` is directory-only. That matches just when it spells out a directory that
  the file is in, so it matches everything beneath, and a file's own name never counts.

It's also proved that `compare` finds exactly the paths on which the two lists of answers differ.

**That the compiled matcher agrees with the scan is only tested:** against the scan and a separate
model, on every pair from a set of short patterns and on generated files, and against the scan on
2,000 rules and 50,000 paths, and on 20,000 of the monorepo's paths. What each kind of pattern
matches is also tested against git. `*` and `?` within a name, the rest of the parsing, the reading
of a list in pieces, the printing and the exit codes are only tested.
