# owners

Finds who owns each path in a repository, by a CODEOWNERS file in which the last matching rule wins.
It compiles the rules into a matcher that's indexed by path segment, and keeps a plain scan of every
rule as the reference.

    stet build -o tmp/owners

`who` prints each path, a tab and its owners. With `--scan` it uses the reference.

    $ tmp/owners who example/CODEOWNERS example/paths
    docs/app.js	@writers @ann
    src/docs/app.js	@web
    src/build
    src/build/out/app.js	@release
    docs/old/a.md

`compare` runs both, lists every path on which they differ, and times them. Either command reads the
paths from standard input if no list is named.

    git ls-files | tmp/owners compare example/CODEOWNERS

Here's its report for a real tree of 43,022 files, with 1,000 rules generated from their names. A
"call" is one pass over the whole list. Timing takes at least seven passes of the scan.

    1,000 rules, 43,022 paths, 0 differences

               a call     best  spread  rounds           rate  against scan
    scan       981 ms   973 ms    0.9%       6  43.8 kpaths/s
    compiled  4.39 ms  3.64 ms   14.5%      20  9.79 Mpaths/s  209.38x faster

               a call     best  spread  rounds           rate
    compiling  183 us  91.9 us   11.7%      20  5.45 Mrules/s

The exit code is 1 if the two differ, and 2 for bad input or a failed read or write.

## Rules
A line has a pattern and then its owners, if any. A word that starts with `#` begins a comment.

| Pattern | Matches |
|-|-|
| `build` | a file of that name, or everything beneath a directory of that name, at any depth |
| `/build`, `src/build` | the same, but only from the root |
| `build/` | everything beneath such a directory, and never a plain file of that name |
| `*.js`, `v?.md` | `*` is any part of one name, and `?` is one character |
| `docs/*` | the files directly in docs |
| `a/**/z`, `docs/**` | `**` is any number of directories, or at the end, everything beneath |
| `my\ file`, `\#1` | a backslash makes the next character ordinary |

## How it's fast
The patterns form a tree with an edge for each segment (src/index.stet). Plain names are found by
hash, and wildcards by their plain prefix or suffix (src/wildcards.stet). A branch is skipped if it
has no rule later than the best so far. Each path starts from the directory that it shares with the
one before (src/matcher.stet), so a list that's grouped by directory is about three times as fast as
a shuffled one. Segments with a wildcard at both ends, such as `*test*`, are still tried one by one.

## What's proved, and what's only tested
These are proved of the **scan**, for every call that returns:
- The rule that it picks matches the path, and no later rule does. It picks none just when no rule
  matches, and then the path has no owners.
- A pattern that starts with `/`, but not `/**`, is anchored. Up to its first `**`, an anchored
  pattern's segments have to match the path's own first names, so it never matches a deeper copy.
- A pattern that ends in `/` is directory-only. That matches just when it spells out a directory that
  the file is in, so it matches everything beneath, and a file's own name never counts.

It's also proved that `compare` finds exactly the paths on which the two lists of answers differ.

**That the compiled matcher agrees with the scan is only tested:** against the scan and a separate
model, on every pair from a set of short patterns and on generated files, and against the scan on
2,000 rules and 50,000 paths. What each kind of pattern matches is also tested against git. `*` and
`?` within a name, the rest of the parsing, the printing and the exit codes are only tested.
