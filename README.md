# owners

Finds who owns each path in a repository, by a CODEOWNERS file in which the last matching rule wins.
It compiles the rules into a matcher that's indexed by path segment, and keeps a plain scan of every
rule as the reference.

    stet build -o tmp/owners

`who` prints each path, a tab and its owners. With `--scan` it uses the reference.

    $ tmp/owners who example/CODEOWNERS example/paths
    docs/app.js	@writers @ann
    src/docs/app.js	@web
    src/build
    src/build/out/app.js	@release
    docs/old/a.md

`compare` runs all that `who` does, beside the scan with a plain reader and printer of its own. It
lists every path on which they differ, and times the two matchers. Each command reads the paths
from standard input if no list is named.

    git ls-files | tmp/owners compare example/CODEOWNERS

Here's its report for 20,000 paths of a generated monorepo. A "call" is one pass over the whole
list, on one core. Timing takes at least seven passes of the scan.

    5,000 rules, 20,000 paths, 0 differences

               a call    best  spread  rounds           rate  against scan
    scan       2.02 s  1.81 s   13.3%       6  9.91 kpaths/s
    compiled  1.01 ms  933 us   17.0%      20  19.9 Mpaths/s  1890.37x faster

                a call     best  spread  rounds           rate
    compiling  2.44 ms  2.35 ms    2.0%      20  2.05 Mrules/s

The exit code is 1 if the two differ, and 2 for bad input or a failed read or write.

Both inputs have to be lines of text, ended by LF or CR LF. One with a NUL byte or any other CR is
refused, so save it as UTF-8 and not UTF-16, and list paths without git's `-z`.

## Skipping bad lines
One bad pattern in the ownership file stops the run. With `--skip-bad`, `who`, `compare` and `audit`
carry on as if its line were blank, so its paths go to the last remaining rule that matches, and the
other lines keep their numbers. Each skipped line gets a warning on standard error, before the list
is read.

    $ printf '* @all\n!vendor/ @none\n' > CODEOWNERS
    $ echo vendor/x.c | tmp/owners who --skip-bad CODEOWNERS
    owners: "CODEOWNERS", line 2: skipped: a pattern can't be negated with !
    vendor/x.c	@all

Warnings don't change the exit code, though one that can't be written is a failed write. A file with
a NUL or a lone CR is still refused, and so is a bad path list.

## Auditing
`audit` finds the rules that have stopped working, and the paths that have no rule. Run it in CI on
the repository's whole list, as in `git ls-files | owners audit CODEOWNERS`. The exit code is 0 with
no findings, 1 with any, and 2 for bad input or a failed read or write.

    $ tmp/owners audit --all example/stale/CODEOWNERS example/stale/paths
    live	1	/payments/	1	4	5:3
    shadowed	2	/payments/api/*.go	0	2	5:2
    unmatched	3	/legacy/	0	0	
    kept	4	/mobile/	0	0	
    live	5	*.go	4	4	
    uncovered	search/	2
    uncovered	tools/run.sh	1
    5 rules, 8 paths, 4 findings

The rules come first, in the file's order. Without `--all`, only the shadowed and unmatched ones are
printed. They can all be deleted at once, and no listed path's owners will change.

| Kind | The rule |
|-|-|
| `live` | wins a listed path, even if it has no owners |
| `kept` | wins none, and its comment's first word is `#audit:keep`, as for a fallback or files to come |
| `shadowed` | wins none and isn't kept, but matches some |
| `unmatched` | matches none, and isn't kept |

A rule's line has six fields, with tabs between them: its kind, its line number, its pattern as it's
written, how many paths it wins, how many it matches, and its takers. Those are the other rules that
win paths which it matches, as `LINE:COUNT`. So line 2 above matches two paths, and loses both to
line 5. At most three takers are given, largest count first, and on a tie, lowest line first.

An `uncovered` line has a name, and how many listed paths it stands for. No rule matches them. A name
that ends in `/` is the highest directory, short of the root, beneath which every listed path is
uncovered. Any other is a single path. A repeated path counts each time, here as for the rules.

The findings that the last line counts are the shadowed, unmatched and uncovered lines. With `--scan`
the same report comes from trying every rule on every path.

## Rules
A line has a pattern and then its owners, if any. A word that starts with `#` begins a comment.

| Pattern | Matches |
|-|-|
| `build` | a file of that name, or everything beneath a directory of that name, at any depth |
| `/build`, `src/build` | the same, but only from the root |
| `build/` | everything beneath such a directory, and never a plain file of that name |
| `*.js`, `v?.md` | `*` is any part of one name, and `?` is one character |
| `docs/*` | the files directly in docs |
| `a/**/z`, `docs/**` | `**` is any number of directories, or at the end, everything beneath |
| `my\ file`, `\#1` | a backslash makes the next character ordinary |

## Limits
- A list in a file that's still being written ends where it did when it was opened, so its last path
  may be cut short. A pipe is read until it's closed.
- Memory grows with the length of a rule's owner list, since each path's line has all of them. 2,000
  owners on one rule can take over a gigabyte.
- Tens of thousands of rules such as `*word*` don't fit in the automaton (below), and can be nearly
  as slow as the scan.
- `audit` holds each uncovered path in memory, and the directory of each other path. Its time grows
  with the number of rules that match each path, since it counts them all.

## How it's fast
`slow/time.sh tmp/owners` times `who` and `audit` on a generated monorepo of 5,000 rules and
1,000,000 paths, and a number after that repeats the lists. These times are `who`'s, from four cores
of a noisy machine.

| List | To /dev/null | To a file | Memory |
|-|-|-|-|
| sorted | 0.04 s | 0.05 s | 10 MB |
| shuffled | 0.06 s | 0.07 s | 8 MB |
| sorted, 50 times over | 1.5 s | 2.7 s | 14 MB |
| shuffled, 50 times over | 2.6 s | 3.7 s | 10 MB |

The list is answered in pieces, on all cores (src/input.stet). A file is read twice, first to check
it, so it's never held in memory, and a checksum of each piece shows whether it changed in between.
A list from a pipe is held, and takes about twice as long. Vectors split and check the lines
(src/piece.stet).

Each rule is filed by its shape (src/shape.stet, src/compiling.stet), and paths go through the
matcher's stages in batches (src/matcher.stet). Paths in a row that have the same directory share
its work.

| Patterns such as | Are found by |
|-|-|
| `/a/b/`, `/a/b/c.go`, `/a/b/*` | a tree with an edge for each segment (src/name_tree.stet) |
| `name/`, `*_name.ts`, `**/src/name*`, `*name*` | one automaton for them all, which goes on from where the tree ends (src/substrings.stet) |
| `/a/b/**/*.go` | a table of the tree's directories by the names' endings (src/endings.stet) |
| any other, such as `/a/*/b` or `a?c` | a general tree of segments and wildcards (src/index.stet, src/walk.stet) |

The general tree is much slower, and is only walked for a path that one of its rules could still
win. It also takes any rules beyond the automaton's 65,536 states or the table's 63 endings.

`audit --all` takes 0.8 s on the sorted list and 1.4 s on the shuffled one, in 40 MB, and about a
minute with `--scan`. It needs every rule that matches a path, and not just the last, so it has an
index of its own (src/sieve.stet). Each rule is filed under its first names, or under a few bytes
that one of a path's names has to contain, and a path only tries the rules that its names lead to.

## What's proved, and what's only tested
The proofs are about every call that returns. To see what they mean by a match, read
`Pattern.accepts` (src/pattern_laws.stet), `Glob.accepts` (src/glob_laws.stet) and
`Pattern.is_written` (src/pattern_syntax.stet). Neither matcher runs those.

**Proved of the answers**
- For any rules and any batch of paths, plain `who` makes a line for each path, in order, with the
  owners of the last rule that matches it, or none if no rule does (src/lookup.stet). That covers
  every stage of the compiled matcher, whatever its hashes are, and the quick printer. It prints
  nothing but such lines.
- The scan and the plain printer make those same lines, so the two matchers agree.
- A path or an owner is never printed with a raw tab or LF in it.

**Proved of the rules**
- A line's first word is its pattern, and its owners are the words after that, up to any comment.
  Without `--skip-bad`, the file is refused just when one of its patterns is invalid, or one of its
  lines has a NUL or a lone CR. A file that's accepted has neither among its raw bytes, with or
  without the option (src/raw_text.stet).
- `--skip-bad` makes a valid file in which each line with a bad pattern is blank, and every other is
  as it was and where it was. Only a NUL or a lone CR keeps it from making one. Before that file is
  used, a warning is written for each blanked line, once and in order, and for no other.
- A pattern's steps are its own segments, and `*`, `?` and `**` match as the definitions say.
- A pattern with a slash at its start or in its middle is anchored. Up to its first `**` segment, its
  segments have to match the path's own first names. For a plain name, `/name` matches just the paths
  whose first name that is.
- A pattern that ends in `/` matches just when it spells out a directory that the file is in. For a
  plain name, `name/` matches just the paths that have a directory of that name.

**Proved of the path list**
- The vectors find just the paths that a plain reader finds in a piece of the list, line by line.
  They refuse the piece just when one of its lines is invalid. No path that's let through has an
  empty, `.` or `..` segment, and no piece that passes its check has a NUL or a lone CR.
- A file or a pipe is cut into pieces between its lines, and the pieces have each line once. That
  supposes that the file doesn't change while it's read.

**Proved of `compare`:** it finds just the positions at which the two sides' winning rules or lines
differ, or which only one side has, and its verdict is 0 just when there are none. One side is the
right answers and the other is what was gathered from `who`'s code. Unless a write fails, the verdict
is the exit code.

**Proved of `audit`,** of the kinds, numbers and names that it works out before it prints them
(src/audit_laws.stet)
- The index and the scan both find just the rules that match a path, whatever the hashes are.
- For the paths that were tallied, each rule's kind, wins, matches and takers are as defined above,
  given whether it has the mark. So it's a finding just when it wins no path and has no mark.
- Without the shadowed and unmatched rules, each of those paths is still won by the same rule, or
  still by none.
- Each path that no rule matches is under exactly one uncovered name, and no other path is under any.
  Each name is the highest that it can be and has the right count, and they're in order.
- All of that comes out the same with and without `--scan`, and in any order of the paths.

**Only tested**
- That every piece is taken up, passed between the cores and printed once, in order, and that the
  commands hand their files to the proved functions. `compare` checks that on each list that it's
  given, up to the last write.
- That an audit tallies every piece once, the reading of `#audit:keep` and of a pattern as it's
  written, and the report's text, with its choice of lines and its count of findings. Whole reports
  are tested against a separate model, and the monorepo's against what `who` answers.
- That each command reads its rules from the blanked file just when `--skip-bad` is given, the text of
  the warnings, and that they come before the list is read. Whole runs are tested against runs on the
  same file with its bad lines left blank.
- That every piece is checked before any is answered, so that a refusal leaves all paths unanswered.
- That nothing panics or hangs. A vector that read past its buffer would stop the run, and not give a
  wrong answer. The matcher is tried on generated rules, on names of awkward sizes and bytes, and on
  5,000 rules and 1,000,000 paths.
- That the definitions are the right ones. Both matchers are tested against a separate model, and
  each kind of pattern against git. The table of git's escapes, and the splitting of the ownership
  file into lines, are shared by the code and its claims, so only examples check them.
- The messages and their line numbers, what happens to a file that changes between its two reads, the
  text of `compare`'s report, the timing and the other exit codes.
