# owners

`owners` tells you who should review each file in a repository. It reads a CODEOWNERS file, whose
rules give owners to patterns of paths, and a list of paths. The last rule that matches a path wins.

It's made for large repositories, so it compiles the rules into a fast matcher. It also keeps a plain
scan, which tries every rule in order, as the reference. There are three commands:

- `who` prints the owners of each path.
- `compare` checks the compiled matcher against the scan, and times them both.
- `audit` finds the rules that have stopped working, and the paths that have no rule.

## Finding owners
Build the program in this folder, and run the examples from here too.

    stet build -o tmp/owners

`who` takes an ownership file and a list of paths. It prints each path, a tab and the path's owners.

    $ cat example/CODEOWNERS
    # The last rule that matches a path wins.
    *.js      @web
    /docs/    @writers @ann
    build/    @release
    /docs/old
    $ tmp/owners who example/CODEOWNERS example/paths
    docs/app.js	@writers @ann
    src/docs/app.js	@web
    src/build	
    src/build/out/app.js	@release
    docs/old/a.md	

The file `src/build` has no owners because no rule matches it, and `docs/old/a.md` has none because
the rule that wins it names none. With `--scan`, `who` gets the same answers from the reference.

Each command reads the paths from standard input if no list is named.

    git ls-files | tmp/owners who example/CODEOWNERS

The exit code is 0 if all is well, and 2 for bad input or a failed read or write. It's 1 if `compare`
finds a difference, or if `audit` has a finding.

## Rules and paths
Each line of the ownership file has a pattern and then its owners, if any. A word that starts with
`#` begins a comment.

| Pattern | Matches |
|-|-|
| `build` | a file of that name, or everything beneath a directory of that name, at any depth |
| `/build`, `src/build` | the same, but only from the root, since there's a slash at the start or in the middle |
| `build/` | everything beneath such a directory, and never a plain file of that name |
| `*.js`, `v?.md` | `*` is any part of one name, and `?` is one character |
| `docs/*` | the files directly in docs, and none deeper |
| `a/**/z`, `docs/**` | `**` is any number of directories, or at the end, everything beneath |
| `my\ file`, `\#1` | a backslash makes the next character ordinary |

Each line of the list is a file's path from the repository's root, as `git ls-files` prints it.

Both inputs have to be lines of text, ended by LF or CR LF. One with a NUL byte or any other CR is
refused, so save it as UTF-8 and not UTF-16, and list paths without git's `-z`. Either may start
with a byte-order mark, but a later line that starts with one, as when two such files are joined, is
refused. [NOTES.md](NOTES.md) has the finer points of both inputs.

## Comparing the two matchers
`compare` does all that `who` does, and does it again with the scan, which has a plain reader and
printer of its own. It lists every path on which they differ, and then times the two matchers.

    tmp/owners compare example/CODEOWNERS example/paths

Here's its report on a larger input, 20,000 paths of a generated monorepo. A "call" is one pass over
the whole list, on one core. Timing takes at least seven passes of the scan.

    5,000 rules, 20,000 paths, 0 differences

               a call    best  spread  rounds           rate  against scan
    scan       2.02 s  1.81 s   13.3%       6  9.91 kpaths/s
    compiled  1.01 ms  933 us   17.0%      20  19.9 Mpaths/s  1890.37x faster

                a call     best  spread  rounds           rate
    compiling  2.44 ms  2.35 ms    2.0%      20  2.05 Mrules/s

## Auditing
`audit` reports each rule that wins no path, and each path that no rule matches. Give it the
repository's whole list. In CI, run this line with your own ownership file in place of the example.

    git ls-files | tmp/owners audit example/CODEOWNERS

Here's a report on a file that has gone stale.

    $ tmp/owners audit --all example/stale/CODEOWNERS example/stale/paths
    live	1	/payments/	1	4	5:3
    shadowed	2	/payments/api/*.go	0	2	5:2
    unmatched	3	/legacy/	0	0	
    kept	4	/mobile/	0	0	
    live	5	*.go	4	4	
    uncovered	search/	2
    uncovered	tools/run.sh	1
    5 rules, 8 paths, 4 findings

The rules come first, in the file's order. Without `--all`, only the shadowed and unmatched ones are
printed. They can all be deleted at once, and no listed path's owners will change.

**Before you delete any, be sure that the list was whole.** One with no paths is refused, but one that
was cut short, as when `git ls-files` fails partway, can't be recognized. The rules for its missing
paths then look safe to delete.

| Kind | The rule |
|-|-|
| `live` | wins a listed path, even if it has no owners |
| `kept` | wins none, and its comment's first word is `#audit:keep`, as for a fallback or files to come |
| `shadowed` | wins none and isn't kept, but matches some |
| `unmatched` | matches none, and isn't kept |

A rule's line has six fields, with tabs between them: its kind, its line number, its pattern as it's
written, how many paths it wins, how many it matches, and its takers. Those are the other rules that
win paths which it matches, as `LINE:COUNT`. So line 2 above matches two paths, and loses both to
line 5. At most three takers are given, largest count first, and on a tie, lowest line first.

An `uncovered` line has a name, and how many listed paths it stands for. No rule matches them. A name
that ends in `/` is the highest directory, short of the root, beneath which every listed path is
uncovered. Any other is a single path. A repeated path counts each time, here as for the rules.

The findings that the last line counts are the shadowed, unmatched and uncovered lines. With `--scan`
the same report comes from trying every rule on every path.

## Skipping bad lines
One bad line in the ownership file stops the run. A line is bad if it has a bad pattern, such as
`!vendor/` or `./docs`. It's also bad if its first word starts with a stray byte-order mark, or is one
of a merge conflict's markers: `<<<<<<<`, `|||||||`, `=======` or `>>>>>>>`.

With `--skip-bad`, `who`, `compare` and `audit` carry on as if the line were blank, so its paths go to
the last remaining rule that matches, and the other lines keep their numbers. Each skipped line gets a
warning on standard error, before the list is read.

    $ cat example/bad/CODEOWNERS
    *         @all
    !vendor/  @none
    $ echo vendor/x.c | tmp/owners who --skip-bad example/bad/CODEOWNERS
    owners: "example/bad/CODEOWNERS", line 2: skipped: a pattern can't be negated with !
    vendor/x.c	@all

Warnings don't change the exit code, though one that can't be written is a failed write. A file with
a NUL or a lone CR is still refused, and so is a bad path list. Skipping a conflict's markers leaves
the rules of both its sides, so the second side wins.

## Limits
- Some slips are valid, so they get no refusal and no warning:
  - Brackets are ordinary characters. There are no character classes, so `*.[ch]` misses `a.c`, and
    there are none of GitLab's `[Section]` headings.
  - A no-break space doesn't end a pattern, so the owner after one is part of the pattern.
  - An unescaped space does end it, so `my file.txt @me` gives `my` the owners `file.txt` and `@me`.
  - A backslash in a listed path doesn't separate names, so `docs\a.md` misses `/docs/`.
- A list in a file that's still being written ends where it did when it was opened, so its last path
  may be cut short. A pipe is read until it's closed.
- Memory grows with the length of a rule's owner list, since each path's line has all of them. 2,000
  owners on one rule can take over a gigabyte.
- A few forms of rule are slow for `who`, and one is enough to notice. The worst have a name with a
  wildcard at both ends, and more to match than one plain text: `*a*b*`, `*a?b*`, `**/*word*/*.go` or
  `/*/**/*word*`. Each is tried on every name of every path that it could still win. With 5,000 other
  rules and 1,000,000 shuffled paths, `who` takes 0.07 s with none of them, 0.2 s with one, 0.8 s with
  ten and 7 s with 137. Others that need the general index (below), such as `a*b`, take 0.2 s for
  one too, but only 0.3 s for 137. The forms `*word*`, `*word*/` and `**/*word*/**` are all quick.
- Tens of thousands of rules such as `*word*` or `*word*/`, or fewer with long words, don't fit in
  their automaton (below), and can be nearly as slow as the scan.
- `audit` holds each uncovered path in memory, and the directory of each other path. Its time grows
  with the number of rules that match each path, since it counts them all.

## How it's fast
`slow/time.sh tmp/owners` times `who` and `audit` on a generated monorepo of 5,000 rules and
1,000,000 paths. To repeat each list, add the number of times to that command. Here are `who`'s times
on four cores of a noisy machine.

| List | To /dev/null | To a file | Memory |
|-|-|-|-|
| sorted | 0.04 s | 0.05 s | 10 MB |
| shuffled | 0.06 s | 0.07 s | 8 MB |
| sorted, 50 times over | 1.5 s | 2.7 s | 14 MB |
| shuffled, 50 times over | 2.6 s | 3.7 s | 10 MB |

**The list is cut into pieces, which all cores work on** (src/input.stet). No path may be answered
until every line has been checked. So a large file is read twice, once to check it and once to answer
it, and is never held in memory. A checksum of each piece shows whether it changed in between. A pipe
can't be read twice, so its list is held in memory, and takes about twice as long. The lines are split
and checked 64 bytes at a time, with the processor's vector instructions (src/piece.stet).

**No path is tried against every rule.** Compiling sorts the rules by the form of their patterns
(src/shape.stet), and puts each in a structure that finds rules of that form quickly
(src/compiling.stet). Two of those are automata, which look for many texts at once in a single pass
over a path's bytes.

| Patterns such as | Are found by |
|-|-|
| `/a/b/`, `/a/b/c.go`, `/a/b/*` | the tree of names, which a path follows down from the root, a name at a time (src/name_tree.stet) |
| `name/`, `*_name.ts`, `**/src/name*`, `*name*` | the path automaton, which reads the part of the path that the tree didn't (src/substrings.stet) |
| `*name*/`, `name*/`, `**/*name*/**` | the directory automaton, which reads all of the path but the file's name (src/directory_automaton.stet) |
| `/a/b/**/*.go` | the table of endings, which gives each directory in the tree its last rule for each ending, such as `.go` (src/endings.stet) |
| any other, such as `/a/*/b` or `a?c` | the general index, a second tree whose steps may have wildcards (src/index.stet, src/walk.stet) |

The matcher takes the last of the rules that these find (src/matcher.stet). It passes a batch of
paths through one stage at a time, and when paths in a row have the same directory, it looks that
directory up once.

The general index is much slower than the rest, so it's only searched for a path that one of its
rules could still win. An automaton has room for 65,536 states and the table for 63 endings, and any
rules that don't fit go to the general index too.

**`audit` has an index of its own** (src/sieve.stet), because it needs every rule that matches a path,
and not just the last. Each rule is filed under the names that its pattern starts with, or under a few
bytes that every path it matches must contain. A path is only tried against the rules that are filed
under its own names or bytes. On the monorepo, `audit --all` takes 0.8 s for the sorted list and 1.4 s
for the shuffled one, in 40 MB. With `--scan` it takes about a minute.

## What's proved, and what's only tested
The proofs cover the steps below, one by one, whenever a step finishes. That the commands join those
steps up rightly, and as a whole never crash or hang, is only tested.

"Matches" has the meaning that's written out in `Pattern.accepts` (src/pattern_laws.stet),
`Glob.accepts` (src/glob_laws.stet) and `Pattern.is_written` (src/pattern_syntax.stet). Neither
matcher runs those definitions.

**Proved of `who`'s answers** (src/lookup.stet)
- For any rules and paths, the compiled matcher gives each path one line, in order, with the owners of
  the last rule that matches it, or none if no rule does. Without `--scan`, `who` prints nothing but
  such lines.
- The scan gives those same lines, so the two matchers agree.
- In those lines, no path or owner has a raw tab or LF.
- No path makes the matcher crash while it cuts off the file's name, or uses the tree of names, the
  automata or the table of endings. The vectors that read the list and copy the answers stay inside
  their buffers too.

**Proved of the ownership file**
- A line's first word is its pattern, and its owners are the words after that, up to any comment.
- The file is refused if it has a NUL or a lone CR, or, without `--skip-bad`, a bad line. Nothing
  else in it gets it refused.
- No conflict marker, and no line that starts with a stray byte-order mark, is read as a rule.
- `--skip-bad` blanks just the bad lines. Every other line stays as it was and where it was. Each
  blanked line gets one warning, in order, before any rule is used, and no other line gets one.
- Both matchers give `*`, `?` and `**` the meaning in the definitions.
- A pattern with a slash at its start or in its middle is anchored: up to its first `**` segment, it
  has to match the path from the root. So `/name` matches just the paths whose first segment is `name`.
- A pattern that ends in `/` matches just the files beneath a directory that it names. So `name/`
  matches just the paths that have a directory called `name`.

**Proved of the path list,** which is read in pieces
- Pieces are cut between lines, and between them have each line once, provided that a file doesn't
  change while it's read.
- The fast reader finds the same paths in a piece as a plain line-by-line reader does.
- A piece is refused just when one of its lines is invalid. So no NUL or lone CR gets through, no
  line that starts with a stray byte-order mark, and no path with an empty, `.` or `..` segment.

**Proved of `compare`**
- The answers that it checks `who` against are the right ones for the rules and paths that it read.
- It finds just the paths whose winning rule or line differs, or that only one side has.
- It exits with 0 if there are none, and with 1 if there are any, unless an input is refused or a
  read or a write fails.

**Proved of `audit`,** for the results that it works out before it prints them (src/audit_laws.stet)
- It finds just the rules that match each path.
- Each rule's kind, wins, matches and takers are as defined above. So a rule is a finding just when it
  wins no path and isn't marked to keep.
- Without the shadowed and unmatched rules, each listed path is still won by the same rule, or still
  by none.
- Each path that no rule matches is under exactly one uncovered name, and no other path is under any.
  Each name is the highest that it can be and has the right count, and they're in order.
- All of that comes out the same with and without `--scan`, and in any order of the paths.
- No report is made on a list with no paths.

**Only tested**
- That each command gives its own files and options to the proved steps. For one, that it uses the
  blanked file just when `--skip-bad` is given. Such runs are tested against runs on the same file
  with its bad lines left blank.
- That every piece of the list is checked before any is answered, so that a refusal leaves all paths
  unanswered, and that each is then answered or counted once, in order. `compare` would show a piece
  that `who` lost, repeated or moved before printing it. It wouldn't show a misread rule, since both
  its sides read a rule with the same code, and it checks nothing of `audit`.
- The audit's report and exit code: which lines it prints, their text and the count of findings. So
  is reading `#audit:keep`. Whole reports are tested against a separate model, and the monorepo's
  against what `who` answers.
- The wording and line numbers of warnings and errors, and that warnings come before the list is read.
- That `compare` prints each difference that it finds, its timings, the other exit codes, and what
  happens to a list that changes while it's read.
- That nothing hangs, and that nothing else crashes, such as compiling the rules, passing paths from
  one stage to the next or walking the general index. The matcher is tried on generated rules, on names
  of awkward sizes and bytes, and on 5,000 rules and 1,000,000 paths.
- That rules such as `*word*/` stay out of the general index, and leave `who` no slower than `audit`.
- That the definitions are the right ones. Both matchers are tested against a separate model.
  Patterns are also tested against git, except those with a backslash, and those that end in `/*`,
  which are meant to differ. Only examples check git's escapes in quoted paths, and how the ownership
  file is split into lines, since the code and the proofs share those.
