# Reviews

## 2027-01-07, of ae0f997
**No bug found.**

### What was tried
- About 2,000 generated files and lists, against a new model that uses regular expressions. They had
  escapes, UTF-8, quoted paths, CR LF, byte-order marks and bad lines. `who` and `audit --all`, with
  and without `--scan`, had the right output, exit code and skipped lines. `compare` ran on a sample.
- 4,860 runs with a CR, a NUL, a bad segment or a line's end at the edge of a 128 KiB piece, from a
  file and from a pipe. Each had the right answers, or was refused at the right line with none.
- Links, named pipes, a terminal, standard input that's partly read, closed and full streams,
  readers and writers that stall for 70 s, and `who` piped or appended into its own input.
- A list that's cut short, edited, replaced, extended or removed while it's being answered.
- 300,000 rules on 1,000,000 paths, a name of 100 MB, a path 2,000,000 deep, and 20,000 bad lines.

### For the owner to decide
Each was seen. The spec and the notes allow them, but they could hurt a user.

1. **A byte-order mark after the first line silently disables that rule.** Save `* @all` and
   `/payments/ @pay` in two files, each with a mark, and join them with `cat`. `payments/x.go` goes to
   `@all`, with no warning. `audit` calls line 2 `unmatched`, and so safe to delete, and the mark
   can't be seen in its report. In joined lists, the second one's first path misses its anchored
   rules in the same way. Should such a line be refused, as a NUL is?
2. **Some mistakes are valid rules,** so they get no refusal and no warning. After `* @all`, the rule
   `*.[ch] @c` leaves `a.c` with `@all`. So does `/pay/ @pay` for `pay/x`, if its space is a no-break
   space. `my file.txt @me` gives `my/x` the owners `file.txt @me`. Likewise a Windows path such as
   `docs\a.md` is one name, and misses `/docs/`. README.md doesn't say that brackets are ordinary.
3. **An empty or cut list is taken as whole.** If `git ls-files` fails in README.md's CI line, `audit`
   reports every unmarked rule as `unmatched`, and README.md says that those can be deleted.
   `compare` says `0 differences`. A list that ends at `src/a.j` has that answered as a path.
4. **`audit --skip-bad` can pass while a rule is broken.** With `* @all` and `./pay/ @pay`, the list
   `pay/x` has 0 findings and exits with 0. The ticket asks for that, but CI won't notice the warning.
5. **`--skip-bad` still refuses a file with one NUL in a comment.** That's NOTES.md's open question.
6. **A final slash makes a rule such as `*word*` far slower.** On the monorepo's 1,000,000 shuffled
   paths, `who` takes 0.09 s for 5,000 rules `*word*`, and 164 s for the same rules as `*word*/`,
   which `audit` does in 1.7 s. Adding the slash to just the monorepo's own 137 such rules takes it
   from 0.06 s to 4.3 s. On 50,000 paths, 5,000 rules `*word*/`, `**/*word*/**` or `*a*b*` take 4 s,
   and the scan 10 to 12 s. README.md calls the general tree much slower, but its limits only warn of
   tens of thousands of rules.
7. **The other limits in README.md are real.** 2,000 owners on one rule took 1 GB, and an audit of
   2,000 rules that each match all 1,000,000 paths was stopped after 40 s.

## 2027-01-07, of cc0a6f3
**One bug found.** It's rare, and needs a rule of about 200 bytes or more.

### 1. `who` and `compare` panic on a valid path, when a long rule starts as it does
    p=services/payments-gateway/src/main/java/com/examplecorp/payments
    d=infrastructure/persistence/reconciliation/settlement/international/providers
    d=$d/clearinghouse/notifications/serialization/deserializers/generated
    printf '* @all\n/%s/%s/ @gen\n' $p $d > CODEOWNERS
    echo $p/api513/A.java > list
    tmp/main who CODEOWNERS list

**The right answer** is the path, a tab and `@all`, with exit code 0. Both inputs are valid, only line
1 matches, and `who --scan` prints just that. SPEC.md says that the two agree for every path.

**The program** prints no answer, says `stopped: Range at src/batch.stet:100`, and exits with 101. So
does `compare`. `audit` works.

Put the 50,000 lines of `seq -f 'docs/page%g.md' 50000` before that path, and:
- `cat list | tmp/main who CODEOWNERS` prints only some of the answers, and then panics.
- `compare CODEOWNERS list` prints `0 differences`, and then panics in place of its timings.
- `who CODEOWNERS list` works.

The exact names and sizes matter. It works with `api512`, with `Ab.java`, or with another such path
after this one. I worked out `api513` from the code, but it also happens by chance. With 50 such rules
(the names in `$d`, shuffled), and 60,000 random names in place of `api513`, 2 runs panicked.

### What else was tried
- The command line: help, misplaced and repeated options, `-`, `--`, folders, and odd file names.
- 80 files around the automaton's last state, 62 to 300 endings, and rules with every allowed byte.
  Also 700 generated files with deep paths and names of up to 255 bytes. `who` agreed with `--scan`
  from a file and from a pipe, and so did the audits that were run.
- Each byte inside a pattern and an owner, malformed quoting, and a real git list with odd names.
- Sockets and non-blocking pipes on all three streams, with 20,000 warnings. Low limits on open
  files, stack and file size. Each run had the right answers, or exited with 2.
- `compare` with no rules, on one core, and on 1,000,000 paths. Its times fit `who`'s on one core.
- `audit` of 1,000,000 paths with no rules, 300,000 rules for single files, and 20,000 unanchored
  names or directories. Each took under 5 s.

### For the owner to decide
The last review's seven points stand. These two are more cases of its points 2 and 3.

1. **A merge conflict's markers are valid rules.** With both sides left in the file, `who` gives
   `/docs/` the second side's owners, with no warning. `audit` does report the markers as `unmatched`.
2. **Rules on standard input leave the list empty.** `cat CODEOWNERS | owners audit /dev/stdin`, with
   the list forgotten, calls every rule `unmatched`. `who` prints nothing, and exits with 0.
