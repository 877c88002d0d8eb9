# Notes

## Rules that must always hold
1. The compiled matcher and the sequential scan give every path the same owners, without a crash,
   whatever the length or order of the rules and paths. If they ever differ, `compare` lists every
   path where they do, and fails.
2. The last rule that matches a path wins, however specific the earlier ones are. A path that no rule
   matches has no owners.
3. A pattern that's anchored at the root never matches a deeper copy of its name.
4. A directory-only pattern never matches a plain file of that name, and matches everything beneath
   the directory.
5. If either input has a NUL byte, or a CR with no LF just after it, no path is answered and the run
   fails, even with `--skip-bad`. That goes for a raw byte anywhere, even in a comment, in quotes or
   after a backslash, but not for the escapes `\000` and `\r` in a quoted path.
6. No conflict marker, and no line that starts with a stray byte-order mark, is ever taken as a rule.
7. `--skip-bad` never skips a valid rule, or any line without its warning. The answers and the exit
   code are those for the same file with the skipped lines left blank.
8. `audit` never reports on a list with no paths, even if there are no rules either. The other
   commands accept such a list.
9. An audit reports every rule that wins no listed path, unless it's kept. Deleting all the shadowed
   and unmatched rules at once changes no listed path's owners.
10. Each path that no rule matches is counted in exactly one `uncovered` line, and no other path is in
    any.
11. An audit's report is the same with and without `--scan`, whatever the list's order.

## Other rules

### The ownership file
- A pattern is bad if it starts with `!`, has an empty, `.` or `..` segment, or has a backslash that
  escapes nothing. Only a whole first word is a conflict marker, so `\=======` and `========` are
  patterns.
- The pattern `/` is the root directory, so it matches every path.
- Three or more stars are a `*`, so `a/***/b` matches `a/x/b`, and not `a/b` or `a/x/y/b`.
- Names are compared byte for byte, so case matters, and they needn't be UTF-8. `?` takes a byte and
  any bytes from 0x80 to 0xbf after it, so `?.txt` matches the Latin-1 name `a©.txt`.
- An owner is any word. Owners are printed as the winning rule lists them, repeats included.
- On a large repository, rules such as `*word*/` or `**/*word*/**` leave `who` no slower than `audit`,
  even if there are 5,000 of them.

### The path list
- The disk is never consulted, so a submodule counts as a file.
- A leading `./` is dropped. A path that starts or ends with a slash, or has another empty, `.` or
  `..` segment, is refused.
- Paths are answered in the list's order, repeats included. Empty lines are skipped.
- A path that starts with `"` is read as git quotes it. A path, an owner or a pattern is printed that
  way if it has an ASCII control character or starts with `"`.
- If a large file shrinks or any of its bytes change between its two reads, the run fails. `who` may
  have printed some answers by then, for the start of the list as it was first read. `audit` prints
  nothing.

### Refusals and exit codes
- A refusal answers no path. The ownership file's errors and warnings come before anything about the
  list. The first invalid line is reported, by its file and its number, counted by LFs. Of several
  faults in that line, a NUL is named first, then a CR, then any other.
- With `--skip-bad`, an ownership file that breaks rule 5 is refused at its first line with a NUL or
  a lone CR, and gets no warnings.
- A byte-order mark is stray if it starts a line of the list, or a line's first word in the ownership
  file, even if `#` or nothing follows it. Anywhere else it's ordinary, as after `\` or `/` in a
  pattern, or after `./`, a quote or a space in a list.
- A message says `NUL`, `CR`, `byte-order mark`, `conflict` or `no paths`, if that's the cause. For a
  NUL it names the likely reasons: UTF-16, and for a list, `-z`.
- If the reader of the output or of the warnings stops early, as `head` does, every command ends
  quietly with 141, and not 2. No path is answered after a warning that couldn't be written.

### `compare`
- It counts a difference whenever the winning rules differ, even if their owners are the same. It
  also counts one if the rules are the same but `who` would print another line, and then shows both
  lines, in quotes.
- Paths are compared by position, so after one that's lost or added, the rest differ too.
- With no paths, it times nothing.

### `audit`
- `#audit:keep` has to be on the rule's own line, and be the whole word. `# audit:keep` and
  `#audit:keep,` don't count, and `@x#audit:keep` is an owner.
- A rule is shadowed even if its takers have the same owners.
- Uncovered names are sorted by their bytes, with a directory's final slash and before any quoting. A
  file `a` isn't beneath a directory `a/`.
