# Notes

## Open questions
None.

## Rules that must always hold
1. The compiled matcher and the sequential scan give every path the same owners, without a crash,
   whatever the length or order of the rules and paths.
2. The last rule that matches a path wins, however specific the earlier ones are.
3. A pattern that's anchored at the root never matches a deeper copy of its name.
4. A directory-only pattern never matches a plain file of that name, and matches everything beneath
   the directory.
5. A path that no rule matches has no owners.
6. If the two ever differ, I'm told of every path where they do, and the run fails.
7. If either input has a NUL byte, or a CR with no LF just after it, no path is answered and the run
   fails, wherever in the input it is, and even with `--skip-bad`.
8. `audit` never reports on a list with no paths. On any other, it reports every rule that wins no
   listed path, unless it's kept. Deleting all the shadowed and unmatched rules at once changes no
   listed path's owners.
9. Each path that no rule matches is counted in exactly one `uncovered` line, and no other path is in
   any.
10. An audit's report is the same with and without `--scan`, whatever the list's order.
11. When `--skip-bad` skips lines, the answers and the exit code are those for the same file with
    those lines left blank.
12. No line is skipped without its warning, and no valid rule is ever skipped.
13. No conflict marker, and no line that starts with a stray byte-order mark, is ever taken as a rule.

## Other rules
- Rule 7 is about raw bytes. It covers comments, quoted paths, a byte after a backslash and the end
  of the file, but not the escapes `\000` and `\r` in a quoted path. The message has the word `NUL` or
  `CR`. For a NUL it names the likely causes: UTF-16, and for a list, `-z`.
- The ownership file is checked before the list, and the first invalid line is the one reported, by
  its file and its number, counted by LFs. Of several faults in that line, a NUL is named first, then
  a CR, then any other.
- A line of the ownership file is bad if its pattern starts with `!`, has an empty, `.` or `..`
  segment, or has a backslash that escapes nothing. So is one whose first word starts with a
  byte-order mark, even if `#` or nothing follows that, or is exactly `<<<<<<<`, `|||||||`, `=======`
  or `>>>>>>>`. A bad line is refused with its number, and no path is answered. With `--skip-bad`,
  just those lines are skipped instead.
- A conflict marker's message says `conflict`. The lines between markers are read as usual, and
  `\=======` and `========` are patterns.
- With `--skip-bad`, an ownership file that breaks rule 7 is refused at its first line with a NUL or
  a lone CR. Nothing is skipped then, so there are no warnings.
- A warning that can't be written is a failed write, by rule 12. The run ends with 2, or with 141 if
  the warnings' reader has gone, and no path is answered.
- `docs/*` stops at the files directly in docs, as on GitHub, so it doesn't reach `docs/api/index.md`.
- A slash in the middle of a pattern, as in `docs/api`, anchors it at the root.
- Brackets are ordinary characters, so `/app/[id]/` names that directory. There are no character
  classes, and none of GitLab's `[Section]` headings.
- Three or more stars are a `*`, so `a/***/b` matches `a/x/b`, and not `a/b` or `a/x/y/b`.
- `?` takes a byte and any bytes from 0x80 to 0xbf after it, even in a name that isn't UTF-8. So
  `?.txt` matches the Latin-1 name `a©.txt`.
- On a large repository, rules such as `*word*/` or `**/*word*/**` leave `who` no slower than `audit`,
  even if there are 5,000 of them.
- The pattern `/` is the root directory, so it matches every path.
- An owner is any word. Owners are printed as the winning rule lists them, repeats included.
- Names are compared byte for byte, so case matters, and they needn't be UTF-8.
- Each line of a path list is a file's path from the root. The disk is never consulted, so a
  submodule counts as a file.
- A leading `./` is dropped. A path that starts or ends with a slash, or has another empty, `.` or
  `..` segment, is refused with its line number. Then no path is answered.
- Paths are answered in the list's order, repeats included. Empty lines are skipped.
- A list in a file that's still being written ends where it did when it was opened.
- A path list that's a large file is read twice. If it shrinks or any of its bytes change in between,
  the run fails, though earlier paths may have been printed by then. They're the start of the list as
  it was first read.
- Either file may have CR LF line ends, and one byte-order mark at its very start. Beyond that, a
  line of the list that starts with a mark is refused with its number, even if it has nothing else.
  Both inputs' messages say `byte-order mark`. Anywhere else a mark is ordinary, as after `\` or `/` in
  a pattern, or after `./`, a quote or a space in a list.
- A path that starts with `"` is read as git quotes it. A path or an owner is printed that way if it
  has an ASCII control character or starts with `"`.
- `compare` counts a difference whenever the winning rules differ, even if their owners are the same.
  It also counts one if the rules are the same but `who` would print another line, and then shows
  both lines, in quotes. Paths are compared by position, so after one that's lost or added, the rest
  differ too. With no paths, it times nothing.
- `audit` reads and refuses its inputs as `who` does. It prints nothing until it has read the whole
  list, so a list that changes between its two reads gets no report.
- Only `audit` refuses a list with no paths, even if there are no rules either. It exits with 2, and
  its message says `no paths`. The ownership file's errors and warnings come first.
- `#audit:keep` only counts as the first word of the comment on the rule's own line. `# audit:keep`
  and `#audit:keep,` don't, and `@x#audit:keep` is an owner. A marked rule that wins a path is `live`.
- A rule is shadowed even if its takers have the same owners. A path that's won by a rule with no
  owners is covered.
- An audit's pattern is printed as it's written, backslashes included, and quoted just when an owner
  would be. Its uncovered names are sorted by their bytes, with a directory's final slash and before
  any quoting. A file `a` isn't beneath a directory `a/`.
- If the output's reader stops early, as `head` does, every command ends quietly with 141, and not 2.
