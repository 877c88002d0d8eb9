#!/bin/sh
# Runs `who` on a large monorepo: 5,000 rules and 1,000,000 paths, from files and from a pipe.
set -eu
. "$(dirname "$0")/helpers.sh"

make_monorepo

for list in sorted shuffled; do "$PROGRAM" who rules $list > $list.owners; done
cut -f 1 sorted.owners | cmp - sorted
cut -f 1 shuffled.owners | cmp - shuffled
sort shuffled.owners | cmp - sorted.owners

# The scan would take minutes over the whole list, so it gets every fiftieth path.
awk 'NR % 50 == 0' shuffled.owners > sample.owners
cut -f 1 sample.owners | "$PROGRAM" who --scan rules | cmp - sample.owners
test "$(cut -f 2 sample.owners | sort -u | wc -l)" -gt 500

"$PROGRAM" who rules < shuffled | cmp - shuffled.owners
awk '{ print "./" $0 "\r" }' shuffled | "$PROGRAM" who rules | cmp - shuffled.owners

# Even on the last line, an invalid path leaves all the others unanswered.
expect_list_refused() {
  expect_refusal "$1" "$PROGRAM" who rules list
  cat list | expect_refusal "$1" "$PROGRAM" who rules
}

{ cat sorted; echo a/../b; } > list
expect_list_refused 'line 1000001: the path has a segment'
{ cat sorted; printf 'a\000b\n'; } > list
expect_list_refused 'line 1000001: the line has a NUL'
{ cat sorted; printf 'a.js\r'; } > list
expect_list_refused 'line 1000001: the line has a CR'

# Each of these is one line, of many pieces' size.
tr '\n' '\000' < sorted > list
expect_list_refused 'line 1: the line has a NUL'
tr '\n' '\r' < sorted > list
expect_list_refused 'line 1: the line has a CR'
