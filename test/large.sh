#!/bin/sh
# Runs both matchers on a large repository: 2,000 rules and 50,000 paths, sorted and shuffled.
set -eu

awk 'function pick(n) { return int(rand() * n) }
function word() { return words[1 + pick(word_count)] }
function directory(depth,    path) {
  path = "team" pick(40) "/service" pick(15)
  while (depth-- > 0) path = path "/" word()
  return path
}
function pattern(kind) {
  if (kind < 10) return "/" directory(pick(3)) "/"
  if (kind < 12) return directory(pick(2)) "/*"
  if (kind < 14) return "/" directory(0) "/**/*.x" pick(30)
  if (kind < 15) return "*_" word() pick(100) ".x" pick(30)
  if (kind < 16) return word() "_" word() pick(100) "*"
  if (kind < 17) return "service" pick(15) "_" word() "/"
  if (kind < 18) return "/team" pick(40) "/*/" word() "/" word() "/"
  if (kind < 19) return "**/" word() "/" word() "_*" pick(10) ".x?"
  return word() "_" word() pick(100) ".x" pick(30)
}
BEGIN {
  srand(1)
  word_count = split("src test docs build api core util model view internal", words)
  for (i = 0; i < 2000; i++) print pattern(pick(20)), "@owner" i > "rules"
  for (i = 0; i < 50000; i++) {
    if (i % 10 == 0) folder = directory(pick(4))
    print folder "/" word() "_" word() pick(100) ".x" pick(30) > "grouped"
    print rand() > "keys"
  }
}'
LC_ALL=C sort grouped > sorted
paste keys grouped | LC_ALL=C sort | cut -f 2 > shuffled

for list in sorted shuffled; do "$PROGRAM" who rules $list > $list.owners; done
"$PROGRAM" who --scan rules sorted | cmp - sorted.owners
LC_ALL=C sort shuffled.owners | cmp - sorted.owners
cut -f 1 shuffled.owners | cmp - shuffled

# The agreement means little unless many rules win a path, and some paths have no owner.
test "$(cut -f 2 sorted.owners | sort -u | wc -l)" -gt 500
grep -qv @ sorted.owners

# Timing takes several passes of the scan, so it gets a part of the list.
head -n 5000 sorted | "$PROGRAM" compare rules > report
cat report
grep -q '^2,000 rules, 5,000 paths, 0 differences$' report
grep -q '^compiled  *[0-9]' report

# With few rules the scan is quick, so `compare` can take a file of many pieces, with odd lines.
head -n 20 rules > few_rules
awk '{ print (NR % 7 ? $0 : "./" $0 "\r") } NR % 1000 == 0 { print "\n\"" $0 "\\t\"" }' shuffled > odd
"$PROGRAM" compare few_rules odd > report
grep -q '^20 rules, 50,050 paths, 0 differences$' report
