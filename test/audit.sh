#!/bin/sh
# Audits a large monorepo, of 5,000 rules and 1,000,000 paths, and holds the report against `who`.
set -eu
. "$(dirname "$0")/helpers.sh"

# Saves the report in the file that's named first. Each of these inputs has findings.
audit_to() {
  report=$1
  shift
  expect_exit 1 "$PROGRAM" audit "$@"
  mv out "$report"
}

make_monorepo

# Without its first rule, `*`, many paths are uncovered. Each rule's owner is its line number.
awk 'NR > 1 { print $1, NR - 1 }' rules > numbered

for file in rules numbered; do
  audit_to $file.report --all $file sorted
  cat shuffled | audit_to piped --all $file
  cmp piped $file.report
done
grep -q '^5,000 rules, 1,000,000 paths, [0-9,]* findings$' rules.report
for kind in live shadowed unmatched uncovered; do grep -q "^$kind" numbered.report; done

# The scan would take minutes over the whole list, so it gets every hundredth path.
awk 'NR % 100 == 0' shuffled > sample
audit_to sieved --all numbered sample
audit_to scanned --all --scan numbered sample
cmp sieved scanned

# The live rules are those that `who` names, as often.
"$PROGRAM" who numbered sorted > owners
awk -F '\t' '$2 { wins[$2]++ } END { for (line in wins) print line, wins[line] }' owners |
  sort -n > wins
awk -F '\t' '$1 == "live" { print $2, $4 }' numbered.report | cmp - wins

# Deleting all the rules that are reported changes no path's owners.
audit_to findings numbered shuffled
awk 'NR == FNR { if ($1 ~ /^(shadowed|unmatched)$/) dead[$2]; next } !(FNR in dead)' \
  findings numbered > pruned
test "$(wc -l < pruned)" = "$(wc -l < wins)"
"$PROGRAM" who pruned sorted | cmp - owners

# A path with no rule is under one uncovered name, any other is under none, and the counts are right.
awk -F '\t' 'NR == FNR { if ($1 == "uncovered") left[$2] = $3; next }
{
  found = 0
  name = ""
  depth = split($1, names, "/")
  for (at = 1; at <= depth; at++) {
    name = name names[at] (at < depth ? "/" : "")
    if (name in left) { found++; left[name]-- }
  }
  if (found != ($2 == "")) { print "miscounted: " $1; exit 1 }
}
END { for (name in left) if (left[name]) { print "wrong count: " name; exit 1 } }' findings owners

# A path of 500,000 directories takes no more than its own size.
awk 'BEGIN { for (line = 0; line < 2; line++) {
  for (n = 0; n < 500000; n++) printf "d/"
  print line ? "x/y" : "a.go"
} }' > deep
echo '*.go @x' > go_rule
audit_to deep.report go_rule deep
{ printf 'uncovered\t'; tail -n 1 deep | tr -d 'y\n'; printf '\t1\n1 rule, 2 paths, 1 finding\n'; } |
  cmp - deep.report
