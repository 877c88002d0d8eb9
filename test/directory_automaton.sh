#!/bin/sh
# With rules such as `*word*/`, `who` has to be right, and take no longer than `audit`.
set -eu
export LC_ALL=C

awk -v rule_count=5000 -v path_count=1000000 -f "$(dirname "$0")/monorepo.awk"
awk '{ print rand() "\t" $0 }' grouped | sort | cut -f 2 > shuffled
head -n 50000 shuffled > short
head -n 2000 shuffled > sample

# Runs the program, and prints how many milliseconds it took. An audit with findings exits with 1.
time_of() {
  start=$(date +%s%N)
  "$PROGRAM" "$@" > /dev/null || test "$1 $?" = 'audit 1' || exit 1
  echo $((($(date +%s%N) - start) / 1000000))
}

check() {
  "$PROGRAM" who --scan "$1" sample > scanned
  "$PROGRAM" who "$1" sample | cmp - scanned

  # A busy machine can hold up any one run, so there are several tries.
  for _ in 1 2 3 4 5; do
    who=$(time_of who "$1" "$2")
    audit=$(time_of audit "$1" "$2")
    echo "$1: who took $who ms, and audit $audit ms"
    if [ "$who" -le "$audit" ]; then return; fi
  done

  exit 1
}

# The monorepo's own rules `*word*`, and then 5,000 of them, from the words in its paths.
tr '/_.-' '\n\n\n\n' < grouped | awk '!seen[$0]++ && length > 3 { print "*" $0 "*", "@" $0 }' > words
head -n 5000 words > many
for form in '\1\/' '**\/\1\/**'; do
  for file in rules many; do sed "s/^\(\*[a-z]*\*\) /$form /" $file > $file.beneath; done
  test "$(grep -c '\*[a-z][a-z]*\*/' rules.beneath)" -gt 100
  check rules.beneath shuffled
  check many.beneath short
done
