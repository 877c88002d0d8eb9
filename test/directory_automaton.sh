#!/bin/sh
# With rules such as `*word*/`, `who` has to be right, and take no longer than `audit`.
set -eu
. "$(dirname "$0")/helpers.sh"

make_monorepo
head -n 50000 shuffled > short
head -n 2000 shuffled > sample

without_output() { "$PROGRAM" "$@" > /dev/null; }

# Runs a command as `expect_exit` does, and prints how many milliseconds it took.
time_of() {
  start=$(date +%s%N)
  expect_exit "$@"
  echo $((($(date +%s%N) - start) / 1000000))
}

check() {
  "$PROGRAM" who --scan "$1" sample > scanned
  "$PROGRAM" who "$1" sample | cmp - scanned

  # A busy machine can hold up any one run, so there are several tries.
  for _ in 1 2 3 4 5; do
    who=$(time_of 0 without_output who "$1" "$2")
    audit=$(time_of 1 without_output audit "$1" "$2")
    echo "$1: who took $who ms, and audit $audit ms"
    if [ "$who" -le "$audit" ]; then return; fi
  done

  exit 1
}

# The monorepo's own rules `*word*`, and then 5,000 of them, from the words in its paths.
tr '/_.-' '\n\n\n\n' < grouped | awk '!seen[$0]++ && length > 3 { print "*" $0 "*", "@" $0 }' > words
head -n 5000 words > many
for form in '\1\/' '**\/\1\/**'; do
  for file in rules many; do sed "s/^\(\*[a-z]*\*\) /$form /" $file > $file.beneath; done
  test "$(grep -c '\*[a-z][a-z]*\*/' rules.beneath)" -gt 100
  check rules.beneath shuffled
  check many.beneath short
done
