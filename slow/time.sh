#!/bin/sh
# Times `who` and `audit` on a large monorepo: 5,000 rules and 1,000,000 paths, sorted and shuffled.
# Usage: slow/time.sh PROGRAM [REPEATS], where each list is repeated that many times.
set -eu
. "$(dirname "$0")/../test/helpers.sh"

program=$(realpath "$1")
folder=$(mktemp -d)
trap 'rm -r "$folder"' EXIT
cd "$folder"

make_monorepo

for order in sorted shuffled; do
  for _ in $(seq "${2:-1}"); do cat $order; done > list
  for output in /dev/null owners; do
    rm -f owners
    /usr/bin/time -f "$order > $output: %e s, %M KB" "$program" who rules list > $output
  done

  # The monorepo has findings, so its audit exits with 1.
  expect_exit 1 /usr/bin/time -q -f "$order, audit: %e s, %M KB" "$program" audit --all rules list
  cat err >&2
done
