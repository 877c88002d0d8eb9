#!/bin/sh
# Tests the output and exit codes of the built program, $PROGRAM. It runs in an empty folder.
set -eu
. "$(dirname "$0")/helpers.sh"

printf '* @all\n/docs/ @writers\n' > rules
printf 'docs/a.md\ndocs/\377\nsrc/docs\n' > paths
printf 'docs/a.md\t@writers\ndocs/\377\t@writers\nsrc/docs\t@all\n' > expected
expect_exit 0 "$PROGRAM" who rules paths
cmp expected out

cat paths | expect_exit 0 "$PROGRAM" who rules
cmp expected out

expect_refusal 'no such file or folder' "$PROGRAM" who missing paths

# The ownership file can be a pipe too.
for command in who 'who --scan' compare audit; do
  printf '* @all\n# a\000\n' |
    expect_refusal 'line 2: the line has a NUL' "$PROGRAM" $command /dev/stdin paths
  printf '* @all\r\n/docs/ @writers\r' |
    expect_refusal 'line 2: the line has a CR' "$PROGRAM" $command /dev/stdin paths
done

# Rules that are piped in leave no list, and nor do many pieces of empty lines.
cat rules | expect_refusal 'no paths' "$PROGRAM" audit /dev/stdin
awk 'BEGIN { for (n = 0; n < 500000; n++) print "" }' > blank
expect_refusal 'no paths' "$PROGRAM" audit rules blank

# A failed read isn't an empty list.
expect_refusal "it's a folder" "$PROGRAM" who rules < .

# Nor does lost output pass for success or for a difference. The long list has several pieces.
to_full_disk() { "$PROGRAM" "$@" > /dev/full; }

if [ -c /dev/full ]; then
  awk 'BEGIN { for (n = 0; n < 50000; n++) print "docs/" n }' > long
  for command in who 'who --scan' compare audit; do
    for list in paths long; do
      expect_exit 2 to_full_disk $command rules $list
      expect_text err 'the disk is full'
    done
  done

  for request in --help -h help 'who --help' 'help who' 'compare --help' 'help compare' 'audit --help'; do
    expect_exit 2 to_full_disk $request
    expect_text err 'the disk is full'
  done
fi

# Each of a great many bad lines gets its warning, in order.
awk 'BEGIN { for (n = 1; n <= 100000; n++) print "!docs/" n, "@none" }' | cat - rules > bad_rules
expect_exit 0 "$PROGRAM" who --skip-bad bad_rules paths
cmp expected out
awk -v reason="a pattern can't be negated with !" 'BEGIN {
  for (n = 1; n <= 100000; n++) print "owners: \"bad_rules\", line " n ": skipped: " reason
}' | cmp - err

# If a warning is lost, no path is answered.
warn_to_full_disk() { "$PROGRAM" "$@" 2> /dev/full; }

for command in who 'who --scan' compare audit; do
  if [ -c /dev/full ]; then
    expect_exit 2 warn_to_full_disk $command --skip-bad bad_rules paths
    test ! -s out
  fi

  { "$PROGRAM" $command --skip-bad bad_rules paths 2>&1 > out || echo $? > code; } | head -n 1 > err
  test "$(cat code)" = 141
  test ! -s out
  rm code
done

expect_exit 0 "$PROGRAM" --help
expect_text out usage
