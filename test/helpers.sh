# What the scripts in test/ and slow/ share. They read it with `.`, so it isn't a test itself.
export LC_ALL=C

monorepo_awk=$(cd "$(dirname "$0")/../test" && pwd)/monorepo.awk

# Writes a monorepo's 5,000 rules to `rules`, and its 1,000,000 paths to `grouped`, `sorted` and
# `shuffled`.
make_monorepo() {
  awk -v rule_count=5000 -v path_count=1000000 -f "$monorepo_awk"
  sort grouped > sorted
  awk '{ print rand() "\t" $0 }' grouped | sort | cut -f 2 > shuffled
}

# Runs a command, saves what it prints in the files out and err, and checks its exit code.
expect_exit() {
  expected_code=$1
  shift
  code=0
  "$@" > out 2> err || code=$?
  if [ "$code" != "$expected_code" ]; then
    echo "$*: expected exit code $expected_code, but got $code: $(cat err)" >&2
    exit 1
  fi
}

expect_text() {
  grep -qF -- "$2" "$1" || { echo "expected '$2' in $1, but got: $(cat "$1")" >&2; exit 1; }
}

# Runs a command that has to exit with 2, give the message that comes first, and print no answer.
expect_refusal() {
  message=$1
  shift
  expect_exit 2 "$@"
  expect_text err "$message"
  test ! -s out
}
