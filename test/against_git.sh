#!/bin/sh
# Checks what each pattern matches against git, which doesn't share this program's beliefs.
set -eu

command -v git > /dev/null || { echo "git isn't installed" > "$SKIP_FILE"; exit 0; }
export GIT_CONFIG_GLOBAL=/dev/null GIT_CONFIG_NOSYSTEM=1
git init -q .
set -f

names='a b ab.c'
for w in $names; do
  echo "$w"
  for x in $names; do
    echo "$w/$x"
    for y in $names; do
      echo "$w/$x/$y"
      for z in $names; do echo "$w/$x/$y/$z"; done
    done
  done
done > paths

segments='a ? *.c * **'
for x in $segments; do
  echo "$x"
  for y in $segments; do
    echo "$x/$y"
    for z in b **; do echo "$x/$y/$z"; done
  done
done > bodies

for body in $(cat bodies); do
  for pattern in "$body" "/$body" "$body/" "/$body/"; do
    # A final /* is meant to differ: it stops at the directory's own files, as on GitHub.
    case $pattern in */\*) continue ;; esac

    echo "$pattern" > .gitignore
    git check-ignore --no-index --stdin < paths > expected || test $? = 1
    echo "$pattern @owner" > rules
    "$PROGRAM" who rules paths > owners
    awk '$2 == "@owner" { print $1 }' owners | diff expected - || { echo "for $pattern"; exit 1; }
  done
done
