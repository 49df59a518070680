#!/bin/sh
# Tests the output and exit codes of the built program, $PROGRAM. It runs in an empty folder.
set -eu

# Runs a command, saves what it prints in the files out and err, and checks its exit code.
expect_exit() {
  expected_code=$1
  shift
  code=0
  "$@" > out 2> err || code=$?
  if [ "$code" != "$expected_code" ]; then
    echo "$*: expected exit code $expected_code, but got $code: $(cat err)"
    exit 1
  fi
}

expect_text() {
  grep -qF -- "$2" "$1" || { echo "expected '$2' in $1, but got: $(cat "$1")"; exit 1; }
}

mkdir -p sims/base/t0
printf 'gas' > sims/base/t0/p0
printf 'stars' > sims/base/t0/p1

# A piece that's still open for writing, or is a link, can't be sealed.
exec 3>> sims/base/t0/p1
expect_exit 1 "$PROGRAM" seal sims/base/t0 --time 0 --pieces 2
expect_text err 'p1 is still open for writing'
exec 3>&-
ln -s p0 sims/base/t0/p2
expect_exit 1 "$PROGRAM" seal sims/base/t0 --time 0 --pieces 3
expect_text err "p2 isn't a regular file"
rm sims/base/t0/p2

expect_exit 0 "$PROGRAM" seal sims/base/t0 --time 0 --pieces 2
expect_text sims/base/t0/checkpoint.json "$(printf 'stars' | sha256sum | cut -c 1-64)"

expect_exit 0 "$PROGRAM" --help
expect_text out usage
