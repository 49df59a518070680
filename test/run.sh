#!/bin/sh
# Tests the output and exit codes of the built program, $PROGRAM. It runs in an empty folder.
set -eu

# Runs a command, saves what it prints in the files out and err, and checks its exit code.
expect_exit() {
  expected_code=$1
  shift
  code=0
  "$@" > out 2> err || code=$?
  if [ "$code" != "$expected_code" ]; then
    echo "$*: expected exit code $expected_code, but got $code: $(cat err)"
    exit 1
  fi
}

expect_text() {
  grep -qF -- "$2" "$1" || { echo "expected '$2' in $1, but got: $(cat "$1")"; exit 1; }
}

mkdir -p sims/base/t0
printf 'gas' > sims/base/t0/p0
printf 'stars' > sims/base/t0/p1

# A piece that's still open for writing, or is a link, can't be sealed.
exec 3>> sims/base/t0/p1
expect_exit 1 "$PROGRAM" seal sims/base/t0 --time 0 --pieces 2
expect_text err 'p1 is still open for writing'
exec 3>&-
ln -s p0 sims/base/t0/p2
expect_exit 1 "$PROGRAM" seal sims/base/t0 --time 0 --pieces 3
expect_text err "p2 isn't a regular file"
rm sims/base/t0/p2

expect_exit 0 "$PROGRAM" seal sims/base/t0 --time 0 --pieces 2
expect_text sims/base/t0/checkpoint.json "$(printf 'stars' | sha256sum | cut -c 1-64)"

printf '0 0\n1 1\n2 10\n3 100\n' > sims/base/costs.txt
for time in 1 2 3; do
  mkdir sims/base/t$time
  head -c 100000 /dev/urandom > sims/base/t$time/p0
  expect_exit 0 "$PROGRAM" seal sims/base/t$time --time $time --pieces 1
done

# A job can hold off a prune with flock.
expect_exit 1 flock -s sims "$PROGRAM" prune sims --budget 250k base@2.5
expect_text err 'locked'
expect_exit 0 flock -s sims "$PROGRAM" plan sims --budget 250k base@2.5

# A checkpoint that's being written again stays, and isn't a restart point.
exec 3>> sims/base/t2/p0
expect_exit 0 "$PROGRAM" plan sims --budget 350k base@2.5
expect_text out 'left alone; p0 is open for writing'
expect_text out 'base@2.5  base/t1'
exec 3>&-

# No link is followed out of the family, whether it's a piece or looks like a leftover.
mkdir outside
mv sims/base/t1/p0 outside/p0
ln -s "$PWD/outside/p0" sims/base/t1/p0
ln -s "$PWD/outside" sims/base/.removing-1
rm -r sims/base/t0
budget=$(cat sims/base/t2/* sims/base/t3/* | wc -c)
expect_exit 0 "$PROGRAM" prune sims --budget "$budget" base@2.5
expect_text out "damaged: p0 isn't a regular file"
expect_text out 'base@2.5  base/t2            45.00'
[ "$(ls -A sims/base | tr '\n' ' ')" = 'costs.txt t2 t3 ' ]
[ -s outside/p0 ]

# A name needn't be UTF-8, or leave room for a prefix.
odd=$(printf 'sims/base/\377%0254d' 0)
mkdir "$odd"
printf 'gas' > "$odd/$(printf '\376\n')"
expect_exit 0 "$PROGRAM" seal "$odd" --time 1 --pieces 1
expect_exit 0 "$PROGRAM" plan sims --budget 1T base@1.5
expect_exit 0 "$PROGRAM" prune sims --budget "$budget" base@2.5
[ "$(ls -A sims/base | tr '\n' ' ')" = 'costs.txt t2 t3 ' ]

# A branch in the wrong folder is refused, but one in a snapshot or behind a link stops nothing.
mkdir -p sims/.snapshot/daily/hot sims/variants/hot
echo base/t2 | tee sims/.snapshot/daily/hot/parent.txt outside/parent.txt > sims/variants/hot/parent.txt
ln -s "$PWD/outside" sims/variants/linked
expect_exit 1 "$PROGRAM" prune sims --budget 150k base@3
expect_text err 'variants/hot/parent.txt is misplaced'
rm sims/variants/hot/parent.txt

# A write-protected checkpoint stays, even if this is run as root.
chmod -R a-w sims/base/t2
expect_exit 1 "$PROGRAM" prune sims --budget 150k base@3
expect_text err "takes $budget bytes"
expect_exit 0 "$PROGRAM" prune sims --budget "$budget" base@2.5
expect_text out 'restart point; write-protected'
chmod u+w sims/base/t2
expect_exit 0 "$PROGRAM" prune sims --budget 150k base@3
[ "$(ls -A sims/base | tr '\n' ' ')" = 'costs.txt t3 ' ]

expect_exit 0 "$PROGRAM" --help
expect_text out usage
