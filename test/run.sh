#!/bin/sh
# Tests the output and exit codes of the built program, $PROGRAM. It runs in an empty folder.
set -eu

# Runs a command, saves what it prints in the files out and err, and checks its exit code.
expect_exit() {
  expected_code=$1
  shift
  code=0
  "$@" > out 2> err || code=$?
  if [ "$code" != "$expected_code" ]; then
    echo "$*: expected exit code $expected_code, but got $code: $(cat err)"
    exit 1
  fi
}

expect_text() {
  grep -qF -- "$2" "$1" || { echo "expected '$2' in $1, but got: $(cat "$1")"; exit 1; }
}

example="$(dirname "$0")/../examples/river-trust.json"
expect_exit 0 "$PROGRAM" "$example"
diff "${example%.json}.txt" out

# The reports don't depend on the number of cores.
for cores in 1 3; do
  expect_exit 0 env STET_CORES=$cores "$PROGRAM" "$example"
  diff "${example%.json}.txt" out
  expect_exit 0 env STET_CORES=$cores "$PROGRAM" --group 'Loyal donors' "$example"
  diff "${example%.json}-loyal.txt" out
  expect_exit 0 env STET_CORES=$cores "$PROGRAM" --mix "$example"
  diff "${example%.json}-mix.txt" out
done

echo '{}' > empty.json
expect_exit 1 "$PROGRAM" empty.json
expect_text err 'is needed'

expect_exit 2 "$PROGRAM" missing
expect_text err 'no such file or folder'

expect_exit 0 "$PROGRAM" --help
expect_text out usage

to_full_disk() { "$@" > /dev/full; }

expect_exit 3 to_full_disk "$PROGRAM" --help
expect_text err 'the output is incomplete'

# Whatever a command line would have printed, losing it exits with 3. One that prints nothing keeps
# its exit code.
sed 's/"supporters": [0-9]*/"supporters": 5/; s/Loyal donors/Loyal/' "$example" > small.json
words='-h --help --csv --mix --group=loyal --version small.json empty.json missing'
for first in '' $words; do
  for second in '' $words; do
    code_when_full=0
    "$PROGRAM" $first $second > out 2> err || code_when_full=$?
    if [ -s out ]; then code_when_full=3; fi
    expect_exit $code_when_full to_full_disk "$PROGRAM" $first $second
  done
done
