#!/bin/sh
# Tests the output and exit codes of the built program, $PROGRAM. It runs in an empty folder.
set -eu

# Runs a command, saves what it prints in the files out and err, and checks its exit code.
expect_exit() {
  expected_code=$1
  shift
  code=0
  "$@" > out 2> err || code=$?
  if [ "$code" != "$expected_code" ]; then
    echo "$*: expected exit code $expected_code, but got $code: $(cat err)"
    exit 1
  fi
}

expect_text() {
  grep -qF -- "$2" "$1" || { echo "expected '$2' in $1, but got: $(cat "$1")"; exit 1; }
}

project=$(dirname "$0")/..

# The reports in README.md are the ones that the program prints.
sed -n '/^    EXTRAPOLATION/,/^    run4.csv/s/^\(    \)\{0,1\}//p' "$project/README.md" > expected
expect_exit 0 "$PROGRAM" predict "$project/example" "$project/example/trailer.json"
diff expected out

sed -n '/^\*\*PASS/q; /^    Lane north/,$s/^    //p' "$project/README.md" > expected
expect_exit 0 "$PROGRAM" check "$project/example/two_lanes" "$project/example/trailer.json"
sed '/^$/d' out | diff expected -

sed -n '/^    With 11% overload/,/^The trailer/s/^    //p' "$project/README.md" > expected
expect_exit 4 "$PROGRAM" check "$project/example/two_lanes" "$project/example/trailer.json" --overload 11
sed '/^$/d' out | diff expected -

expect_exit 0 "$PROGRAM" predict "$project/example/two_lanes" "$project/example/trailer.json" \
  --gauge east --lane south
expect_text out 'Peak strain     278.0'

expect_exit 0 "$PROGRAM" line "$project/example"
expect_text out '18.0000,0.000000'
expect_text err 'run4.csv is rejected'

# With two of its three good recordings the same as the third, the survey has one crossing.
cp -R "$project/example" copied
cp copied/run1.csv copied/run2.csv
cp copied/run1.csv copied/run3.csv
expect_exit 1 "$PROGRAM" predict copied copied/trailer.json
expect_text err 'this survey has 1'
[ ! -s out ]

# It still has one if they're copies that were thinned and zeroed, or recalibrated and rounded.
sed '/run3/s/van/tipper/' "$project/example/survey.json" > copied/survey.json
awk -F, -v OFS=, 'NR > 1 { $2 -= 5 } NR % 2' copied/run1.csv > copied/run2.csv
awk -F, -v OFS=, 'NR > 1 { $2 = sprintf("%.0f", 1.02 * $2) } NR != 2' copied/run1.csv > copied/run3.csv
expect_exit 1 "$PROGRAM" predict copied copied/trailer.json
expect_text err 'run2.csv is rejected: it records the same drive as run1.csv'
expect_text err 'run3.csv is rejected: it records the same drive as run1.csv'
[ ! -s out ]

if [ -w /dev/full ]; then
  expect_exit 3 sh -c '"$PROGRAM" line "$1" > /dev/full' sh "$project/example"
  expect_exit 3 sh -c '"$PROGRAM" check "$1/two_lanes" "$1/trailer.json" > /dev/full' sh "$project/example"
fi

expect_exit 2 "$PROGRAM" line missing
expect_text err 'no such file or folder'

expect_exit 0 "$PROGRAM" --help
expect_text out usage
