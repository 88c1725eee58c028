#!/bin/sh
# Tests the output and exit codes of the built program, $PROGRAM. It runs in an empty folder.
set -eu

# Runs a command, saves what it prints in the files out and err, and checks its exit code.
expect_exit() {
  expected_code=$1
  shift
  code=0
  "$@" > out 2> err || code=$?
  if [ "$code" != "$expected_code" ]; then
    echo "$*: expected exit code $expected_code, but got $code: $(cat err)"
    exit 1
  fi
}

project=$(dirname "$0")/..

# The reports in README.md are the ones that the program prints.
sed -n '/^    EXTRAPOLATION/,/^    run4.csv/s/^\(    \)\{0,1\}//p' "$project/README.md" > expected
expect_exit 0 "$PROGRAM" predict "$project/example" "$project/example/trailer.json"
diff expected out

sed -n '/^\*\*PASS/q; /^    Lane north/,$s/^    //p' "$project/README.md" > expected
expect_exit 0 "$PROGRAM" check "$project/example/two_lanes" "$project/example/trailer.json"
sed '/^$/d' out | diff expected -

sed -n '/^    With 11% overload/,/^The trailer/s/^    //p' "$project/README.md" > expected
expect_exit 4 "$PROGRAM" check "$project/example/two_lanes" "$project/example/trailer.json" --overload 11
sed '/^$/d' out | diff expected -
