#!/bin/sh
# Runs the built program, $PROGRAM, on the sample files.
set -eu
sample=$(dirname "$0")/../sample

# Runs a command, saves what it prints in the files out and err, and checks its exit code.
expect_exit() {
  expected_code=$1
  shift
  code=0
  "$@" > out 2> err || code=$?
  if [ "$code" != "$expected_code" ]; then
    echo "$*: expected exit code $expected_code, but got $code: $(cat err)"
    exit 1
  fi
}

expect_exit 0 "$PROGRAM" report "$sample/recipe.json" "$sample/market.json"
diff "$sample/report.txt" out

expect_exit 0 "$PROGRAM" label "$sample/recipe.json" "$sample/market.json" \
  --named chicken --style dinner --stage puppy
expect_exit 1 "$PROGRAM" label "$sample/recipe.json" "$sample/market.json" --all-stages

expect_exit 2 "$PROGRAM" report missing "$sample/market.json"
grep -q 'no such file or folder' err

# A verdict that couldn't be written is neither "permitted" nor "blocked".
to_full_disk() { "$@" > /dev/full; }
if [ -w /dev/full ]; then
  expect_exit 3 to_full_disk "$PROGRAM" label "$sample/recipe.json" "$sample/market.json" \
    --stage puppy
  grep -q 'the output is incomplete' err
  expect_exit 3 to_full_disk "$PROGRAM" adjust "$sample/recipe.json" "$sample/market.json" \
    --stage puppy --against water
fi

expect_exit 0 "$PROGRAM" --help
grep -q usage out
