#!/bin/sh
# Runs the built program, $PROGRAM, on the files in example/. It starts in an empty folder.
set -eu
cp "$(dirname "$0")"/../example/*.txt .

# Runs a command, saves what it prints in the files out and err, and checks its exit code.
expect_exit() {
  expected_code=$1
  shift
  code=0
  "$@" > out 2> err || code=$?
  if [ "$code" != "$expected_code" ]; then
    echo "$*: expected exit code $expected_code, but got $code: $(cat err)"
    exit 1
  fi
}

expect_text() {
  grep -qF -- "$2" "$1" || { echo "expected '$2' in $1, but got: $(cat "$1")"; exit 1; }
}

expect_exit 1 "$PROGRAM" incoming.txt outgoing.txt --recipes recipes.txt --out january
expect_text out '1 completed, 1 refused'
expect_text january/completed.txt \
  'W    1 TEA              IN              10 BOX             125.00 IN-0002             2'
expect_text january/refused.txt '# item 2: needs 300 PCS of MUG from CN, and is 32 PCS short'

# Given its own results, a run changes nothing.
expect_exit 1 "$PROGRAM" incoming.txt january/completed.txt january/refused.txt \
  --recipes recipes.txt --out again
expect_text out '0 completed, 1 refused, 1 kept from before'
diff -r january again

# If standard output can't be written, the results are still saved, and the exit code says so
# whether or not anything was refused.
if [ -c /dev/full ]; then
  expect_exit 101 sh -c '"$@" > /dev/full' sh "$PROGRAM" incoming.txt --out unrefused
  test -s unrefused/statement.txt
  expect_exit 101 sh -c '"$@" > /dev/full' sh \
    "$PROGRAM" incoming.txt outgoing.txt --recipes recipes.txt --out unprinted
  diff -r january unprinted
fi

expect_exit 3 "$PROGRAM" incoming.txt --out january
expect_text err 'already exists'

expect_exit 2 "$PROGRAM" missing.txt --out february
expect_text err 'no such file or folder'
test ! -e february

expect_exit 0 "$PROGRAM" --help
expect_text out usage
