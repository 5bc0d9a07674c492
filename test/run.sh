#!/bin/sh
# Tests the output and exit codes of the built program, $PROGRAM. It runs in an empty folder.
set -eu

# Runs a command, saves what it prints in the files out and err, and checks its exit code.
expect_exit() {
  expected_code=$1
  shift
  code=0
  "$@" > out 2> err || code=$?
  if [ "$code" != "$expected_code" ]; then
    echo "$*: expected exit code $expected_code, but got $code: $(cat err)"
    exit 1
  fi
}

expect_text() {
  grep -qF -- "$2" "$1" || { echo "expected '$2' in $1, but got: $(cat "$1")"; exit 1; }
}

printf 'Ann --+\n      +-- A\nBo ---+\n' > pat.txt
expect_exit 0 "$PROGRAM" show pat.txt
expect_text out 'Ann v Bo  Ann'

examples=$(dirname "$0")/../examples
expect_exit 0 "$PROGRAM" show "$examples/blank.txt"
expect_text out '1  Michigan v Michigan State  (blank)'
expect_exit 0 "$PROGRAM" score "$examples/results.txt" "$examples"/entries/*.txt
expect_text out '1  ann        2          8    10'
expect_text out '"Mich" could be Michigan or Michigan State'

expect_exit 0 "$PROGRAM" unknown "$examples/results.txt" "$examples/di.txt"
expect_text out 'Sparty        1  Michigan or Michigan State'
expect_exit 0 "$PROGRAM" score "$examples/results.txt" "$examples/di.txt" \
  --nicknames "$examples/nicknames.txt"
expect_text out '1  di         2          8    10'

expect_exit 0 "$PROGRAM" score "$examples/seeded/results.txt" "$examples"/seeded/*.txt --upset-bonus 3
expect_text out '1  cy         5          5    10'

expect_exit 1 "$PROGRAM" score "$examples/results.txt" "$examples/blank.txt" pat.txt
expect_text out 'no pick here, or on 4 other lines'
expect_text out 'pat.txt:1:1: the results have "Michigan" here, not "Ann"'

# A link to a file is that file, and a missing file is missing once.
cp pat.txt results.txt
ln pat.txt hard.txt
ln -s pat.txt soft.txt
ln -s . here
expect_exit 1 "$PROGRAM" score results.txt pat.txt missing
mv out once
expect_exit 1 "$PROGRAM" score results.txt pat.txt hard.txt missing soft.txt here/pat.txt \
  "$PWD/pat.txt" ./missing
diff once out

expect_exit 2 "$PROGRAM" show missing
expect_text err 'no such file or folder'

expect_exit 0 "$PROGRAM" --help
expect_text out usage

expect_exit 2 "$PROGRAM" score pat.txt
expect_text err 'too few arguments'

if [ -w /dev/full ]; then
  expect_exit 3 sh -c '"$PROGRAM" show pat.txt > /dev/full'
  expect_text err 'the output is incomplete'
fi
