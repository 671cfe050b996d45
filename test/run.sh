#!/bin/sh
# Tests the output and exit codes of the built program, $PROGRAM. It runs in an empty folder.
set -eu

# Runs a command, saves what it prints in the files out and err, and checks its exit code.
expect_exit() {
  expected_code=$1
  shift
  code=0
  "$@" > out 2> err || code=$?
  if [ "$code" != "$expected_code" ]; then
    echo "$*: expected exit code $expected_code, but got $code: $(cat err)"
    exit 1
  fi
}

expect_text() {
  grep -qF -- "$2" "$1" || { echo "expected '$2' in $1, but got: $(cat "$1")"; exit 1; }
}

project="$(dirname "$0")/.."

# The report starts as README.md shows it, and the plain version's is the same.
expect_exit 1 "$PROGRAM" "$project/example/rules.json" "$project/example/log.csv"
sed -n '/^    Cases: /,/^      J6 /{s/^    //;p;}' "$project/README.md" > expected
head -n 26 out | diff expected -
mv out report
expect_exit 1 "$PROGRAM" "$project/example/rules.json" "$project/example/log.csv" --plain
diff report out

# So does the log.
sed -n '/^    case,date,/,/^$/s/^    //p' "$project/README.md" > expected
head -n 4 "$project/example/log.csv" | diff expected -

# README.md's example of groups prints what it shows.
options=$(sed -n 's/^    tmp.lottery example.rules.json example.log.csv --by/--by/p' "$project/README.md")
expect_exit 1 "$PROGRAM" "$project/example/rules.json" "$project/example/log.csv" $options
sed -n '/^    Groups of /,/^$/{s/^    //;p;}' "$project/README.md" > expected
sed -n 6,10p out | diff expected -

# So does its summary of redrawn cases.
expect_exit 1 "$PROGRAM" "$project/example/rules.json" "$project/example/log.csv" --redrawn
sed -n '/^    505 /,/^$/{s/^  //;p;}' "$project/README.md" > expected
sed -n 2,6p out | diff expected -

# The log may come from a pipe, which has no size.
cat "$project/example/log.csv" | expect_exit 1 "$PROGRAM" "$project/example/rules.json" /dev/stdin
diff report out

code=0
"$PROGRAM" "$project/example/rules.json" "$project/example/log.csv" > /dev/full 2> err || code=$?
[ "$code" = 3 ] || { echo "lost output gave exit code $code: $(cat err)"; exit 1; }

expect_exit 2 "$PROGRAM" missing log
expect_text err 'no such file or folder'

expect_exit 0 "$PROGRAM" --help
expect_text out usage
expect_text out 'from 10,000 to 200,000'
expect_text out '--by NAME'
expect_text out '--min-cases N'
expect_text out '--redrawn'
