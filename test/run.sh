#!/bin/sh
# Runs the built program, $PROGRAM, on README.md's examples. It starts in an empty folder.
set -eu
example=$(dirname "$0")/../example

# Runs the program with standard error in the file err, and checks its exit code.
expect_exit() {
  expected=$1
  shift
  code=0
  "$PROGRAM" "$@" 2> err || code=$?
  if [ "$code" != "$expected" ]; then
    echo "$*: expected exit code $expected, but got $code: $(cat err)" >&2
    exit 1
  fi
}

expect_exit 1 "$example/interfaces.csv" "$example/records.csv" > out
diff "$example/report.txt" out

expect_exit 1 --segments "$example/segments.csv" "$example/interfaces.csv" "$example/records.csv" > out
cat "$example/report.txt" - > expected <<END

Breaks that leave no cable to Antigua: 3
  Montserrat spur
    isolates Montserrat
  Narrows
    isolates Nevis
  South
    isolates Dominica

Segments with no documented link: 1
  South
END
diff expected out

expect_exit 1 --hub Guadeloupe "$example/interfaces.csv" "$example/records.csv" > out
sed 's/ Antigua: / Guadeloupe: /' "$example/report.txt" | diff - out

expect_exit 1 --ignore 'lo0,mgmt*' "$example/all_interfaces.csv" "$example/records.csv" > out
cat "$example/report.txt" - > expected <<END

Ignored interfaces: 2
  anu-r1 lo0 (Antigua)
  anu-r1 mgmt0 (Antigua)
END
diff expected out

expect_exit 2 "$example/records.csv" "$example/interfaces.csv"
grep -q "line 1: there's no column named island" err

if [ -e /dev/full ]; then
  expect_exit 3 "$example/interfaces.csv" "$example/records.csv" > /dev/full
fi
