#!/bin/sh
# Runs the built program, $PROGRAM, on large networks whose backups need a search for each break.
set -eu

# A ring of 1,000 islands and 50,000 links, half of which skip an island. On each segment, one link
# protects its opposite across the ring.
awk -v n=1000 -v links=50000 'BEGIN {
  print "island,device,interface,address" > "interfaces"
  print "link,a_device,a_interface,b_device,b_interface,segments,protects" > "records"
  print "segment,a_end,b_end" > "segments"
  for (k = 0; k < n; k++) printf "S%d,I%d,I%d\n", k, k, (k + 1) % n > "segments"
  for (k = 0; k < links; k++) {
    a = k % n; hops = 1 + int(k / n) % 2; b = (a + hops) % n
    route = "S" a (hops == 2 ? ";S" (a + 1) % n : "")
    protects = k < n ? "L" (k + n / 2) % n : ""
    printf "I%d,r%d,a%d,fd00::%x:0/127\n", a, a, k, k > "interfaces"
    printf "I%d,r%d,b%d,fd00::%x:1/127\n", b, b, k, k > "interfaces"
    printf "L%d,r%d,a%d,r%d,b%d,%s,%s\n", k, a, k, b, k, route, protects > "records"
  }
}'

# Every backup passes, so the report is the same without them. That run also sets the limit on
# processor time, which therefore suits any machine.
expect_quick_pass() {
  sed '2,$s/[^,]*$//' records > no_backups
  start=$(date +%s)
  "$PROGRAM" "$@" interfaces no_backups > expected
  limit=$((10 * ($(date +%s) - start + 1)))
  if ! (ulimit -t "$limit" && exec "$PROGRAM" "$@" interfaces records > out); then
    echo "the backups didn't pass within $limit s" >&2
    exit 1
  fi
  cmp expected out
}

expect_quick_pass
expect_quick_pass --segments segments

# Other shapes, from thick rings to grids that are rolled into tubes. Each island is linked to those
# that are these numbers of steps on, so no two links are alike. Every link is a backup.
for steps in '1 2 3 4 5 6' '1 3 5 7' '1 4' '1 2 9 10' '1 40'; do
  awk -v n=3000 -v steps="$steps" 'BEGIN {
    print "island,device,interface,address" > "interfaces"
    print "link,a_device,a_interface,b_device,b_interface,segments,protects" > "records"
    links = n * split(steps, step)
    for (k = 0; k < links; k++) {
      a = k % n; b = (a + step[1 + int(k / n)]) % n
      printf "I%d,r%d,a%d,fd00::%x:0/127\n", a, a, k, k > "interfaces"
      printf "I%d,r%d,b%d,fd00::%x:1/127\n", b, b, k, k > "interfaces"
      printf "L%d,r%d,a%d,r%d,b%d,S%d,L%d\n", k, a, k, b, k, a, (a + n / 2) % n > "records"
    }
  }'
  expect_quick_pass
done
