#!/bin/sh
# Runs the built program, $PROGRAM, on far more than any real network has.
set -eu

# A ring of 1,000 islands with 50 links on each side, and a spur that has 50 links on one segment.
awk 'BEGIN {
  print "island,device,interface,address" > "interfaces"
  print "link,a_device,a_interface,b_device,b_interface,segments,protects" > "records"
  for (link = 0; link < 50050; link++) {
    side = link % 1001
    a = side % 1000
    b = side == 1000 ? "spur" : (side + 1) % 1000
    printf "I%s,r%s,a%d,fd00::%x:0/127\n", a, a, link, link > "interfaces"
    printf "I%s,r%s,b%d,fd00::%x:1/127\n", b, b, link, link > "interfaces"
    printf "L%d,r%s,a%d,r%s,b%d,S%d,\n", link, a, link, b, link, side > "records"
  }
}'
code=0
"$PROGRAM" interfaces records > out || code=$?
test "$code" = 1
grep -qx 'Documented links: 50050' out
printf 'Breaks that cut islands off from I0: 1\n  S1000\n    cuts off Ispur\n' > expected
tail -n 3 out | diff expected -

# The same ring, with the list of its segments.
awk 'BEGIN {
  print "segment,a_end,b_end"
  for (side = 0; side < 1000; side++) printf "S%d,I%d,I%d\n", side, side, (side + 1) % 1000
  print "S1000,I0,Ispur"
}' > segments
mv out expected
printf '\nBreaks that leave no cable to I0: 1\n  S1000\n    isolates Ispur\n' >> expected
printf '\nSegments with no documented link: none\n' >> expected
code=0
"$PROGRAM" --segments segments interfaces records > out || code=$?
test "$code" = 1
cmp expected out

# Its first 200 links go the long way round instead, with their 999 segments out of order.
awk -F , -v OFS=, 'NR > 1 && NR <= 201 {
  $6 = ""
  for (step = 1; step < 1000; step++) $6 = $6 "S" (NR - 2 + step * 377) % 1000 ";"
} { print }' records > long_routes
code=0
"$PROGRAM" --segments segments interfaces long_routes > out || code=$?
test "$code" = 1
grep -qx 'Documented links: 50050' out

# A mesh of 100 islands and 1,000 links, each a backup for all of the others. The last island hangs
# from the first by two links, which are on no way but each other's.
awk 'BEGIN {
  print "island,device,interface,address" > "mesh"
  print "link,a_device,a_interface,b_device,b_interface,segments,protects" > "backups"
  for (link = 0; link < 1000; link++) {
    a = link < 998 ? link % 99 : 0
    b = link < 998 ? (a + 1 + int(link / 99)) % 99 : 99
    printf "I%d,r%d,a%d,fd00::%x:0/127\n", a, a, link, link > "mesh"
    printf "I%d,r%d,b%d,fd00::%x:1/127\n", b, b, link, link > "mesh"
    printf "L%d,r%d,a%d,r%d,b%d,S%d;T%d;U%d,", link, a, link, b, link, link, link, link > "backups"
    for (other = 0; other < 1000; other++) if (other != link) printf "L%d;", other > "backups"
    print "" > "backups"
  }
}'
code=0
"$PROGRAM" mesh backups > out || code=$?
test "$code" = 1
grep -qx "Backups that can't be relied on: 3992" out
test "$(grep -c "L99[89][,:].* it's on no documented way" out)" = 3992

# 100,000 ends on one subnet are one fault.
awk 'BEGIN {
  print "island,device,interface,address"
  for (end = 0; end < 100000; end++) printf "Nevis,r%d,e0,10.0.0.1/30\n", end
}' > crowded
head -n 1 records > no_records
code=0
"$PROGRAM" crowded no_records > out || code=$?
test "$code" = 1
grep -qx 'Faults: 1' out
test "$(grep -c ' e0 (Nevis) 10.0.0.1/30$' out)" = 100000

# Ignoring all but two of them doesn't make those a pair.
printf 'Nevis,a,xe-0,10.0.0.1/30\nNevis,b,xe-0,10.0.0.2/30\n' >> crowded
code=0
"$PROGRAM" --ignore e0 crowded no_records > out || code=$?
test "$code" = 1
grep -qx '  more than two ends on 10.0.0.0/30, counting ignored interfaces' out
grep -qx 'Ignored interfaces: 100000' out

# The ring and its list again, with 50,000 LAN ports. Half of the links' ends match too.
awk 'BEGIN {
  print "\nIgnored interfaces: 50000" >> "expected"
  for (port = 0; port < 50000; port++) {
    printf "I%d,r%d,vlan%d,192.168.1.1/24\n", port % 1000, port % 1000, port >> "interfaces"
    printf "  r%d vlan%d (I%d)\n", port % 1000, port, port % 1000 >> "expected"
  }
}'
code=0
"$PROGRAM" --ignore 'vlan*,a*' --segments segments interfaces records > out || code=$?
test "$code" = 1
cmp expected out
