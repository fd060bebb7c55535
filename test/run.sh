#!/bin/sh
# Runs the built program, $PROGRAM, in an empty folder.
set -eu

printf 'island,device,interface,address\nNevis,nev,e0,10.0.0.0/31\nSaba,sab,e0,10.0.0.1/31\n' > in
echo link,a_device,a_interface,b_device,b_interface,segments,protects > records
code=0
"$PROGRAM" in records > out || code=$?
test "$code" = 1
grep -qx 'Undocumented links: 1' out
