#!/bin/sh
# Runs the built program, $PROGRAM, in an empty folder.
set -eu

printf 'island,device,interface,address\nNevis,nev,e0,10.0.0.0/31\nSaba,sab,e0,10.0.0.1/31\n' > in
"$PROGRAM" in > out
grep -qx 'Links: 1' out
