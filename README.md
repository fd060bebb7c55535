# cablelinks

Rebuilds an undersea network's links from the addresses on its equipment, and compares them with the
records of which segments carry them. It reports orphaned ends and other faults, undocumented links,
stale records, backups that share a segment with the links they protect, and the islands that one
break would cut off. Addresses are read by Go's net/netip, in a sandbox.

Build it with Go 1.23 or later and a C compiler installed, and try the example:

    stet release -o out/cablelinks
    out/cablelinks example/interfaces.csv example/records.csv
    out/cablelinks --hub Guadeloupe example/interfaces.csv example/records.csv

Ship the whole of out/. The first run prints [example/report.txt](example/report.txt), which ends:

    Backups that can't be relied on: 1
      PTP-MNI, for ANU-MNI: both run over Montserrat spur

    Islands with no documented way to Antigua: 1
      Dominica is cut off already

    Breaks that cut islands off from Antigua: 2
      Montserrat spur
        cuts off Montserrat
      Narrows
        may cut off Nevis, leaving only undocumented ways

"Cut off" means from the hub: the island that `--hub` names, or else the one that's linked to the most
others. The exit code is 0 if there's nothing to mend, 1 if there is, 2 for input that can't be used,
and 3 if the report couldn't be written.

## The two files
Both are CSV in UTF-8, with a header. Columns may be in any order, and others are ignored. Names are
compared without regard to case, typography or invisible characters.

**Interfaces** has a row for each address, so an interface that runs IPv4 and IPv6 has two. Ends are
paired on a /30, /31, /126 or /127.

    island,device,interface,address
    Antigua,anu-r1,xe-2,10.20.0.8/31
    Montserrat,mni-r1,xe-0,10.20.0.9/31

**Records** has a row for each link on the drawings. `segments` lists all that carry it, and
`protects` lists the links that it's a backup for, each with semicolons between the names. If a route
isn't known, leave `segments` empty: any word there, even "unknown", is taken as a segment's name.

    link,a_device,a_interface,b_device,b_interface,segments,protects
    ANU-MNI,anu-r1,xe-2,mni-r1,xe-0,East 1; Montserrat spur,
    PTP-MNI,ptp-r1,xe-2,mni-r1,xe-1,East 2; Montserrat spur,ANU-MNI

## What's proved
These take the addresses as Go has read them, and the names as they've been matched.
- Every interface is in exactly one link or one fault.
- No third interface has an address in a subnet that a link is reported on, and the link's two
  addresses in it have the same mask.
- When a backup is compared with a link that it protects, exactly the segments that they share are
  found. It passes only if both links were found on the equipment, with known routes.
- For a given break, a group of islands away from the hub is cut off if the broken segment carries
  every link that leaves the group, however many there are. The group is never safe unless one of
  those links is recorded as avoiding the segment. An island that such links join to the hub is safe.

## What's only tested
- That good ends are paired, and that the islands named for each segment are the right ones. Both are
  compared with plain models on generated networks.
- The Go code, reading the files, matching names, which fault is named, matching records to links,
  going through every backup, choosing the hub, the report's words and the exit codes.
- Size: test/large.sh runs 100,000 interfaces on 1,000 segments in a few seconds. The time for breaks
  grows with the number of segments times the number of links.
