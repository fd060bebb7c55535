# cablelinks

Rebuilds an undersea network's links from the addresses on its equipment, and compares them with the
records of which segments carry them. It reports orphaned ends and other faults, undocumented links,
stale records, backups that share a segment with the links they protect or lead nowhere, and the
islands that one break would cut off. Addresses are read by Go's net/netip, in a sandbox.

Build it with Go 1.23 or later and a C compiler installed, and try the example:

    stet release -o out/cablelinks
    out/cablelinks example/interfaces.csv example/records.csv
    out/cablelinks --hub Guadeloupe example/interfaces.csv example/records.csv
    out/cablelinks --segments example/segments.csv example/interfaces.csv example/records.csv

Ship the whole of out/. The first run prints [example/report.txt](example/report.txt), which ends:

    Backups that can't be relied on: 1
      PTP-MNI, for ANU-MNI: both run over Montserrat spur

    Islands with no documented way to Antigua: 1
      Dominica is cut off already

    Breaks that cut islands off from Antigua: 2
      Montserrat spur
        cuts off Montserrat
      Narrows
        may cut off Nevis, leaving only undocumented ways

"Cut off" means from the hub: the island that `--hub` names, or else the one that's linked to the most
others. The exit code is 0 if there's nothing to mend, 1 if there is, 2 for input that can't be used,
and 3 if the report couldn't be written.

## The two files
Both are CSV in UTF-8, with a header. Columns may be in any order, and others are ignored. Names are
compared without regard to case, typography or invisible characters.

Either file may be several exports joined end to end. A repeated header is skipped, even if it's quoted
or begins with a byte order mark. One that has the needed headings in other columns is refused.

Two ditto marks (`"`) would make one cell of all that's between them. So a row that runs over several
lines is refused if two of those lines each have enough commas for a whole row, quoted or not. Enough is
one fewer than the header has columns. A real note with that many commas is refused too, so take some
out, or put the note on one line.

**Interfaces** has a row for each address, so an interface that runs IPv4 and IPv6 has two. Ends are
paired on a /30, /31, /126 or /127.

    island,device,interface,address
    Antigua,anu-r1,xe-2,10.20.0.8/31
    Montserrat,mni-r1,xe-0,10.20.0.9/31

An IPv4 address with leading zeros is a fault, and never makes a link. But its four numbers are read
in decimal, so 010.000.000.006 still counts as an end at 10.0.0.6, and spoils a pair there. No other
mistyping is guessed at: 10.0.0.6x or 10.0.06 is a fault of its own, and isn't seen as a third end.

**Records** has a row for each link on the drawings. `segments` lists all that carry it, and
`protects` lists the links that it's a backup for, each with semicolons between the names. Commas and
line breaks separate names too, so a link's name that has any of the three is refused. If a route isn't
fully known, leave `segments` empty. The usual stand-ins, such as "TBD", "unknown" and "?", are refused,
but any other word there except `land` is taken as a segment's name.

    link,a_device,a_interface,b_device,b_interface,segments,protects
    ANU-MNI,anu-r1,xe-2,mni-r1,xe-0,East 1; Montserrat spur,
    PTP-MNI,ptp-r1,xe-2,mni-r1,xe-1,East 2; Montserrat spur,ANU-MNI

Write `land` for a link within one island that no segment carries. It survives every break. With an
empty cell, such a link is undocumented like any other, and its route is unknown. `land` is never a
segment, so `land; North` is just `North`, and between two islands `land` alone documents nothing.

A backup may be one hop of a longer *way*. A way leads from one of the protected link's islands to the
other, over documented links alone, includes the backup, and visits no island twice. A backup is
reported if it's on no way, or if one of the protected link's segments is on every way. Different ways
may avoid different segments. A protected link within one island needs no way.

## The list of segments
Routes are believed as written, unless `--segments FILE` lists the real segments. That file is read
like the other two. An end is an island of the interfaces file, or else a junction, such as a branching
unit. Segments meet where they have an end in common, and run both ways. This is
[example/segments.csv](example/segments.csv):

    segment,a_end,b_end
    North,Antigua,St Kitts
    West,St Kitts,Guadeloupe
    East 1,Antigua,BU 1
    East 2,BU 1,Guadeloupe
    Montserrat spur,BU 1,Montserrat
    Narrows,St Kitts,Nevis
    South,Guadeloupe,Dominica

A segment may be listed again with the same ends, but not with others. Empty names and stand-ins are
refused, and so is a segment that's named `land`, or has a separator, such as a semicolon, in its name.

A link is then undocumented, and its route unknown, if its record:

1. names segments that aren't listed,
2. has segments that don't lead from one of the link's islands to the other, or
3. has stray segments, which its other segments don't join to those islands.

The segments may be in any order, and a branch that joins the route is fine. A link within one island
is checked too, unless it runs over land. Stale records aren't checked. A segment that a backup and its
protected link both name is still reported as shared, listed or not.

The report gains two sections. The first goes by the list alone, and shows where rerouting can't help.
The second never affects the exit code. For the example, they are:

    Breaks that leave no cable to Antigua: 3
      Montserrat spur
        isolates Montserrat
      Narrows
        isolates Nevis
      South
        isolates Dominica

    Segments with no documented link: 1
      South

## Ignoring loopbacks and LAN ports
A loopback or a management port is a fault, since it has no far end. `--ignore` leaves them out by name:

    out/cablelinks --ignore 'lo0,mgmt*' example/all_interfaces.csv example/records.csv

The names have commas between, apply on every device, and are compared as other names are. One that
ends in `*` matches each interface whose name begins with the rest. Any other star is an ordinary
character. A name may match nothing, but an empty one or a lone `*` is refused. The option may be
repeated, and all of its names count. A second `--hub` or `--segments` is refused.

An interface that's in a link without the option stays in it, whatever its name. Any other that matches
is ignored, even if its address is missing or unreadable. The report and the exit code are then as if
its rows had been deleted, except that:

- Its island is still an island, and can be the hub. The order of islands and the spelling of names
  come from the whole file.
- A record that names it is stale, with a line such as `anu-r1 lo0 is ignored`.
- Three ends are still never guessed into a pair. Two that would be a link but for an ignored third
  are a fault: `more than two ends on 10.20.0.24/30, counting ignored interfaces`. A run without the
  option shows all three.
- The report ends with one more section, which never affects the exit code:

      Ignored interfaces: 2
        anu-r1 lo0 (Antigua)
        anu-r1 mgmt0 (Antigua)

## What's proved
The proofs cover the steps that work out the findings. Reading the files, matching names, passing the
options and results from step to step, and printing the report are only tested. The proofs cover runs
that finish, and don't rule out a crash.

They also take the files at their word. With no list of segments, a misspelled segment counts as another
one, so it can hide a shared cable even in a run that exits with 0.

Links:
- Every interface appears exactly once: in a link, in a fault, or among the ignored interfaces.
- Without `--ignore`, two interfaces are a link exactly when they're *correctly set*:
  - They're on different devices, all their addresses could be read, and they share a small subnet.
  - Each small subnet that either is in has just two addresses, one from each of them. The two are
    different, aren't reserved, and have the same mask.
- In each subnet that a link is reported on, both ends have an address with that subnet's mask. No
  third interface has an address there, not even an ignored one. Recognizing a mistyped address as a
  third end is only tested.

Ignoring:
- Ignoring never takes a link out. If it adds a link, that link's ends are correctly set once the
  ignored addresses are left out.
- An interface is ignored exactly when its name matches and it's in no link without the option. Which
  names match is only tested.

Routes:
- A link gets its route only from a record that names both of its ends.
- A link is documented only if its record names a segment, or says `land` within one island. Telling
  `land` from a segment's name is only tested.
- A link's route is unknown in just three cases: it has no such record; its record has no segments, and
  isn't one of `land` within one island; or its record fails one of the three checks against the list
  of segments.
- So with a list, a link is documented, or trusted to survive a break, only if all of its segments are
  listed and they join its two islands.
- A record is stale exactly when no link has its two ends.

Backups:
- Every segment that a backup shares with a link that it protects is found, and no other is called
  shared.
- A backup passes only if it shares no segment with the protected link, both links are on the
  equipment, and both routes are known.
- A backup for a link between two islands passes only if, whichever one of that link's segments
  breaks, a way through the backup survives. For a link within one island, nothing checks that the
  backup could carry its traffic.

Breaks, for the islands of the interfaces file:
- If a break leaves an island no path of links to the hub, the island is named as cut off, either by
  that break or already.
- If every path that's left uses an undocumented link, the island is named as at risk, and not as cut
  off.
- If a path of documented links is left, the island isn't named for that break.
- An island is called isolated by a segment exactly when the list joins it to the hub with that
  segment, and not without it. No junction is called isolated.

The exit code:
- A run that reads the files exits with 0 only if there's no fault, undocumented link or stale
  record, every backup passes, and after any one break every island still reaches the hub over
  documented links. An ignored interface isn't a fault, however it's set.
- Giving a list never turns exit code 1 into 0. That relies on no two records having the same ends, and
  refusing those is only tested.

## What's only tested
- Reading the files, the Go code, and matching names, which includes looking up the interfaces that a
  record names. Every space and invisible character in Unicode is tried in a name.
- Looking up a segment in the list, which of the three reasons a record is given, which segments have
  no documented link, the order of the last two sections, and that a list never makes a reported
  backup pass. These are tried on generated networks, and compared with a plain model.
- Which names `--ignore` matches or refuses, and that the rest of the report is as if the ignored rows
  had been deleted. On generated files, the links and faults are compared with those of a file that
  does have them deleted.
- That a backup is checked against exactly the links that its record names. Every separator is tried
  in a link's name.
- That two lines with enough commas for a row are never read as one row. Stray quotes and long notes
  are tried on generated files.
- That every `--ignore` counts, and that the other options can't be repeated.
- That repeating a header changes neither the report nor the exit code.
- Refusing stand-ins such as "TBD", and finding the addresses in a cell that can't be read whole, even
  those that are padded with zeros.
- That the small subnets are the /30, /31, /126 and /127, which the proofs take as a definition.
  Pairing is compared with a plain model, on generated IPv4 and IPv6 addresses.
- That a backup with all the ways that it needs does pass, and which reason is given for one without
  them. The printed reasons are compared with a model that tries every way, on generated networks.
- That the findings all reach the report. On generated files, the printed text is checked for each
  interface appearing once, each shared segment, and each island that a break may cut off.
- Which fault is named, what became of a stale record's ends, which island is the hub, that a break
  lists only the islands that it makes worse off, that a sound network does exit with 0, and the
  other exit codes.
- Size: test/large.sh runs 100,000 interfaces on 1,000 segments in a few seconds, with a list and
  without, and with 50,000 more to ignore. It also runs a mesh of 100 islands whose 1,000 links are all
  backups for each other. test/backups.sh runs a ring of 1,000 islands, with 50,000 links and 1,000
  backups across it, in a few seconds too, and other shapes in which every link is a backup.

## How the time grows
This is measured, and not proved.
- Each segment is broken in turn. So the time for breaks and for ways grows roughly with the number of
  segments times the size of the network: its islands, its links and the total length of their routes.
- Each backup is then checked against each segment of each link that it protects. One check takes at
  most a step for each island, and one for each segment of the backup's own route.
- The time for isolated islands grows with the square of the number of listed segments.
