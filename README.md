# cablelinks

A cable operator's drawings drift away from what's set on its equipment. This command rebuilds an
undersea network's links from the addresses on the equipment, and compares them with the records of
which segments of cable carry them. It shows where the two differ, which backups can't be relied on, and
which islands one break would cut off. Addresses are read by Go's net/netip, in a sandbox.

## Running it
You need Stet, Go 1.23 or later, and a C compiler. Build the program, and run it on the example:

    stet release -o out/cablelinks
    out/cablelinks example/interfaces.csv example/records.csv

The first file has the addresses from the equipment, and the second has the records from the drawings.
The run prints [example/report.txt](example/report.txt). To use the program elsewhere, copy all of out/.

| Option | What it does |
|-|-|
| `--hub ISLAND` | Chooses the *hub*, which is the island that all the others have to reach. |
| `--segments FILE` | Checks each record's route against [a list of the real segments](#the-list-of-segments). |
| `--ignore NAMES` | Leaves out [loopbacks and LAN ports](#ignoring-loopbacks-and-lan-ports). It's the only option that may be repeated. |

The hub is normally the island that's linked to the most others. This run chooses another:

    out/cablelinks --hub Guadeloupe example/interfaces.csv example/records.csv

| Exit code | What it means |
|-|-|
| 0 | Nothing was found to mend. Read the [limits](#limits) before you rely on that. |
| 1 | The report has something to mend. |
| 2 | A file or an option can't be used, and a message says why. |
| 3 | The report couldn't be written. |

## Reading the report
Every report has seven sections, and the options can add three more. Each heading ends with its number
of entries, or with "none". Every entry is something to mend, except under "Documented links",
"Segments with no documented link" and "Ignored interfaces". The entries below are from the example.

### Documented links
    ANU-MNI over East 1, Montserrat spur
      anu-r1 xe-2 (Antigua) - mni-r1 xe-0 (Montserrat) on 10.20.0.8/31

A *link* is two interfaces that are correctly set as the two ends of a *small subnet*, which is a /30,
/31, /126 or /127. It's documented if a record names both of its ends and gives its *route*, the
segments that carry it. The entry shows the record's name and the route, and then the ends and subnets.

### Undocumented links
    anu-r1 xe-3 (Antigua) - nev-r1 xe-1 (Nevis) on 10.20.0.14/31

These links are on the equipment, but their routes are unknown, so they aren't trusted to survive any
break. If one has a record, a second line says why that isn't enough, as in `its record, Spare, has no
segments`.

### Faults
    mismatched masks on 10.20.0.16/30
      ptp-r1 xe-3 (Guadeloupe) 10.20.0.17/30
      dom-r1 xe-0 (Dominica) 10.20.0.18/29

These interfaces make no link. Each entry says what's wrong, and lists the interfaces with their
addresses. An "orphaned end" is alone on its subnet. If a subnet has "more than two ends", all of them
are in the fault, since the program never guesses which two were meant.

### Stale records
    PTP-DOM
      ptp-r1 xe-3 is in a fault
      dom-r1 xe-0 is in a fault

The equipment has no link between the two ends that each of these records names. The entry says what
became of each end.

### Backups that can't be relied on
    PTP-MNI, for ANU-MNI: both run over Montserrat spur

A backup is reported if it shares a segment with the link that it protects, or if either of the two has
a stale record or an unknown route.

It also has to lead to the right place, though it may be just one hop of a longer *way*. A way leads
from one of the protected link's islands to the other, over documented links alone, includes the backup,
and visits no island twice. A backup is reported if it's on no way, or if one of the protected link's
segments is on every way. Different ways may avoid different segments. A protected link within one
island needs no way.

### Islands with no documented way to the hub
    Dominica is cut off already

Even with nothing broken, these islands either can't reach the hub or need an undocumented link to do so.

### Breaks that cut islands off from the hub
    Montserrat spur
      cuts off Montserrat
    Narrows
      may cut off Nevis, leaving only undocumented ways

Each entry is a segment, with the islands that its break would make worse off. It "cuts off" those that
would have no path of links to the hub. It "may cut off" those whose paths would all need an
undocumented link, which might run over the same segment.

### Breaks that leave no cable to the hub
    Narrows
      isolates Nevis

This section comes with `--segments`, and goes by that list alone. Every chain of cables from these
islands to the hub includes the segment, so rerouting links can't help them.

### Segments with no documented link
    South

This section also comes with `--segments`. These segments are listed, but are in no documented link's
route, so they may be spare.

### Ignored interfaces
    anu-r1 lo0 (Antigua)

This section comes with `--ignore`, and lists the interfaces that were left out.

## The files
All three files are read in the same way.
- Each is CSV in UTF-8, with a header. Its columns may be in any order, and other columns are ignored.
- Names are compared without regard to case, typography or invisible characters.
- A file may be several exports joined end to end. A repeated header is skipped, even if it's quoted or
  begins with a byte order mark. One that has the needed headings in other columns is refused.
- Two ditto marks (`"`) would make one cell of all that's between them. So a row that runs over several
  lines is refused if two of those lines each have enough commas for a whole row, quoted or not. Enough
  is one fewer than the header has columns. A real note with that many commas is refused too, so take
  some out, or put the note on one line.

### The interfaces
    island,device,interface,address
    Antigua,anu-r1,xe-2,10.20.0.8/31
    Montserrat,mni-r1,xe-0,10.20.0.9/31

This file has a row for each address, so an interface that runs IPv4 and IPv6 has two.

An IPv4 address with leading zeros is a fault, and never makes a link. But its four numbers are read in
decimal, so 010.000.000.006 still counts as an end at 10.0.0.6, and spoils a pair there.

### The records
    link,a_device,a_interface,b_device,b_interface,segments,protects
    ANU-MNI,anu-r1,xe-2,mni-r1,xe-0,East 1; Montserrat spur,
    PTP-MNI,ptp-r1,xe-2,mni-r1,xe-1,East 2; Montserrat spur,ANU-MNI

This file has a row for each link on the drawings, with its two ends in either order. `segments` lists
all that carry the link, and `protects` lists the links that it's a backup for. Put semicolons between
the names. Commas and line breaks separate names too, so a link's name that has any of the three is
refused.

If a route isn't fully known, leave `segments` empty. The usual stand-ins, such as "TBD", "unknown" and
"?", are refused, but any other word there except `land` is taken as a segment's name.

Write `land` for a link within one island that no segment carries. It survives every break. With an
empty cell, such a link is undocumented like any other. `land` is never a segment, so `land; North` is
just `North`, and between two islands `land` alone documents nothing.

### The list of segments
Routes are believed as written, unless you give a list of the real segments:

    out/cablelinks --segments example/segments.csv example/interfaces.csv example/records.csv

The list has a row for each segment, such as these from [the example's](example/segments.csv):

    segment,a_end,b_end
    East 1,Antigua,BU 1
    East 2,BU 1,Guadeloupe
    Montserrat spur,BU 1,Montserrat

An end is an island of the interfaces file, or else a *junction*, such as a branching unit. Segments
meet where they have an end in common, and run both ways. A segment may be listed again with the same
ends, but not with others. Empty names and stand-ins are refused in every column, and so is a segment
that's named `land`, or has a separator, such as a semicolon, in its name.

With a list, a link is also undocumented in these cases, and the report gives the first that applies:

1. Its record names segments that aren't listed.
2. The record's segments don't lead from one of the link's islands to the other.
3. The record has stray segments, which its other segments don't join to those islands.

The segments may be in any order, and a branch that joins the route is fine. A link within one island is
checked too, unless it runs over land. Stale records aren't checked. A segment that a backup and its
protected link both name is still reported as shared, listed or not.

## Ignoring loopbacks and LAN ports
A loopback or a management port is a fault, since it has no far end. `--ignore` leaves them out by name.
This is the example's network again, from an export that has one of each:

    out/cablelinks --ignore 'lo0,mgmt*' example/all_interfaces.csv example/records.csv

The names have commas between them, apply on every device, and are compared as other names are. One that
ends in `*` matches each interface whose name begins with the rest. Any other star is an ordinary
character. A name may match nothing, but an empty one or a lone `*` is refused. If you repeat the
option, all of its names count.

An interface that's in a link without the option stays in it, whatever its name. Any other that matches
is ignored, even if its address is missing or unreadable. The rest of the report and the exit code are
then as if its rows had been deleted, with three exceptions:

- Its island is still an island, and can be the hub. The order of islands and the spelling of names
  come from the whole file.
- A record that names it is stale, with a line such as `anu-r1 lo0 is ignored`.
- Three ends are still never guessed into a pair. Two that would be a link but for an ignored third
  are a fault: `more than two ends on 10.20.0.24/30, counting ignored interfaces`. A run without the
  option shows all three.

## Limits
The program takes the files at their word. These mistakes can go unreported:
- With no list, a misspelled or look-alike name is a segment of its own, and so is `S2/S1`, `same as L1`
  or `over land`. Any of them can hide a shared cable, even in a run that exits with 0.
- `--ignore` hides a broken link that has no record, if both of its ends match.
- A link within one island can be "protected" from another island, since nothing checks that its backup
  could carry its traffic.
- An island that's missing from the export, or misspelled in the list, is taken for a junction.
- A link's wide addresses aren't compared, so a /64 opposite a /112 isn't called a mismatch.
- A stray quote that opens in the header, and closes in an earlier column of the last row, can swallow
  every row unnoticed.

These are reported as faults, but the rest of the report may mislead:
- Dotted masks, such as 255.255.255.252, aren't read, so an end that has one makes no link.
- No mistyping of an address but leading zeros is guessed at. `inet addr:10.0.0.2`, `10.0.0.6x` or
  `10.0.06` is a fault of its own, and isn't seen as a third end.
- A /127 on just one end, an unreadable address or a row with no address spoils a good IPv4 link on that
  interface, so its island may be called cut off.

A large network takes longer. This is measured, and not proved:
- Each segment is broken in turn. So the time for breaks and for ways grows roughly with the number of
  segments times the size of the network: its islands, its links and the total length of their routes.
- Each backup is then checked against each segment of each link that it protects. One check takes at
  most a step for each island, and one for each segment of the backup's own route.
- The time for isolated islands grows with the square of the number of listed segments.

## What's proved, and what's only tested
The proofs cover the steps that work out the findings. Reading the files, matching names, passing the
options and results from step to step, and printing the report are only tested. The proofs cover runs
that finish, and don't rule out a crash. `stet prove` checks them, and `stet test --scripts` runs the
tests.

### Links and faults
**Proved**
- Every interface appears exactly once: in a link, in a fault, or among the ignored interfaces.
- Without `--ignore`, two interfaces are a link exactly when they're *correctly set*:
  - They're on different devices, all their addresses could be read, and they share a small subnet.
  - Each small subnet that either is in has just two addresses, one from each of them. The two are
    different, aren't reserved, and have the same mask.
- In each subnet that a link is reported on, both ends have an address with that subnet's mask. No
  third interface has an address there, not even an ignored one.

**Only tested**
- The Go code reads addresses, and finds them in a cell that can't be read whole, even if they're padded
  with zeros. That's how a mistyped address counts as a third end.
- The small subnets are the /30, /31, /126 and /127, which the proofs take as a definition. Pairing is
  compared with a plain model, on generated IPv4 and IPv6 addresses.
- A fault names the right problem.

### Ignoring
**Proved**
- Ignoring never takes a link out. If it adds a link, that link's ends are correctly set once the
  ignored addresses are left out.
- An interface is ignored exactly when its name matches and it's in no link without the option.

**Only tested**
- The right names match or are refused, and every `--ignore` counts.
- The rest of the report is as if the ignored rows had been deleted. On generated files, the links and
  faults are compared with those of a file that does have them deleted.

### Routes and records
**Proved**
- A link gets its route only from a record that names both of its ends.
- A link is documented exactly when that record says only `land` within one island, or names segments
  that pass the three checks against the list, if there is one.
- So with a list, a link is trusted to survive a break only if all of its segments are listed and they
  join its two islands.
- A record is stale exactly when no link has its two ends.

**Only tested**
- `land` is told from a segment's name, and stand-ins such as "TBD" are refused.
- The interfaces that a record names are found, and a stale record says what became of them.
- Segments are found in the list, a record that fails a check gets the right reason, and the segments
  with no documented link are named. These are compared with a plain model, on generated networks.

### Backups
**Proved**
- Every segment that a backup shares with a link that it protects is found, and no other is called
  shared.
- A backup passes only if it shares no segment with the protected link, both links are on the
  equipment, and both routes are known.
- A backup for a link between two islands passes only if, whichever one of that link's segments breaks,
  a way through the backup survives.

**Only tested**
- A backup is checked against exactly the links that its record names. Every separator is tried in a
  link's name.
- A backup that has all the ways that it needs does pass, and one without them gets the right reason.
  This is compared with a model that tries every way, on generated networks.
- A list never makes a reported backup pass.

### Breaks
**Proved,** for the islands of the interfaces file
- If a break leaves an island no path of links to the hub, the island is named as cut off, either by
  that break or already.
- If every path that's left uses an undocumented link, the island is named as at risk, and not as cut
  off.
- If a path of documented links is left, the island isn't named for that break.
- An island is called isolated by a segment exactly when the list joins it to the hub with that
  segment, and not without it. No junction is called isolated.

**Only tested**
- The right island is the hub.
- A break lists only the islands that it makes worse off.

### The exit code
**Proved**
- A run that reads the files exits with 0 only if there's no fault, undocumented link or stale record,
  every backup passes, and after any one break every island still reaches the hub over documented
  links. An ignored interface isn't a fault, however it's set.
- Giving a list never turns exit code 1 into 0, so long as no two records have the same ends.

**Only tested**
- Two records with the same ends are refused, and so is a second `--hub` or `--segments`.
- A sound network does exit with 0, and the other exit codes are as described.

### Reading, printing and size
**Only tested**
- The files are read and names are matched as described. Every space and invisible character in Unicode
  is tried in a name.
- Repeating a header changes neither the report nor the exit code.
- Two lines with enough commas for a row are never read as one row. Stray quotes and long notes are
  tried on generated files.
- The findings all reach the report, and its sections are in order. On generated files, the printed text
  is checked for each interface appearing once, each shared segment, and each island that a break may
  cut off.
- Large networks take a few seconds. test/large.sh runs 100,000 interfaces on 1,000 segments, with a
  list and without, and with 50,000 more to ignore. It also runs a mesh of 100 islands whose 1,000 links
  are all backups for each other. test/backups.sh runs a ring of 1,000 islands, with 50,000 links and
  1,000 backups across it, and other shapes in which every link is a backup.
