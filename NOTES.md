# Notes

## Open questions
None.

## Rules that must always hold
1. Every interface appears exactly once: in a link, in a fault, or among the ignored interfaces.
2. Three ends on a point-to-point subnet are never guessed into a pair, even if one is padded with
   zeros, or is ignored.
3. Two correctly set ends are always paired, on a two-address subnet too, and two ends whose masks
   differ never are.
4. Two links that share a segment never count as protection for each other against its loss.
5. No island that one break would cut off is left out of the report, and a link whose route nobody
   recorded is never trusted to survive a break.
6. Repeating a file's header between its rows changes neither the report nor the exit code.
7. A backup for a link between two islands passes only if, whichever one of that link's segments
   breaks, a way through the backup survives.
8. With a list of segments, a link is documented, or trusted to survive a break, only if all of its
   segments are listed and they join its two islands.
9. Giving a list never makes a reported backup pass, or turns exit code 1 into 0.
10. An island is called isolated by a segment exactly when the list joins it to the hub with that
    segment, and not without it.
11. Ignoring never takes a link out of the report.
12. A link is documented only if its record names a segment, or says `land` within one island.
13. A line with enough commas for a row is never silently merged with another such line.
14. A backup is checked against exactly the links that its record names.

## Other rules
Pairing:
- An address belongs to any small subnet that it lies in, whatever its own mask. So a /24 or a /32
  opposite a /30 is a mismatch, and beside a good pair it's a third end.
- A wide mask claims no other addresses, so one mistyped /24 spoils only its own link.
- A /30 that overlaps a /31 takes in its ends. The same goes for a /126 and a /127.
- A /30's first and last addresses are faults, and so is a /126's first. A /31 or a /127 has none.
- The same address at both ends is a fault, and so are two ends on one device.
- There's one address space: a subnet that's reused elsewhere, as in another VRF, has too many ends.
- An interface with several addresses is in a link only if all of its small subnets pair it with the
  same far end. Otherwise it's in one fault with every interface that those subnets tie it to. Its
  addresses outside any small subnet, such as fe80::1/64, are ignored, even if their masks differ
  from the far end's.
- A loopback or a LAN port is a fault, unless it's ignored.
- A missing or unreadable address is a fault of its interface, and doesn't stop the run. An address
  that's a word of an unreadable cell, such as one with no mask or a dotted one, is still an end of
  the small subnet that it lies in. It has no mask, so it never makes a link.
- A repeated row counts once.

Names:
- Two names are the same if they differ only in case, in the kind or number of spaces between their
  words, in invisible characters, or in typography: the kind of dash or quote, the spaces beside a
  quote, a ligature, a full-width or raised character, or how an accent is encoded. Any other
  difference makes another name, so "East1" isn't "East 1", and nor is one with a look-alike letter
  from another alphabet.
- A cell or a name that has only spaces and invisible characters is empty.

Ignoring:
- Two ends that are left of three or more are a fault for that reason only where they'd otherwise be a
  link on that subnet, or on a /31 or /127 inside it. If something else is wrong, the fault is just that.
- A space before the last star counts, so `port *` matches "port 1", but not "port1" or "port".
- A full-width comma or star in `--ignore` is a comma or a star.
- A file whose interfaces are all ignored still has islands, so it gets a report.

Records:
- A record matches the link between its two interfaces, in either order. Otherwise it's stale, and
  connects no islands.
- `land` is compared as a name, so "LAND" is land, but "(land)" and "over land" are segments. A link,
  an island or a junction may be named Land.
- With no list, any segment name but a stand-in is believed, so a backup over "East1" or "ask Marie"
  can pass as protection for a link over "East 1".
- With a list, a link is also undocumented if its record has segments that aren't listed, that don't
  join its islands, or that can't be reached from them. It gets the first of those reasons.
- Semicolons, commas and line breaks in a cell separate names, even full-width ones. Spaces, tabs and
  slashes don't.

Backups:
- A backup gets the first reason that applies: a shared segment, even if either record is stale; its
  own stale record or unknown route; the same of the protected link; no way; segments on every way.
- With no way, the islands are named in the order that "Documented links" shows. Segments on every way
  are named in the order of the protected link's record.

Breaks:
- An island's devices are joined to each other by land.
- A break is listed only with the islands that it makes worse off. Those that are cut off already, or
  depend on undocumented links already, have a list of their own.
- If several islands are linked to the most others, the hub is the first of them in the file.

The list of segments:
- An end that isn't an island of the interfaces file is a junction, so a misspelled island is one too.
- A route may pass through an island, whatever equipment is there.
- An isolated island is something to mend, though another section always has a finding too. A segment
  with no documented link isn't, and that includes one that only stale records name.

Refused, with exit code 2:
- A needed column that's missing or repeated, or a row that isn't blank and has too many or too few
  cells.
- A row that may have swallowed another, even if it's a header. Its lines end at line feeds, as they do
  for line numbers. A quote that's never closed, or has text after it, is refused as broken CSV.
- A byte order mark before the opening quote of a row that isn't a header.
- An empty name or a device on two islands, even in a row that `--ignore` matches, or a file with no
  interfaces.
- Two records with the same name or the same two ends.
- A separator in a link's name, whether or not the link is protected. A line break before or after the
  name is trimmed, as a space is.
- A stand-in for a segment: a name with a question mark, one with no letter or digit, or a word such
  as "TBD", "unknown", "none" or "NA". src/records.stet lists the words.
- In the list: a stand-in in any column, even for an end that's an island of the interfaces file, a
  separator in a segment's name, a segment named `land`, or one that's listed again with other ends.
  An end's name may have a separator.
- A `protects` that names no record, or its own. A `--hub` that no interface is on.
