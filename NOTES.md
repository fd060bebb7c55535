# Notes

## Rules that must always hold
1. Every interface appears exactly once: in a link, in a fault, or among the ignored interfaces.
2. Three ends on a point-to-point subnet are never guessed into a pair, even if one is padded with
   zeros, or is ignored.
3. Two correctly set ends are always paired, on a two-address subnet too, and ignoring never takes
   their link out. Two ends whose masks differ are never paired.
4. A link is documented, or trusted to survive a break, only if its record names a segment, or says
   `land` within one island. With a list, all of its segments must be listed, and join its two islands.
5. Two links that share a segment never count as protection for each other against its loss.
6. A backup is checked against exactly the links that its record names.
7. A backup for a link between two islands passes only if, whichever one of that link's segments
   breaks, a way through the backup survives.
8. No island that one break would cut off is left out of the report.
9. An island is called isolated by a segment exactly when the list joins it to the hub with that
   segment, and not without it.
10. Giving a list never makes a reported backup pass, or turns exit code 1 into 0.
11. Repeating a file's header between its rows changes neither the report nor the exit code.
12. A line with enough commas for a row is never silently merged with another such line.

## Other rules
Pairing:
- An address belongs to any small subnet that it lies in, whatever its own mask. So a /24 or a /32
  opposite a /30 is a mismatch, and beside a good pair it's a third end.
- A wide mask claims no other addresses, so one mistyped /24 spoils only its own link.
- A /30 that overlaps a /31 takes in its ends. The same goes for a /126 and a /127.
- A /30's first and last addresses are faults, and so is a /126's first. A /31 or a /127 has none.
- There's one address space: a subnet that's reused elsewhere, as in another VRF, has too many ends.
- An interface that makes no link is in one fault with every interface that its small subnets tie it to.
- An address that's a word of an unreadable cell, such as one with no mask or a dotted one, is still an
  end of the small subnet that it lies in.
- A repeated row counts once.

Names:
- Two names are the same if they differ only in case, in the kind or number of spaces between their
  words, in invisible characters, or in typography: the kind of dash or quote, the spaces beside a
  quote, a ligature, a full-width or raised character, or how an accent is encoded. Any other
  difference makes another name, so "East1" isn't "East 1".
- A cell or a name that has only spaces and invisible characters is empty.
- Full-width semicolons and commas separate names too. Spaces, tabs and slashes don't. A line break
  before or after a name is trimmed, as a space is.
- `land` is compared as a name, so "LAND" is land, but "(land)" is a segment. A link, an island or a
  junction may be named Land.

Ignoring:
- Two ends that are left of three or more are a fault for that reason only where they'd otherwise be a
  link on that subnet, or on a /31 or /127 inside it. If something else is wrong, the fault is just that.
- A space before the last star counts, so `port *` matches "port 1", but not "port1" or "port".
- A full-width comma or star in `--ignore` is a comma or a star.
- A file whose interfaces are all ignored still gets a report.

Backups:
- A backup gets the first reason that applies: a shared segment, even if either record is stale; its
  own stale record or unknown route; the same of the protected link; no way; segments on every way.
- With no way, the islands are named in the order that "Documented links" shows. Segments on every way
  are named in the order of the protected link's record.

Breaks:
- An island's devices are joined to each other by land.
- A stale record connects no islands.
- If several islands are linked to the most others, the hub is the first of them in the file.

The list of segments:
- A route may pass through an island, whatever equipment is there.
- An end's name may have a separator. It can't be a stand-in, even if an island has that name.

Refused, with exit code 2:
- A needed column that's missing or repeated.
- Broken CSV, which includes a row that isn't blank and has too many or too few cells, and a byte order
  mark before the opening quote of a row that isn't a header.
- Even a header, if it may have swallowed a row. For that check, lines end at line feeds, as they do for
  line numbers.
- An empty name or a device on two islands, even in a row that `--ignore` matches.
- A file with no interfaces, or a `--hub` that no interface is on.
- Two records with the same name, or a `protects` that names no record, or its own.
- As a stand-in, any name with a question mark, one with no letter or digit, or a word such as "none" or
  "NA". src/names.stet lists the words.
