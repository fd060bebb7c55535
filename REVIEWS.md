# Reviews

## 2027-01-07, at 8d6d05f
**No bug found.**

### Tried
- 10,000 random networks against a separate model, which uses Python's `ipaddress` and tries every
  way. They mixed IPv4, IPv6, bad masks, repeated rows and all three options. Every section had the
  expected entries, in order, and every exit code agreed. The wording of faults wasn't compared.
- `--ignore` with empty names, stars, accents, quotes, and invisible or full-width characters. An
  ignored third end, a record that names an ignored interface, and a file that's all ignored.
- Files that are empty, cut short, joined to themselves, in UTF-16, or reached through a link or a
  pipe. The report as input, and a full disk as output.
- Size: a million ignored interfaces took 6 s, 50,000 backups on 1,000 listed segments 2 s, and a ring
  of 5,000 islands 4 s. A 10 MB cell, and 33,000 subnets on one link, took under a second each.

### For the owner to decide
These follow README.md or NOTES.md, but could hurt a user. Each was seen by changing this network,
which exits with 0:

    island,device,interface,address    link,a_device,a_interface,b_device,b_interface,segments,protects
    A,a,e0,10.0.0.1/30                 L1,a,e0,b,e0,S1,
    B,b,e0,10.0.0.2/30                 L2,a,e1,b,e1,S2,L1
    A,a,e1,10.0.0.4/31
    B,b,e1,10.0.0.5/31

**The program departs from the ticket for `--ignore`.** This is the open question in NOTES.md.

1. Add `A,a,lo0,10.0.0.1/32`, and give `--ignore lo0`. By the ticket, the run is as if that row were
   deleted, so it exits with 0. The program keeps SPEC.md's rule on three ends instead: L1's ends are a
   fault, its record is stale, S2 "cuts off B", and it exits with 1. The same happens to L2 if lo0 has
   `10.0.0.6/30`, though that address is outside L2's /31. Which rule should win?

**It exits with 0 though something is wrong.**

2. With no list, a shared segment is easy to hide. L2 passes as L1's backup if its route is `S2/S1`,
   `S2 + S1`, `S2|S1`, `"[S2, S1]"`, `S1.` or `S 1`. It also passes with `same as L1`,
   `to be confirmed`, `N / A` or `0`. `--segments` catches such names. Should a run without it say that
   the routes weren't checked?
3. `--ignore` can hide a broken link that has no record. Add `A,a,mgmt0,10.0.1.1/30` and
   `B,b,mgmt0,10.0.1.2/29`, and give `--ignore 'mgmt*'`. Both are listed as ignored, as the ticket asks,
   and the mismatched masks aren't mentioned.
4. A link within one island can be "protected" from another island. Add a link between two devices on
   A, over the segment Festoon, and as its backup a land link between two devices on B. The backup
   passes, though it can't carry that traffic.
5. A link's name may have a comma, but `protects` splits it. Protecting `"Main, old"` is refused with
   "no link is named Main". If the parts do name links, as with `X`, `Y` and `"X, Y"`, the backup is
   checked against those, and passes though it shares S1 with `"X, Y"`. Should such a name be refused,
   as it is in the list of segments?
6. A link's wide addresses aren't compared. Give L1's ends `2001:db8::1/64` and `2001:db8::2/112` as
   well, and no mismatch is reported. An earlier ticket settled this.

**It exits with 1, but may mislead.**

7. A third end written as `inet addr:10.0.0.2` or `10.0.0.2.` is a fault of its own, and L1 is still
   reported as a good link.
8. `--ignore lo0 --ignore 'mgmt*'` drops the first option without a word, so lo0 stays a fault.

## 2027-01-07, second review, at a6db83e
**One bug, of speed alone.** It needs a network far larger than the Caribbean's, but of a size that the
owner asked for. No report broke a rule that the first review hadn't already listed.

### Bug: backups on a large ring take a minute and a half
**Input.** A ring of 1,000 islands and 1,000 segments, with 100,000 interfaces. Half of the links join
neighbors, and half skip one island. The first 1,000 each protect the link across the ring.

    awk -v n=1000 -v links=50000 'BEGIN {
      print "island,device,interface,address" > "i.csv"
      print "link,a_device,a_interface,b_device,b_interface,segments,protects" > "r.csv"
      print "segment,a_end,b_end" > "s.csv"
      for (k = 0; k < n; k++) printf "S%d,I%d,I%d\n", k, k, (k + 1) % n > "s.csv"
      for (k = 0; k < links; k++) {
        a = k % n; hops = 1 + int(k / n) % 2; b = (a + hops) % n
        route = "S" a (hops == 2 ? ";S" (a + 1) % n : "")
        protects = k < n ? "L" (k + n / 2) % n : ""
        printf "I%d,r%d,a%d,fd00::%x:0/127\n", a, a, k, k > "i.csv"
        printf "I%d,r%d,b%d,fd00::%x:1/127\n", b, b, k, k > "i.csv"
        printf "L%d,r%d,a%d,r%d,b%d,%s,%s\n", k, a, k, b, k, route, protects > "r.csv"
      }
    }'
    out/cablelinks --segments s.csv i.csv r.csv

**Right answer.** Exit code 0, within seconds. The ticket for the list (aa70fbe) says that "100,000
interfaces with 1,000 listed segments must still take only seconds". README.md says that the time for
ways "grows with the number of segments times the total length of the routes". The routes' total length
is the same in each row below, so the time should at most double from one to the next.

**What it did.** The release build gave the right report after 90 s, or 92 s with no list. The time more
than triples at each step.

| `n` | As above | With `protects` emptied |
|-|-|-|
| 250 | 8 s | 1.2 s |
| 500 | 26 s | 1.5 s |
| 1,000 | 90 s | 1.9 s |

With 100 islands and 1,000 links, the same shape takes 0.07 s.

### Also tried
- The wording of faults and of stale records, on 3,000 random pairs of files with no options, against a
  separate Python model. All agreed.
- Each pair again with shuffled and extra columns, mixed quoting and line endings, repeated headers,
  and notes that hold a header or a byte order mark. No report changed.
- Lone CRs, semicolons between cells, padding with NUL or Ctrl-Z, and terminal escapes in names.
  IPv4-mapped and zoned addresses, the first and last IPv4 /31, and one address twice on an interface.
- README.md's steps for a release. Starting the program through a link, with no environment, with
  closed streams or without its Go part. Empty, missing and misspelled options, and a file name that
  isn't UTF-8.
- Other rings of 100,000 interfaces. With 50,000 backups and links only between neighbors, 4 s. With no
  backups, routes of up to 20 segments took 4 s, and routes of up to 200 took 57 s and 1.2 GB.
  README.md warns that long routes cost time.

### For the owner to decide
These are numbered on from the first review's, and each changes its network of A and B.

**It exits with 0 though something is wrong.**

9. The advice for an unknown route makes a backup within one island pass. Add two links between two
   devices on A: F1 over `Festoon`, and its backup F2 over `Festoon; TBD`. That's refused with "If a
   route isn't fully known, leave its cell empty", as README.md also says. Do so, and F2 is documented
   "over land" and passes, even with a list. Should a land route have to be written out?
10. An island that's missing from the export is taken for a junction. Give a list of `S1,A,B`, `S2,A,B`
    and `S3,B,Saba`. Saba hangs on one cable, but is never named, and S3 is shown only as having no
    documented link. Should a junction with just one segment be reported?
11. Two ditto marks in a column that isn't read swallow a row. Add a `notes` column to the interfaces,
    put `"` in the last row's, and add `C,c,e0,10.0.0.2/30,"`. That's valid CSV for one note of two
    lines, so island C and L1's third end vanish.
12. With no list, names that look alike still hide a shared segment, as in gap 2. `A-B` and `A - B` are
    two segments. So are `S1` and `S1` followed by U+2800, the blank Braille cell, which print alike.

**It exits with 1, but may mislead.**

13. Half-finished IPv6 makes working IPv4 links look down. Add `A,a,e0,fd00::/127` and
    `A,a,e1,fd00::2/127`. Besides the two orphaned ends, the report says "the equipment has no link L2"
    and "B is cut off already". Two more rows with no address, `A,a,e0,` and `A,a,e1,`, do the same.
