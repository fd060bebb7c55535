# Reviews

## 2027-01-07, at 8d6d05f
**No bug found.**

### Tried
- 10,000 random networks against a separate model, which uses Python's `ipaddress` and tries every
  way. They mixed IPv4, IPv6, bad masks, repeated rows and all three options. Every section had the
  expected entries, in order, and every exit code agreed. The wording of faults wasn't compared.
- `--ignore` with empty names, stars, accents, quotes, and invisible or full-width characters. An
  ignored third end, a record that names an ignored interface, and a file that's all ignored.
- Files that are empty, cut short, joined to themselves, in UTF-16, or reached through a link or a
  pipe. The report as input, and a full disk as output.
- Size: a million ignored interfaces took 6 s, 50,000 backups on 1,000 listed segments 2 s, and a ring
  of 5,000 islands 4 s. A 10 MB cell, and 33,000 subnets on one link, took under a second each.

### For the owner to decide
These follow README.md or NOTES.md, but could hurt a user. Each was seen by changing this network,
which exits with 0:

    island,device,interface,address    link,a_device,a_interface,b_device,b_interface,segments,protects
    A,a,e0,10.0.0.1/30                 L1,a,e0,b,e0,S1,
    B,b,e0,10.0.0.2/30                 L2,a,e1,b,e1,S2,L1
    A,a,e1,10.0.0.4/31
    B,b,e1,10.0.0.5/31

**The program departs from the ticket for `--ignore`.** This is the open question in NOTES.md.

1. Add `A,a,lo0,10.0.0.1/32`, and give `--ignore lo0`. By the ticket, the run is as if that row were
   deleted, so it exits with 0. The program keeps SPEC.md's rule on three ends instead: L1's ends are a
   fault, its record is stale, S2 "cuts off B", and it exits with 1. The same happens to L2 if lo0 has
   `10.0.0.6/30`, though that address is outside L2's /31. Which rule should win?

**It exits with 0 though something is wrong.**

2. With no list, a shared segment is easy to hide. L2 passes as L1's backup if its route is `S2/S1`,
   `S2 + S1`, `S2|S1`, `"[S2, S1]"`, `S1.` or `S 1`. It also passes with `same as L1`,
   `to be confirmed`, `N / A` or `0`. `--segments` catches such names. Should a run without it say that
   the routes weren't checked?
3. `--ignore` can hide a broken link that has no record. Add `A,a,mgmt0,10.0.1.1/30` and
   `B,b,mgmt0,10.0.1.2/29`, and give `--ignore 'mgmt*'`. Both are listed as ignored, as the ticket asks,
   and the mismatched masks aren't mentioned.
4. A link within one island can be "protected" from another island. Add a link between two devices on
   A, over the segment Festoon, and as its backup a land link between two devices on B. The backup
   passes, though it can't carry that traffic.
5. A link's name may have a comma, but `protects` splits it. Protecting `"Main, old"` is refused with
   "no link is named Main". If the parts do name links, as with `X`, `Y` and `"X, Y"`, the backup is
   checked against those, and passes though it shares S1 with `"X, Y"`. Should such a name be refused,
   as it is in the list of segments?
6. A link's wide addresses aren't compared. Give L1's ends `2001:db8::1/64` and `2001:db8::2/112` as
   well, and no mismatch is reported. An earlier ticket settled this.

**It exits with 1, but may mislead.**

7. A third end written as `inet addr:10.0.0.2` or `10.0.0.2.` is a fault of its own, and L1 is still
   reported as a good link.
8. `--ignore lo0 --ignore 'mgmt*'` drops the first option without a word, so lo0 stays a fault.
