# Notes

## Open questions
- **How small is a small subnet?** Taken as at most four addresses: /30 and /31, or /126 and /127.
  Two ends on a /29 or a /64 may be part of a LAN, so they aren't paired.
- **Cut off from what?** Taken as from one island, the hub, which the user may name.
- **Are the devices on one island joined to each other?** Taken as yes, by land.
- **Is a loopback or a LAN port a fault?** The spec puts every interface in a link or a fault, so
  yes. Leave such ports out of the file to get a clean report.

## Rules that must always hold
1. Every interface appears in exactly one link or one fault.
2. Three ends on a point-to-point subnet are never guessed into a pair.
3. Two correctly set ends are always paired, on a two-address subnet too, and two ends whose masks
   differ never are.
4. Two links that share a segment never count as protection for each other against its loss.
5. No island that one break would cut off is left out of the report, and a link whose route nobody
   recorded is never trusted to survive a break.
