Documented links: 6
  ANU-SKB over North
    anu-r1 xe-0 (Antigua) - skb-r1 xe-0 (St Kitts) on 10.20.0.0/31
  SKB-PTP over West
    skb-r1 xe-1 (St Kitts) - ptp-r1 xe-0 (Guadeloupe) on 10.20.0.2/31
  ANU-PTP over East 1, East 2
    anu-r1 xe-1 (Antigua) - ptp-r1 xe-1 (Guadeloupe) on 10.20.0.4/30, 2001:db8:20::4/127
  ANU-MNI over East 1, Montserrat spur
    anu-r1 xe-2 (Antigua) - mni-r1 xe-0 (Montserrat) on 10.20.0.8/31
  PTP-MNI over East 2, Montserrat spur
    ptp-r1 xe-2 (Guadeloupe) - mni-r1 xe-1 (Montserrat) on 10.20.0.10/31
  SKB-NEV over Narrows
    skb-r1 xe-2 (St Kitts) - nev-r1 xe-0 (Nevis) on 10.20.0.12/31

Undocumented links: 1
  anu-r1 xe-3 (Antigua) - nev-r1 xe-1 (Nevis) on 10.20.0.14/31

Faults: 3
  mismatched masks on 10.20.0.16/30
    ptp-r1 xe-3 (Guadeloupe) 10.20.0.17/30
    dom-r1 xe-0 (Dominica) 10.20.0.18/29
  orphaned end on 10.20.0.20/30
    skb-r1 xe-3 (St Kitts) 10.20.0.21/30
  more than two ends on 10.20.0.24/30
    anu-r1 xe-4 (Antigua) 10.20.0.25/30
    dom-r1 xe-1 (Dominica) 10.20.0.26/30
    nev-r1 xe-2 (Nevis) 10.20.0.26/30

Stale records: 1
  PTP-DOM
    ptp-r1 xe-3 is in a fault
    dom-r1 xe-0 is in a fault

Backups that can't be relied on: 1
  PTP-MNI, for ANU-MNI: both run over Montserrat spur

Islands with no documented way to Antigua: 1
  Dominica is cut off already

Breaks that cut islands off from Antigua: 2
  Montserrat spur
    cuts off Montserrat
  Narrows
    may cut off Nevis, leaving only undocumented ways
