island,device,interface,address
Antigua,anu-r1,xe-0,10.20.0.0/31
St Kitts,skb-r1,xe-0,10.20.0.1/31
St Kitts,skb-r1,xe-1,10.20.0.2/31
Guadeloupe,ptp-r1,xe-0,10.20.0.3/31
Antigua,anu-r1,xe-1,10.20.0.5/30
Antigua,anu-r1,xe-1,2001:db8:20::4/127
Guadeloupe,ptp-r1,xe-1,10.20.0.6/30
Guadeloupe,ptp-r1,xe-1,2001:db8:20::5/127
Antigua,anu-r1,xe-2,10.20.0.8/31
Montserrat,mni-r1,xe-0,10.20.0.9/31
Guadeloupe,ptp-r1,xe-2,10.20.0.10/31
Montserrat,mni-r1,xe-1,10.20.0.11/31
St Kitts,skb-r1,xe-2,10.20.0.12/31
Nevis,nev-r1,xe-0,10.20.0.13/31
Antigua,anu-r1,xe-3,10.20.0.14/31
Nevis,nev-r1,xe-1,10.20.0.15/31
Guadeloupe,ptp-r1,xe-3,10.20.0.17/30
Dominica,dom-r1,xe-0,10.20.0.18/29
St Kitts,skb-r1,xe-3,10.20.0.21/30
Antigua,anu-r1,xe-4,10.20.0.25/30
Dominica,dom-r1,xe-1,10.20.0.26/30
Nevis,nev-r1,xe-2,10.20.0.26/30
Antigua,anu-r1,lo0,10.255.0.1/32
Antigua,anu-r1,mgmt0,192.168.1.1/24
