link,a_device,a_interface,b_device,b_interface,segments,protects
ANU-SKB,anu-r1,xe-0,skb-r1,xe-0,North,
SKB-PTP,skb-r1,xe-1,ptp-r1,xe-0,West,
ANU-PTP,anu-r1,xe-1,ptp-r1,xe-1,East 1; East 2,
ANU-MNI,anu-r1,xe-2,mni-r1,xe-0,East 1; Montserrat spur,
PTP-MNI,ptp-r1,xe-2,mni-r1,xe-1,East 2; Montserrat spur,ANU-MNI
SKB-NEV,skb-r1,xe-2,nev-r1,xe-0,Narrows,
PTP-DOM,ptp-r1,xe-3,dom-r1,xe-0,South,
