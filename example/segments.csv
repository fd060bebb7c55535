segment,a_end,b_end
North,Antigua,St Kitts
West,St Kitts,Guadeloupe
East 1,Antigua,BU 1
East 2,BU 1,Guadeloupe
Montserrat spur,BU 1,Montserrat
Narrows,St Kitts,Nevis
South,Guadeloupe,Dominica
