number,area,recorded,name
071-946 0000,,1993-02-01,Ann
496000,Leeds,1990-01-01,Bo
946 0001,London,1996-05-05,Cy
0500 123456,,2010-01-01,Di
113 2496001,,2010-01-01,Ed
7946.0000,020,2021-09-30,Flo
