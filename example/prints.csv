instrument,time,price
ACME,2027-01-07T15:59:58-05:00,100.03
ACME,2027-01-07T16:10:00-05:00,120.00
BOLT,2027-01-07T15:59:00-05:00,25.40
OIL.A,2027-01-07T14:29:00-05:00,60.00
OIL.B,2027-01-07T11:00:00-05:00,61.20
ZED,2027-01-07T15:00:00-05:00,3.125
