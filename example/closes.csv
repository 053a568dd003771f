instrument,close,tick_size,auction_time
ACME,100.00,0.01,2027-01-07T16:00:00-05:00
BOLT,25.50,0.05,2027-01-07T16:00:00-05:00
OIL.A,,,
OIL.B,61.20,0.01,2027-01-07T14:30:00-05:00
QUIET,7.00,0.01,2027-01-07T16:00:00-05:00
