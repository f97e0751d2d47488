break,seconds
2027-01-07 08:25,20
2027-01-08 08:25,15
