break,aired
2027-01-07 08:25,1
