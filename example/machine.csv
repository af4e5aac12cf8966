start,mold,resin
2027-01-11 06:00,cup,black
