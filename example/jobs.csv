id,mold,resin,run_minutes,due
J101,cup,black,180,2027-01-12
J102,lid,clear,120,2027-01-11 12:00
J103,lid,white,240,2027-01-12
J104,cup,clear,90,2027-01-12
J105,cup,white,150,2027-01-11 18:00
