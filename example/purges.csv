from,to,via,load_minutes
black,clear,scrub:40; natural PP:20,15
black,white,scrub:30,20
clear,white,,10
clear,black,,5
white,black,,10
