from,to,minutes
*,*,45
cup,lid,30
