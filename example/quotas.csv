quota,balance,unit
CHEESE,1000,kg
