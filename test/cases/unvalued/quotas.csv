quota,balance,unit
Q,10,kg
