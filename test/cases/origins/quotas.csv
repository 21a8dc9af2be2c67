quota,balance,unit
WORLD,150,kg
KIWI,60,kg
