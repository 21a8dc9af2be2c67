shipment,item,code,quantity,unit,weight,value,currency,origin
HAVRE 7,Brie,0406.90,300,kg,,3000,EUR,FR
PORTO 2,Red wine,2204.21,500,l,,2000,EUR,PT
SANTOS 8,Sugar,1701.99,400,kg,,300,EUR,BR
BARI 4,White wine,2204.21,100,l,,600,GBP,IT
