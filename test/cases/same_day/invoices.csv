shipment,item,code,quantity,unit,weight,value,currency
Y,Cheese,B,8,kg,,80,USD
Z,Whey,A,6,kg,,100,USD
