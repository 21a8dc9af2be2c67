shipment,item,code,quantity,unit,weight,value,currency
S1,Bolts,X,10,kg,5,100,EUR
S1,Nuts,A,10,kg,,100,USD
