shipment,item,code,quantity,unit,weight,value,currency
S1,Samples,A,1,kg,0,5,USD
S1,Bolts,A,1,kg,2,10,USD
S1,Nuts,A,1,kg,2,20,USD
S1,Pins,A,1,kg,2,30,USD
