shipment,item,code,quantity,unit,weight,value,currency
S1,Cheese,B,4,kg,,40,EUR
S3,Samples,A,1,kg,,0,USD
S4,Samples,A,1,kg,,0,USD
S5,Bolts,A,1,kg,0,10,USD
