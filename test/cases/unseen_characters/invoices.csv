shipment,item,code,quantity,unit,weight,value,currency,origin
S1,Bolts,A,10,kg,,100 ,USD,CN
S1　,Nuts,A,10,kg,,200,USD,‪CN ‬
S2,Pins,A,1,kg,,10,USD, 
