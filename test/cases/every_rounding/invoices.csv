shipment,item,code,quantity,unit,weight,value,currency
S1,Bolts,A,3.5,kg,,100,EUR
