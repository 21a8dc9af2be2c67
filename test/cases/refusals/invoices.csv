shipment,item,code,quantity,unit,weight,value,currency,origin
EARLY,Cheddar,0406.90,10,kg,,100,USD,NZ
EARLY,Gouda,0406.90,10,kg,,100,USD,
NOBALANCE,Cheddar,0406.90,2,case,,100,USD,NZ
NOORIGIN,Gouda,0406.90,10,kg,,100,USD,
NORATE,Cheddar,0406.90,10,kg,,100,NZD,NZ
FINE,Cheddar,0406.90,10,kg,,100,USD,NZ
