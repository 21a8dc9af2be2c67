shipment,item,code,quantity,unit,weight,value,currency,origin
MIXED,Cotija,0406.90,100,kg,,1000,USD,MX
MIXED,Cheddar,0406.90,100,kg,,1000,USD,NZ
MIXED,Brie,0406.90,100,kg,,1000,USD,FR
MIXED,Emmental,0406.90,100,kg,,1000,USD,CH
