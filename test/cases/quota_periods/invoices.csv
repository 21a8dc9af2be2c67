shipment,item,code,quantity,unit,weight,value,currency,origin
OLD,Brie,0406.90,200,kg,,2000,EUR,FR
NEW,Brie,0406.90,300,kg,330,2400,EUR,FR
