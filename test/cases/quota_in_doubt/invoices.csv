shipment,item,code,quantity,unit,weight,value,currency
S1,Brie,0406.90,60,kg,,600,USD
S1,Comté,0406.90,50,kg,,1000,USD
S2,Gouda,0406.90,30,kg,,300,EUR
