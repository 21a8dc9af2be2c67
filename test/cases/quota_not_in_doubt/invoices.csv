shipment,item,code,quantity,unit,weight,value,currency,note
S0,Edam,0406.90,30,kg,,300,EUR,
S0,Crates,4415.10,3,each,,30,USD,
S1,"Brie, 6"" wheels",0406.90,60,kg,,600,USD,rush
S2,Gouda,0406.90,30,kg,,300,EUR,
