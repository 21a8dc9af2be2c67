shipment,item,code,quantity,unit,weight,value,currency
GENOA-3,Provolone,0406.90,650,kg,700,5200,EUR
LEHAVRE-7,Comté,0406.90,600,kg,640,7150,EUR
LEHAVRE-7,Red wine,2204.21,900,l,1560,4320,EUR
KOBE-12,Kitchen knives,8211.92,400,each,,1180000,JPY
KOBE-12,Ball bearings,8482.10,5000,each,,2750,USD
LEHAVRE-8,Brie,0406.90,300,kg,330,2400,EUR
