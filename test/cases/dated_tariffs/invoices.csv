shipment,item,code,quantity,unit,weight,value,currency
FEB,Knives,8211.92,400,each,,1000,USD
MARCH,Knives,8211.92,400,each,,1000,USD
MARCH,Bearings,8482.10,50,each,,200,USD
