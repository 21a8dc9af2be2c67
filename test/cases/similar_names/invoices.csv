shipment,item,code,quantity,unit,weight,value,currency
GENOA 3,Red wine,2204.21,900,l,,4000,EUR
KOBE 1,Knives,8211.92,400,each,100,1000,EUR
KOBE 12,Bearings,8482.10,10,each,,50,USD
KOBE 1,Bearings,8482.10,50,each,200,200,USD
