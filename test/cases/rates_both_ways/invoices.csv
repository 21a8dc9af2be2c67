shipment,item,code,quantity,unit,weight,value,currency
S1,Knives,A,1,each,,5000,JPY
S1,Forks,A,1,each,,10000,JPY
S2,Spoons,A,1,each,,10000,JPY
