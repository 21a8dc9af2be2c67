shipment,item,code,quantity,unit,weight,value,currency,origin
A,Tomatoes,0702.00,400,kg,,800,USD,MA
B,Tomatoes,0702.00,400,kg,,800,USD,MA
C,Tomatoes,0702.00,400,kg,,800,USD,
