code,percent,per_unit,unit,quota
0406.90,10,1.509,kg,
0406.90,4,,,CHEESE
