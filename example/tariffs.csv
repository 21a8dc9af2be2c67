code,percent,per_unit,unit,quota
0406.90,10,1.509,kg,
0406.90,4,,,CHEESE
2204.21,,0.063,l,
8211.92,6.1,0.004,each,
8482.10,9,,,
