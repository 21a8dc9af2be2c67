code,percent,per_unit,unit,quota
0406.90,10,1.5,kg,
0406.90,4,,,CHEESE
1701.99,,0.3,kg,
1701.99,,0.01,kg,SUGAR
2204.21,,0.06,l,
