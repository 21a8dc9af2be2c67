code,percent,per_unit,unit,quota,origin
0406.90,10,1.5,kg,,
0406.90,4,,,WORLD,
0406.90,0,,,,MX
0406.90,2,,,KIWI,NZ
0406.90,8,,,,CH
0406.90,3,,,WORLD,CH
