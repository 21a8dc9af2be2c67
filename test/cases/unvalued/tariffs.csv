code,percent,per_unit,unit,quota
A,10,,,
B,20,,,
B,0,,,Q
