code,percent,per_unit,unit,quota
A,1,,,
A,,1,kg,Q
B,50,,,
B,0,,,Q
