code,percent,per_unit,unit,quota
A,6.55,0.333,kg,
