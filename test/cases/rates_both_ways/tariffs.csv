code,percent,per_unit,unit,quota
A,10,,,
