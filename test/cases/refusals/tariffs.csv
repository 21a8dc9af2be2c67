code,percent,per_unit,unit,quota,origin,first_day,last_day
0406.90,10,,,,,2026-01-01,
0406.90,4,,,CHEESE,NZ,2026-01-01,
