code,percent,per_unit,unit,quota,origin,first_day,last_day,description
0406.90,20,,,,,,,"Cheese, other"
0406.90,4,,,CHEESE,,,,
