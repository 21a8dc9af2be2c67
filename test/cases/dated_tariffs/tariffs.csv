code,percent,per_unit,unit,quota,first_day,last_day
8211.92,25,0.01,each,,2027-03-01,
8211.92,6,,,,,2027-02-28
8482.10,9,,,,,
