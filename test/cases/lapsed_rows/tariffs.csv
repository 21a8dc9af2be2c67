code,percent,per_unit,unit,quota,origin,first_day,last_day
0702.00,12,,,,,,
0702.00,0,,,,MA,2027-01-01,2027-03-31
0702.00,5,,,TOMATO,,,2027-04-30
