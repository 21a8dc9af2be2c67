code,percent,per_unit,unit,quota
2204.21,,0.06,l,
8211.92,6,0.01,each,
8482.10,9,,,
