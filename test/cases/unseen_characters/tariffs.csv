code,percent,per_unit,unit,quota,origin 
A,10,,,,
﻿A ,50,,,,CN​
