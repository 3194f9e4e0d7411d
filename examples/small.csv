sample,MgO,K2O,Ba
early,9.1,0.96,148
middle,7.3,1.02,165
late,5.6,1.11,240
