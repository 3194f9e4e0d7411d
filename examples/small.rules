water 0
wall  0 to 20 by 10
cool  1200 to 1100 by 5

#        name  unit  parent  wall rock  uncertainty
element  MgO   wt%   10      1          0.2
element  K2O   wt%   0.5     5          0.05
element  Ba    ppm   100     600        10%  optional

mineral olivine
  below 1190
  rate 0.2
  partition MgO 4
