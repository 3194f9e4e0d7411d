# The magma of arc.rules, melting its granite walls as it crystallizes.
# afc.csv has six noisy lavas from the path at 2 wt% water and r 0.3.

water 0 to 3.9 by 0.1        # wt% of the starting mixture
wall  0                      # none is mixed in at the start
assimilate 0 to 0.6 by 0.05  # wall rock melted, over crystals grown
cool  1250 to 1000 by 1      # degrees Celsius

#        name   unit  parent  wall rock  uncertainty
element  SiO2   wt%   50.0    72.5       0.6
element  TiO2   wt%   1.0     0.3        0.08
element  Al2O3  wt%   16.0    14.2       0.35
element  FeO    wt%   9.0     2.0        0.3
element  MgO    wt%   9.5     0.5        0.25
element  CaO    wt%   11.0    1.6        0.3
element  Na2O   wt%   2.3     3.5        0.2
element  K2O    wt%   0.4     4.8        12%
element  Ni     ppm   190     5          15%
element  Rb     ppm   7       190        15%
element  Sr     ppm   380     140        6%
element  Ba     ppm   130     750        10%  optional

mineral olivine
  below 1240
  per-water -18
  rate 0.13
  needs MgO above 4
  contains SiO2 39.5
  partition MgO 5.4  FeO 1.7  CaO 0.03  Ni 12

mineral clinopyroxene
  below 1190
  per-water -20
  rate 0.2
  needs CaO above 5
  contains SiO2 51  CaO 20.5  Al2O3 4
  partition MgO 3.1  FeO 0.95  TiO2 0.6  Na2O 0.1  Ni 2.5  Sr 0.1

mineral plagioclase
  below 1220
  per-water -42
  rate 0.4
  contains SiO2 49  Al2O3 32  CaO 15.5  Na2O 2.7
  partition K2O 0.1  Rb 0.05  Sr 2.2  Ba 0.3

mineral magnetite
  below 1100
  per-water -5
  rate 0.07
  needs FeO above 3
  contains FeO 82  TiO2 12  Al2O3 3  MgO 2
  partition Ni 15

mineral amphibole
  below 1030
  rate 0.2
  needs H2O above 3.5
  contains SiO2 43  TiO2 2.5  Al2O3 12  FeO 12  MgO 14  CaO 11.5  Na2O 2.2  H2O 2
  partition K2O 0.3  Ni 5  Rb 0.2  Sr 0.4  Ba 0.4
