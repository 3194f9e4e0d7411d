sample,SiO2,TiO2,Al2O3,FeO,MgO,CaO,Na2O,K2O,Ni,Rb,Sr,Ba
AV-1,51.81,0.96,16.01,8.40,8.37,10.25,2.34,0.79,149,21.1,375,181
AV-2,52.64,0.99,16.74,8.06,7.06,10.88,2.53,0.81,103,21.4,385,191
AV-3,52.95,1.01,17.83,7.95,5.69,11.07,2.72,0.88,62.3,25.3,403,210
AV-4,53.66,1.13,18.06,8.11,4.72,10.47,2.92,0.94,43,27.2,406,228
AV-5,54.07,1.37,17.93,8.95,4.07,9.74,3.17,1.09,32.6,34.9,398,343
AV-6,55.79,1.29,17.43,8.42,3.94,8.38,3.46,1.40,23.3,40.4,367,380
