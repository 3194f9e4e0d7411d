sample,SiO2,TiO2,Al2O3,FeO,MgO,CaO,Na2O,K2O,Ni,Rb,Sr,Ba
AF-1,50.25,1.03,16.11,8.98,8.98,11.08,2.43,0.42,166.3,7.984,390.3,133.8
AF-2,51.03,1.02,16.79,8.56,7.42,11.31,2.36,0.49,106.6,10.18,396.8,142
AF-3,51.89,1.09,17.89,8.20,5.86,11.28,2.60,0.57,62.54,15.34,403.6,172.8
AF-4,53.82,1.20,17.81,8.50,4.61,10.23,2.90,0.97,39.39,28.29,390,239.7
AF-5,55.95,1.24,16.91,8.16,4.01,8.36,3.23,1.43,29.53,41.98,362.4,304.6
AF-6,59.67,1.14,15.99,7.26,3.71,6.55,3.68,1.83,21.57,66.74,319.6,396.6
