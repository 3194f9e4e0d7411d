sample,SiO2,TiO2,Al2O3,FeO,MgO,CaO,Na2O,K2O,Ni,Rb,Sr,Ba
SV-1,53.40,1.10,18.58,8.15,4.52,10.68,2.89,0.96,43.13,26.71,428.4,218
SV-2,52.68,1.01,16.41,8.19,7.29,10.51,2.51,0.80,119.5,24.53,379.9,196.7
SV-3,55.92,1.19,17.77,7.87,3.98,8.43,3.37,1.35,24.48,36.75,376.2,305.5
SV-4,53.05,1.01,17.15,8.18,6.51,10.94,2.52,0.82,78.18,24.61,383.8,190.1
SV-5,52.24,0.94,15.92,8.47,8.73,10.07,2.46,0.76,180.2,21.01,357.1,188.8
SV-6,51.90,0.96,16.01,8.42,8.14,10.27,2.42,0.78,149.7,23.28,354,179
SV-7,52.19,0.94,15.65,8.37,8.76,10.32,2.48,0.76,168.5,22.52,344.4,177.8
SV-8,53.26,1.04,17.80,7.80,5.56,10.85,2.68,0.89,63.34,24.07,420.1,201.8
SV-9,51.57,0.94,15.75,8.40,8.73,10.21,2.49,0.78,185,22.18,356.8,184
SV-10,54.67,1.28,18.04,8.54,3.84,9.40,3.23,1.22,29.92,33.81,396.9,268.2
SV-11,55.56,1.24,17.83,8.19,3.82,8.85,3.28,1.36,28.29,40.14,388.7,290.3
SV-12,51.61,0.95,15.88,8.63,8.76,10.20,2.47,0.77,181.7,21.95,361.3,187.5
SV-13,57.91,1.19,16.84,7.41,4.06,7.22,3.77,1.55,18.82,42.99,349.4,362.5
SV-14,53.12,1.07,17.65,7.78,5.74,11.12,2.63,0.82,69.11,24.69,398.2,199.3
SV-15,53.76,1.18,18.44,8.30,4.30,10.32,3.00,1.03,37.57,29.72,405.1,234.6
SV-16,52.26,1.00,19.32,7.98,6.80,10.85,2.63,0.85,99.64,24.82,582.5,188.4
SV-17,52.00,0.92,15.83,8.40,8.75,10.37,2.37,0.78,162.8,21.84,357,177.2
SV-18,56.33,1.23,17.56,7.88,4.03,8.00,3.43,1.45,23.03,41.71,362.2,314.3
SV-19,58.44,1.12,17.13,7.03,3.80,6.53,3.86,1.72,15.97,48.25,363.1,374.8
SV-20,52.31,0.92,16.27,8.44,7.79,10.45,2.48,0.79,131.3,22.14,376.8,191.8
SV-21,51.96,0.90,15.99,8.31,8.75,10.12,2.34,0.76,188.1,23.03,356.2,180.5
SV-22,53.08,1.04,17.07,8.10,6.24,11.16,2.60,0.83,77.71,25.01,400.7,195.5
SV-23,51.92,0.97,15.77,8.42,8.75,10.28,2.35,0.77,189.4,22.57,351.2,179.2
SV-24,54.05,1.23,18.70,8.21,4.18,10.20,2.89,0.97,32.69,29.81,406.8,237.9
SV-25,60.27,1.00,17.20,6.30,3.59,5.72,4.00,1.90,12.77,54.64,363,401.8
SV-26,57.00,1.21,17.22,7.52,3.91,7.49,3.65,1.57,18.89,43.04,366,332.8
SV-27,53.53,1.86,18.03,7.94,5.25,10.86,2.74,0.84,187.6,25,422.8,206.1
SV-28,51.65,0.94,18.17,8.51,8.69,10.30,2.47,0.77,588.5,22.58,350.8,187.5
SV-29,60.99,0.95,17.42,5.82,3.19,5.49,4.20,2.00,11.48,56.33,371.7,411.7
SV-30,53.00,0.99,16.74,8.26,6.72,11.02,2.54,0.78,92.43,23.82,383.2,191.9
SV-31,53.14,1.06,18.17,7.87,5.23,10.75,2.79,0.86,50.65,24.43,406.9,215.7
SV-32,54.35,1.23,18.14,8.55,3.90,9.57,3.10,1.12,32.36,33.41,405,266.6
SV-33,52.06,0.91,15.85,8.52,8.64,10.25,2.41,0.76,189.2,22.66,349.9,185.7
SV-34,53.93,1.25,18.36,8.45,4.04,10.01,3.03,1.14,116.5,30.19,663.6,239.3
SV-35,53.81,1.29,18.37,8.53,4.07,9.82,3.04,1.05,33.72,31.59,399.9,260.9
SV-36,52.44,0.99,16.90,8.10,6.91,10.75,2.50,0.79,95.1,23.11,378,190.4
SV-37,59.32,1.12,17.13,6.93,3.84,6.25,4.00,1.67,14.85,57.15,361.8,381.6
SV-38,56.43,1.19,17.31,7.80,3.92,8.13,3.47,1.44,24.6,41.75,362.8,321.6
SV-39,52.37,0.98,16.29,8.23,7.63,10.67,2.43,0.80,123.6,23.06,366.1,191.5
SV-40,53.39,1.08,18.59,7.73,4.84,10.75,2.80,0.96,47.35,26.21,421.3,212.5
