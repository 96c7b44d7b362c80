calendar,year,month,raised,spent,net,contacts,held_back,one_time,monthly,payment_failed,lapsed,opted_out,worn_out
Busy December,1,1,0.00,0.00,0.00,0,0,11,0,0,1,0,0
Busy December,1,2,0.00,0.00,0.00,0,0,11,0,0,1,0,0
Busy December,1,3,0.00,0.00,0.00,0,0,11,0,0,1,0,0
Busy December,1,4,0.00,0.00,0.00,0,0,11,0,0,1,0,0
Busy December,1,5,0.00,0.00,0.00,0,0,11,0,0,1,0,0
Busy December,1,6,166.33,10.20,156.13,12,0,9,0,0,3,0,0
Busy December,1,7,0.00,0.00,0.00,0,0,9,0,0,3,0,0
Busy December,1,8,0.00,0.00,0.00,0,0,8,0,0,4,0,0
Busy December,1,9,0.00,0.00,0.00,0,0,8,0,0,4,0,0
Busy December,1,10,0.00,0.00,0.00,0,0,8,0,0,4,0,0
Busy December,1,11,0.00,0.00,0.00,0,0,8,0,0,4,0,0
Busy December,1,12,425.82,38.80,387.02,44,0,7,2,0,3,0,0
Busy December,2,1,14.18,0.00,14.18,0,0,7,1,1,3,0,0
Busy December,2,2,23.21,1.00,22.21,1,0,7,2,0,3,0,0
Busy December,2,3,23.21,0.00,23.21,0,0,7,2,0,3,0,0
Busy December,2,4,23.21,0.00,23.21,0,0,7,2,0,3,0,0
Busy December,2,5,23.21,0.00,23.21,0,0,7,2,0,3,0,0
Busy December,2,6,287.95,10.20,277.75,12,0,7,2,0,3,0,0
Busy December,2,7,23.21,0.00,23.21,0,0,7,2,0,3,0,0
Busy December,2,8,23.21,0.00,23.21,0,0,7,2,0,3,0,0
Busy December,2,9,23.21,0.00,23.21,0,0,7,2,0,3,0,0
Busy December,2,10,23.21,0.00,23.21,0,0,7,2,0,3,0,0
Busy December,2,11,23.21,0.00,23.21,0,0,7,2,0,3,0,0
Busy December,2,12,472.49,37.40,435.09,43,0,4,5,0,3,0,0
Busy December,3,1,57.22,0.00,57.22,0,0,4,5,0,3,0,0
Busy December,3,2,57.22,0.00,57.22,0,0,4,5,0,3,0,0
Busy December,3,3,49.17,0.00,49.17,0,0,4,4,1,3,0,0
Busy December,3,4,49.17,1.00,48.17,1,0,4,4,1,3,0,0
Busy December,3,5,57.22,0.00,57.22,0,0,4,5,0,3,0,0
Busy December,3,6,307.28,10.20,297.08,12,0,5,5,0,2,0,0
Busy December,3,7,57.22,0.00,57.22,0,0,5,5,0,2,0,0
Busy December,3,8,57.22,0.00,57.22,0,0,5,5,0,2,0,0
Busy December,3,9,57.22,0.00,57.22,0,0,5,5,0,2,0,0
Busy December,3,10,48.19,0.00,48.19,0,0,5,4,1,2,0,0
Busy December,3,11,57.22,1.00,56.22,1,0,5,5,0,2,0,0
Busy December,3,12,669.05,34.60,634.45,41,0,5,6,0,1,0,0
Busy December,4,1,73.86,0.00,73.86,0,0,5,6,0,1,0,0
Busy December,4,2,73.86,0.00,73.86,0,0,5,6,0,1,0,0
Busy December,4,3,73.86,0.00,73.86,0,0,5,6,0,1,0,0
Busy December,4,4,73.86,0.00,73.86,0,0,5,6,0,1,0,0
Busy December,4,5,57.22,0.00,57.22,0,0,5,5,0,2,0,0
Busy December,4,6,267.77,10.20,257.57,12,0,6,5,0,1,0,0
Busy December,4,7,57.22,0.00,57.22,0,0,6,5,0,1,0,0
Busy December,4,8,57.22,0.00,57.22,0,0,6,5,0,1,0,0
Busy December,4,9,48.19,0.00,48.19,0,0,6,4,0,2,0,0
Busy December,4,10,48.19,0.00,48.19,0,0,6,4,0,2,0,0
Busy December,4,11,48.19,0.00,48.19,0,0,6,4,0,2,0,0
Busy December,4,12,343.22,36.00,307.22,42,0,5,5,0,2,0,0
Busy December,5,1,54.25,0.00,54.25,0,0,5,5,0,2,0,0
Busy December,5,2,54.25,0.00,54.25,0,0,5,5,0,2,0,0
Busy December,5,3,43.95,0.00,43.95,0,0,5,4,0,3,0,0
Busy December,5,4,43.95,0.00,43.95,0,0,5,4,0,3,0,0
Busy December,5,5,43.95,0.00,43.95,0,0,5,4,0,3,0,0
Busy December,5,6,326.28,10.20,316.08,12,0,7,4,0,1,0,0
Busy December,5,7,43.95,0.00,43.95,0,0,7,4,0,1,0,0
Busy December,5,8,43.95,0.00,43.95,0,0,7,4,0,1,0,0
Busy December,5,9,43.95,0.00,43.95,0,0,7,4,0,1,0,0
Busy December,5,10,43.95,0.00,43.95,0,0,7,4,0,1,0,0
Busy December,5,11,43.95,0.00,43.95,0,0,7,4,0,1,0,0
Busy December,5,12,535.11,37.40,497.71,43,0,7,4,0,1,0,0
Busy December,6,1,43.95,0.00,43.95,0,0,7,4,0,1,0,0
Busy December,6,2,43.95,0.00,43.95,0,0,7,4,0,1,0,0
Busy December,6,3,43.95,0.00,43.95,0,0,7,4,0,1,0,0
Busy December,6,4,43.95,0.00,43.95,0,0,7,4,0,1,0,0
Busy December,6,5,43.95,0.00,43.95,0,0,7,4,0,1,0,0
Busy December,6,6,298.76,10.20,288.56,12,0,8,4,0,0,0,0
Busy December,6,7,37.89,0.00,37.89,0,0,8,3,1,0,0,0
Busy December,6,8,37.89,1.00,36.89,1,0,8,3,1,0,0,0
Busy December,6,9,37.89,0.00,37.89,0,0,8,3,1,0,0,0
Busy December,6,10,37.89,0.00,37.89,0,0,8,3,0,1,0,0
Busy December,6,11,37.89,0.00,37.89,0,0,8,3,0,1,0,0
Busy December,6,12,507.79,38.80,468.99,44,0,4,6,0,2,0,0
Busy December,7,1,67.83,0.00,67.83,0,0,4,6,0,2,0,0
Busy December,7,2,67.83,0.00,67.83,0,0,4,6,0,2,0,0
Busy December,7,3,67.83,0.00,67.83,0,0,4,6,0,2,0,0
Busy December,7,4,67.83,0.00,67.83,0,0,4,6,0,2,0,0
Busy December,7,5,67.83,0.00,67.83,0,0,4,6,0,2,0,0
Busy December,7,6,283.15,10.20,272.95,12,0,5,6,0,1,0,0
Busy December,7,7,67.83,0.00,67.83,0,0,5,6,0,1,0,0
Busy December,7,8,67.83,0.00,67.83,0,0,5,6,0,1,0,0
Busy December,7,9,67.83,0.00,67.83,0,0,5,6,0,1,0,0
Busy December,7,10,58.80,0.00,58.80,0,0,5,5,0,2,0,0
Busy December,7,11,58.80,0.00,58.80,0,0,5,5,0,2,0,0
Busy December,7,12,509.99,34.60,475.39,41,0,6,5,0,1,0,0
Busy December,8,1,44.62,0.00,44.62,0,0,6,4,1,1,0,0
Busy December,8,2,58.80,1.00,57.80,1,0,6,5,0,1,0,0
Busy December,8,3,58.80,0.00,58.80,0,0,6,5,0,1,0,0
Busy December,8,4,58.80,0.00,58.80,0,0,6,5,0,1,0,0
Busy December,8,5,58.80,0.00,58.80,0,0,6,5,0,1,0,0
Busy December,8,6,360.92,10.20,350.72,12,0,7,5,0,0,0,0
Busy December,8,7,58.80,0.00,58.80,0,0,7,5,0,0,0,0
Busy December,8,8,58.80,0.00,58.80,0,0,7,5,0,0,0,0
Busy December,8,9,58.80,0.00,58.80,0,0,7,5,0,0,0,0
Busy December,8,10,58.80,0.00,58.80,0,0,7,5,0,0,0,0
Busy December,8,11,58.80,0.00,58.80,0,0,7,5,0,0,0,0
Busy December,8,12,541.16,37.40,503.76,43,0,8,4,0,0,0,0
Busy December,9,1,43.14,0.00,43.14,0,0,8,4,0,0,0,0
Busy December,9,2,43.14,0.00,43.14,0,0,8,4,0,0,0,0
Busy December,9,3,43.14,0.00,43.14,0,0,8,4,0,0,0,0
Busy December,9,4,43.14,0.00,43.14,0,0,8,4,0,0,0,0
Busy December,9,5,18.35,0.00,18.35,0,0,8,2,2,0,0,0
Busy December,9,6,346.60,12.20,334.40,14,0,8,4,0,0,0,0
Busy December,9,7,43.14,0.00,43.14,0,0,8,4,0,0,0,0
Busy December,9,8,43.14,0.00,43.14,0,0,8,4,0,0,0,0
Busy December,9,9,43.14,0.00,43.14,0,0,8,4,0,0,0,0
Busy December,9,10,35.09,0.00,35.09,0,0,8,3,1,0,0,0
Busy December,9,11,43.14,1.00,42.14,1,0,8,4,0,0,0,0
Busy December,9,12,465.20,38.80,426.40,44,0,6,6,0,0,0,0
Busy December,10,1,67.41,0.00,67.41,0,0,6,6,0,0,0,0
Busy December,10,2,67.41,0.00,67.41,0,0,6,6,0,0,0,0
Busy December,10,3,67.41,0.00,67.41,0,0,6,6,0,0,0,0
Busy December,10,4,67.41,0.00,67.41,0,0,6,6,0,0,0,0
Busy December,10,5,67.41,0.00,67.41,0,0,6,6,0,0,0,0
Busy December,10,6,367.58,10.20,357.38,12,0,5,6,0,1,0,0
Busy December,10,7,67.41,0.00,67.41,0,0,5,6,0,1,0,0
Busy December,10,8,67.41,0.00,67.41,0,0,5,6,0,1,0,0
Busy December,10,9,67.41,0.00,67.41,0,0,5,6,0,1,0,0
Busy December,10,10,67.41,0.00,67.41,0,0,5,6,0,1,0,0
Busy December,10,11,67.41,0.00,67.41,0,0,5,6,0,1,0,0
Busy December,10,12,519.15,34.60,484.55,41,0,3,8,0,1,0,0
Busy December with thanks,1,1,0.00,0.00,0.00,0,0,11,0,0,1,0,0
Busy December with thanks,1,2,0.00,0.00,0.00,0,0,11,0,0,1,0,0
Busy December with thanks,1,3,0.00,0.00,0.00,0,0,11,0,0,1,0,0
Busy December with thanks,1,4,0.00,0.00,0.00,0,0,11,0,0,1,0,0
Busy December with thanks,1,5,0.00,0.00,0.00,0,0,11,0,0,1,0,0
Busy December with thanks,1,6,166.33,12.60,153.73,16,0,9,0,0,3,0,0
Busy December with thanks,1,7,0.00,0.00,0.00,0,0,9,0,0,3,0,0
Busy December with thanks,1,8,0.00,0.00,0.00,0,0,8,0,0,4,0,0
Busy December with thanks,1,9,0.00,0.00,0.00,0,0,8,0,0,4,0,0
Busy December with thanks,1,10,0.00,0.00,0.00,0,0,8,0,0,4,0,0
Busy December with thanks,1,11,0.00,0.00,0.00,0,0,8,0,0,4,0,0
Busy December with thanks,1,12,425.82,46.60,379.22,57,0,6,3,0,3,0,0
Busy December with thanks,2,1,30.82,0.00,30.82,0,0,6,2,1,3,0,0
Busy December with thanks,2,2,39.85,1.00,38.85,1,0,6,3,0,3,0,0
Busy December with thanks,2,3,39.85,0.00,39.85,0,0,6,3,0,3,0,0
Busy December with thanks,2,4,39.85,0.00,39.85,0,0,6,3,0,3,0,0
Busy December with thanks,2,5,39.85,0.00,39.85,0,0,6,3,0,3,0,0
Busy December with thanks,2,6,351.85,14.40,337.45,19,0,6,3,0,3,0,0
Busy December with thanks,2,7,39.85,0.00,39.85,0,0,6,3,0,3,0,0
Busy December with thanks,2,8,39.85,0.00,39.85,0,0,6,3,0,3,0,0
Busy December with thanks,2,9,39.85,0.00,39.85,0,0,6,3,0,3,0,0
Busy December with thanks,2,10,39.85,0.00,39.85,0,0,6,3,0,3,0,0
Busy December with thanks,2,11,39.85,0.00,39.85,0,0,6,3,0,3,0,0
Busy December with thanks,2,12,591.86,45.60,546.26,58,0,3,6,0,3,0,0
Busy December with thanks,3,1,73.86,0.00,73.86,0,0,3,6,0,3,0,0
Busy December with thanks,3,2,73.86,0.00,73.86,0,0,3,6,0,3,0,0
Busy December with thanks,3,3,65.81,0.00,65.81,0,0,3,5,1,3,0,0
Busy December with thanks,3,4,73.86,1.00,72.86,1,0,3,6,0,3,0,0
Busy December with thanks,3,5,73.86,0.00,73.86,0,0,3,6,0,3,0,0
Busy December with thanks,3,6,371.18,13.80,357.38,18,0,4,6,0,2,0,0
Busy December with thanks,3,7,73.86,0.00,73.86,0,0,4,6,0,2,0,0
Busy December with thanks,3,8,73.86,0.00,73.86,0,0,4,6,0,2,0,0
Busy December with thanks,3,9,73.86,0.00,73.86,0,0,4,6,0,2,0,0
Busy December with thanks,3,10,64.83,0.00,64.83,0,0,4,5,1,2,0,0
Busy December with thanks,3,11,73.86,1.00,72.86,1,0,4,6,0,2,0,0
Busy December with thanks,3,12,732.95,42.80,690.15,56,0,5,6,0,1,0,0
Busy December with thanks,4,1,73.86,0.00,73.86,0,0,5,6,0,1,0,0
Busy December with thanks,4,2,73.86,0.00,73.86,0,0,5,6,0,1,0,0
Busy December with thanks,4,3,73.86,0.00,73.86,0,0,5,6,0,1,0,0
Busy December with thanks,4,4,73.86,0.00,73.86,0,0,5,6,0,1,0,0
Busy December with thanks,4,5,57.22,0.00,57.22,0,0,5,5,0,2,0,0
Busy December with thanks,4,6,267.77,13.20,254.57,17,0,6,5,0,1,0,0
Busy December with thanks,4,7,57.22,0.00,57.22,0,0,6,5,0,1,0,0
Busy December with thanks,4,8,57.22,0.00,57.22,0,0,6,5,0,1,0,0
Busy December with thanks,4,9,48.19,0.00,48.19,0,0,6,4,0,2,0,0
Busy December with thanks,4,10,48.19,0.00,48.19,0,0,6,4,0,2,0,0
Busy December with thanks,4,11,48.19,0.00,48.19,0,0,6,4,0,2,0,0
Busy December with thanks,4,12,487.02,42.60,444.42,53,0,5,5,0,2,0,0
Busy December with thanks,5,1,54.25,0.00,54.25,0,0,5,5,0,2,0,0
Busy December with thanks,5,2,54.25,0.00,54.25,0,0,5,5,0,2,0,0
Busy December with thanks,5,3,43.95,0.00,43.95,0,0,5,4,0,3,0,0
Busy December with thanks,5,4,43.95,0.00,43.95,0,0,5,4,0,3,0,0
Busy December with thanks,5,5,43.95,0.00,43.95,0,0,5,4,0,3,0,0
Busy December with thanks,5,6,377.07,15.00,362.07,20,0,7,4,0,1,0,0
Busy December with thanks,5,7,43.95,0.00,43.95,0,0,7,4,0,1,0,0
Busy December with thanks,5,8,43.95,0.00,43.95,0,0,7,4,0,1,0,0
Busy December with thanks,5,9,43.95,0.00,43.95,0,0,7,4,0,1,0,0
Busy December with thanks,5,10,43.95,0.00,43.95,0,0,7,4,0,1,0,0
Busy December with thanks,5,11,43.95,0.00,43.95,0,0,7,4,0,1,0,0
Busy December with thanks,5,12,612.48,45.80,566.68,57,0,7,4,0,1,0,0
Busy December with thanks,6,1,43.95,0.00,43.95,0,0,7,4,0,1,0,0
Busy December with thanks,6,2,43.95,0.00,43.95,0,0,7,4,0,1,0,0
Busy December with thanks,6,3,43.95,0.00,43.95,0,0,7,4,0,1,0,0
Busy December with thanks,6,4,43.95,0.00,43.95,0,0,7,4,0,1,0,0
Busy December with thanks,6,5,43.95,0.00,43.95,0,0,7,4,0,1,0,0
Busy December with thanks,6,6,404.37,15.60,388.77,21,0,8,4,0,0,0,0
Busy December with thanks,6,7,37.89,0.00,37.89,0,0,8,3,1,0,0,0
Busy December with thanks,6,8,37.89,1.00,36.89,1,0,8,3,1,0,0,0
Busy December with thanks,6,9,37.89,0.00,37.89,0,0,8,3,1,0,0,0
Busy December with thanks,6,10,37.89,0.00,37.89,0,0,8,3,0,1,0,0
Busy December with thanks,6,11,37.89,0.00,37.89,0,0,8,3,0,1,0,0
Busy December with thanks,6,12,555.05,48.40,506.65,60,0,5,6,0,1,0,0
Busy December with thanks,7,1,67.83,0.00,67.83,0,0,5,6,0,1,0,0
Busy December with thanks,7,2,67.83,0.00,67.83,0,0,5,6,0,1,0,0
Busy December with thanks,7,3,67.83,0.00,67.83,0,0,5,6,0,1,0,0
Busy December with thanks,7,4,67.83,0.00,67.83,0,0,5,6,0,1,0,0
Busy December with thanks,7,5,67.83,0.00,67.83,0,0,5,6,0,1,0,0
Busy December with thanks,7,6,352.84,14.40,338.44,19,0,5,6,0,1,0,0
Busy December with thanks,7,7,67.83,0.00,67.83,0,0,5,6,0,1,0,0
Busy December with thanks,7,8,67.83,0.00,67.83,0,0,5,6,0,1,0,0
Busy December with thanks,7,9,67.83,0.00,67.83,0,0,5,6,0,1,0,0
Busy December with thanks,7,10,58.80,0.00,58.80,0,0,5,5,0,2,0,0
Busy December with thanks,7,11,58.80,0.00,58.80,0,0,5,5,0,2,0,0
Busy December with thanks,7,12,593.77,43.60,550.17,56,0,5,6,0,1,0,0
Busy December with thanks,8,1,44.62,0.00,44.62,0,0,5,4,2,1,0,0
Busy December with thanks,8,2,69.19,2.00,67.19,2,0,5,6,0,1,0,0
Busy December with thanks,8,3,69.19,0.00,69.19,0,0,5,6,0,1,0,0
Busy December with thanks,8,4,69.19,0.00,69.19,0,0,5,6,0,1,0,0
Busy December with thanks,8,5,69.19,0.00,69.19,0,0,5,6,0,1,0,0
Busy December with thanks,8,6,371.31,15.00,356.31,20,0,6,6,0,0,0,0
Busy December with thanks,8,7,69.19,0.00,69.19,0,0,6,6,0,0,0,0
Busy December with thanks,8,8,58.80,0.00,58.80,0,0,6,5,1,0,0,0
Busy December with thanks,8,9,69.19,1.00,68.19,1,0,6,6,0,0,0,0
Busy December with thanks,8,10,69.19,0.00,69.19,0,0,6,6,0,0,0,0
Busy December with thanks,8,11,69.19,0.00,69.19,0,0,6,6,0,0,0,0
Busy December with thanks,8,12,598.55,45.00,553.55,57,0,7,5,0,0,0,0
Busy December with thanks,9,1,53.53,0.00,53.53,0,0,7,5,0,0,0,0
Busy December with thanks,9,2,53.53,0.00,53.53,0,0,7,5,0,0,0,0
Busy December with thanks,9,3,53.53,0.00,53.53,0,0,7,5,0,0,0,0
Busy December with thanks,9,4,53.53,0.00,53.53,0,0,7,5,0,0,0,0
Busy December with thanks,9,5,28.74,0.00,28.74,0,0,7,3,2,0,0,0
Busy December with thanks,9,6,391.32,17.60,373.72,23,0,7,5,0,0,0,0
Busy December with thanks,9,7,53.53,0.00,53.53,0,0,7,5,0,0,0,0
Busy December with thanks,9,8,53.53,0.00,53.53,0,0,7,5,0,0,0,0
Busy December with thanks,9,9,53.53,0.00,53.53,0,0,7,5,0,0,0,0
Busy December with thanks,9,10,45.48,0.00,45.48,0,0,7,4,1,0,0,0
Busy December with thanks,9,11,53.53,1.00,52.53,1,0,7,5,0,0,0,0
Busy December with thanks,9,12,565.39,46.40,518.99,58,0,5,7,0,0,0,0
Busy December with thanks,10,1,77.80,0.00,77.80,0,0,5,7,0,0,0,0
Busy December with thanks,10,2,77.80,0.00,77.80,0,0,5,7,0,0,0,0
Busy December with thanks,10,3,77.80,0.00,77.80,0,0,5,7,0,0,0,0
Busy December with thanks,10,4,77.80,0.00,77.80,0,0,5,7,0,0,0,0
Busy December with thanks,10,5,77.80,0.00,77.80,0,0,5,7,0,0,0,0
Busy December with thanks,10,6,428.76,15.60,413.16,21,0,4,7,0,1,0,0
Busy December with thanks,10,7,77.80,0.00,77.80,0,0,4,7,0,1,0,0
Busy December with thanks,10,8,77.80,0.00,77.80,0,0,4,7,0,1,0,0
Busy December with thanks,10,9,77.80,0.00,77.80,0,0,4,7,0,1,0,0
Busy December with thanks,10,10,77.80,0.00,77.80,0,0,4,7,0,1,0,0
Busy December with thanks,10,11,67.41,0.00,67.41,0,0,4,6,1,1,0,0
Busy December with thanks,10,12,581.74,42.60,539.14,55,0,3,8,0,1,0,0
