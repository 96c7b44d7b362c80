calendar,year,month,raised,spent,net,contacts,held_back,one_time,monthly,payment_failed,lapsed,opted_out,worn_out
Quarterly,1,1,270.91,25.00,245.91,25,0,0,18,7,0,0,0
Quarterly,1,2,321.35,0.00,321.35,0,0,0,21,4,0,0,0
Quarterly,1,3,468.03,21.25,446.78,25,0,0,23,0,2,1,1
Quarterly,1,4,357.10,0.00,357.10,0,0,0,23,0,2,1,1
Quarterly,1,5,357.10,0.00,357.10,0,0,0,23,0,2,1,1
Quarterly,1,6,625.10,20.40,604.70,24,0,0,23,0,2,1,1
Quarterly,1,7,357.10,0.00,357.10,0,0,0,23,0,2,1,1
Quarterly,1,8,357.10,0.00,357.10,0,0,0,23,0,2,1,1
Quarterly,1,9,566.31,20.40,545.91,24,0,0,22,1,2,1,1
Quarterly,1,10,323.58,0.00,323.58,0,1,0,21,1,3,1,1
Quarterly,1,11,323.58,0.00,323.58,0,0,0,21,1,3,1,1
Quarterly,1,12,315.15,0.00,315.15,0,24,0,20,0,5,1,1
Quarterly,2,1,300.20,0.00,300.20,0,0,0,19,0,6,1,1
Quarterly,2,2,292.15,0.00,292.15,0,0,0,18,1,6,1,1
Quarterly,2,3,477.39,21.40,455.99,25,0,0,17,1,7,1,1
Quarterly,2,4,286.89,0.00,286.89,0,0,0,18,0,7,1,1
Quarterly,2,5,248.37,0.00,248.37,0,0,0,16,1,8,1,1
Quarterly,2,6,404.45,21.40,383.05,25,0,0,17,0,8,1,1
Quarterly,2,7,248.37,0.00,248.37,0,0,0,16,0,9,1,1
Quarterly,2,8,248.37,0.00,248.37,0,0,0,16,0,9,1,1
Quarterly,2,9,319.72,20.40,299.32,24,0,3,16,0,6,2,2
Quarterly,2,10,229.52,0.00,229.52,0,0,3,15,0,7,2,2
Quarterly,2,11,209.65,0.00,209.65,0,0,3,14,1,7,2,2
Quarterly,2,12,270.62,18.85,251.77,22,2,4,13,1,7,2,2
Quarterly,3,1,207.07,0.00,207.07,0,0,4,13,0,8,2,2
Quarterly,3,2,187.95,0.00,187.95,0,0,4,12,0,9,2,2
Quarterly,3,3,323.82,19.55,304.27,23,0,4,12,0,9,2,2
Quarterly,3,4,167.56,0.00,167.56,0,0,4,11,1,9,2,2
Quarterly,3,5,146.73,0.00,146.73,0,5,4,10,2,9,2,2
Quarterly,3,6,166.79,19.70,147.09,23,1,4,10,2,9,2,2
Quarterly,3,7,165.54,0.00,165.54,0,1,4,11,1,9,2,2
Quarterly,3,8,165.54,0.00,165.54,0,0,4,11,1,9,2,2
Quarterly,3,9,219.28,19.55,199.73,23,0,4,10,1,10,2,2
Quarterly,3,10,136.16,0.00,136.16,0,1,4,9,1,11,2,2
Quarterly,3,11,136.16,0.00,136.16,0,0,4,9,1,11,2,2
Quarterly,3,12,286.98,19.55,267.43,23,0,6,9,0,10,2,2
Quarterly,4,1,136.16,0.00,136.16,0,0,6,9,0,10,2,2
Quarterly,4,2,136.16,0.00,136.16,0,0,6,9,0,10,2,2
Quarterly,4,3,177.57,19.55,158.02,23,0,6,9,0,10,2,2
Quarterly,4,4,116.29,0.00,116.29,0,0,6,8,0,11,2,2
Quarterly,4,5,116.29,0.00,116.29,0,6,6,8,0,11,2,2
Quarterly,4,6,217.24,19.55,197.69,23,0,7,8,0,10,3,3
Quarterly,4,7,116.29,0.00,116.29,0,0,7,8,0,10,3,3
Quarterly,4,8,116.29,0.00,116.29,0,0,7,8,0,10,3,3
Quarterly,4,9,254.96,18.70,236.26,22,0,6,8,0,11,3,3
Quarterly,4,10,116.29,0.00,116.29,0,0,6,8,0,11,3,3
Quarterly,4,11,116.29,0.00,116.29,0,0,6,8,0,11,3,3
Quarterly,4,12,182.06,18.70,163.36,22,0,7,8,0,10,3,3
Quarterly,5,1,116.29,0.00,116.29,0,0,7,8,0,10,3,3
Quarterly,5,2,116.29,0.00,116.29,0,0,7,8,0,10,3,3
Quarterly,5,3,259.30,18.70,240.60,22,0,7,8,0,10,3,3
Quarterly,5,4,116.29,0.00,116.29,0,0,7,8,0,10,3,3
Quarterly,5,5,107.91,0.00,107.91,0,6,7,7,0,11,3,3
Quarterly,5,6,332.53,18.70,313.83,22,0,7,7,0,11,3,3
Quarterly,5,7,107.91,0.00,107.91,0,0,7,7,0,11,3,3
Quarterly,5,8,107.91,0.00,107.91,0,0,7,7,0,11,3,3
Quarterly,5,9,241.67,18.70,222.97,22,0,9,7,0,9,3,3
Quarterly,5,10,107.91,0.00,107.91,0,0,9,7,0,9,3,3
Quarterly,5,11,107.91,0.00,107.91,0,0,9,7,0,9,3,3
Quarterly,5,12,207.56,18.70,188.86,22,0,11,6,1,7,3,3
Quarterly,6,1,107.91,0.00,107.91,0,1,11,7,0,7,3,3
Quarterly,6,2,107.91,0.00,107.91,0,0,11,7,0,7,3,3
Quarterly,6,3,169.68,18.70,150.98,22,0,11,6,1,7,4,4
Quarterly,6,4,87.08,0.00,87.08,0,1,11,6,1,7,4,4
Quarterly,6,5,87.08,0.00,87.08,0,9,11,6,1,7,4,4
Quarterly,6,6,238.52,17.85,220.67,21,0,11,6,0,8,4,4
Quarterly,6,7,87.08,0.00,87.08,0,0,11,6,0,8,4,4
Quarterly,6,8,87.08,0.00,87.08,0,0,11,6,0,8,4,4
Quarterly,6,9,135.24,17.85,117.39,21,0,11,6,0,8,4,4
Quarterly,6,10,87.08,0.00,87.08,0,0,11,6,0,8,4,4
Quarterly,6,11,87.08,0.00,87.08,0,0,11,6,0,8,4,4
Quarterly,6,12,152.92,17.85,135.07,21,0,9,6,0,10,4,4
Quarterly,7,1,66.38,0.00,66.38,0,0,9,5,0,11,4,4
Quarterly,7,2,58.81,0.00,58.81,0,0,9,4,1,11,4,4
Quarterly,7,3,213.08,18.00,195.08,21,1,9,5,0,11,5,5
Quarterly,7,4,58.81,0.00,58.81,0,0,9,4,1,11,5,5
Quarterly,7,5,58.81,0.00,58.81,0,10,9,4,1,11,5,5
Quarterly,7,6,212.65,17.00,195.65,20,0,9,3,2,11,6,6
Quarterly,7,7,43.16,0.00,43.16,0,1,9,3,1,12,6,6
Quarterly,7,8,43.16,0.00,43.16,0,0,9,3,1,12,6,6
Quarterly,7,9,101.57,16.15,85.42,19,0,9,3,0,13,6,6
Quarterly,7,10,43.16,0.00,43.16,0,0,9,3,0,13,6,6
Quarterly,7,11,43.16,0.00,43.16,0,0,9,3,0,13,6,6
Quarterly,7,12,43.16,16.15,27.01,19,0,8,3,0,14,6,6
Quarterly,8,1,43.16,0.00,43.16,0,0,8,3,0,14,6,6
Quarterly,8,2,43.16,0.00,43.16,0,0,8,3,0,14,6,6
Quarterly,8,3,162.08,16.15,145.93,19,0,10,3,0,12,6,6
Quarterly,8,4,43.16,0.00,43.16,0,0,10,3,0,12,6,6
Quarterly,8,5,43.16,0.00,43.16,0,9,10,3,0,12,6,6
Quarterly,8,6,251.36,16.15,235.21,19,0,11,3,0,11,7,7
Quarterly,8,7,43.16,0.00,43.16,0,0,11,3,0,11,7,7
Quarterly,8,8,43.16,0.00,43.16,0,0,11,3,0,11,7,7
Quarterly,8,9,99.75,15.30,84.45,18,0,11,3,0,11,7,7
Quarterly,8,10,43.16,0.00,43.16,0,0,11,3,0,11,7,7
Quarterly,8,11,43.16,0.00,43.16,0,0,11,3,0,11,7,7
Quarterly,8,12,113.37,15.30,98.07,18,0,10,3,0,12,7,7
Quarterly,9,1,43.16,0.00,43.16,0,0,10,3,0,12,7,7
Quarterly,9,2,43.16,0.00,43.16,0,0,10,3,0,12,7,7
Quarterly,9,3,127.81,15.30,112.51,18,0,9,3,0,13,7,7
Quarterly,9,4,43.16,0.00,43.16,0,0,9,3,0,13,7,7
Quarterly,9,5,43.16,0.00,43.16,0,9,9,3,0,13,7,7
Quarterly,9,6,89.62,15.30,74.32,18,0,11,3,0,11,7,7
Quarterly,9,7,43.16,0.00,43.16,0,0,11,3,0,11,7,7
Quarterly,9,8,43.16,0.00,43.16,0,0,11,3,0,11,7,7
Quarterly,9,9,122.56,15.30,107.26,18,0,11,3,0,11,7,7
Quarterly,9,10,43.16,0.00,43.16,0,0,11,3,0,11,7,7
Quarterly,9,11,43.16,0.00,43.16,0,0,11,3,0,11,7,7
Quarterly,9,12,135.72,15.30,120.42,18,0,11,3,0,11,7,7
Quarterly,10,1,43.16,0.00,43.16,0,0,11,3,0,11,7,7
Quarterly,10,2,43.16,0.00,43.16,0,0,11,3,0,11,7,7
Quarterly,10,3,125.59,15.30,110.29,18,0,10,3,0,12,8,8
Quarterly,10,4,43.16,0.00,43.16,0,0,10,3,0,12,8,8
Quarterly,10,5,43.16,0.00,43.16,0,9,10,3,0,12,8,8
Quarterly,10,6,123.66,14.45,109.21,17,0,10,3,0,12,9,9
Quarterly,10,7,43.16,0.00,43.16,0,0,10,3,0,12,9,9
Quarterly,10,8,43.16,0.00,43.16,0,0,10,3,0,12,9,9
Quarterly,10,9,123.27,13.60,109.67,16,0,10,3,0,12,10,10
Quarterly,10,10,43.16,0.00,43.16,0,0,10,3,0,12,10,10
Quarterly,10,11,43.16,0.00,43.16,0,0,10,3,0,12,10,10
Quarterly,10,12,159.36,12.75,146.61,15,0,11,3,0,11,11,11
With thanks,1,1,270.91,25.00,245.91,25,0,0,18,7,0,0,0
With thanks,1,2,321.35,0.00,321.35,0,0,0,21,4,0,0,0
With thanks,1,3,468.03,23.65,444.38,29,0,0,23,0,2,1,1
With thanks,1,4,357.10,0.00,357.10,0,0,0,23,0,2,1,1
With thanks,1,5,357.10,0.00,357.10,0,0,0,23,0,2,1,1
With thanks,1,6,625.10,24.60,600.50,31,2,0,23,0,2,1,1
With thanks,1,7,357.10,0.00,357.10,0,0,0,23,0,2,1,1
With thanks,1,8,357.10,0.00,357.10,0,0,0,23,0,2,1,1
With thanks,1,9,507.68,11.05,496.63,13,16,0,22,1,2,1,1
With thanks,1,10,323.58,0.00,323.58,0,1,0,21,1,3,1,1
With thanks,1,11,323.58,0.00,323.58,0,0,0,21,1,3,1,1
With thanks,1,12,315.15,0.00,315.15,0,24,0,20,0,5,1,1
With thanks,2,1,300.20,0.00,300.20,0,0,0,19,0,6,1,1
With thanks,2,2,292.15,0.00,292.15,0,0,0,18,1,6,1,1
With thanks,2,3,477.39,25.00,452.39,31,0,0,17,1,7,1,1
With thanks,2,4,286.89,0.00,286.89,0,0,0,18,0,7,1,1
With thanks,2,5,248.37,0.00,248.37,0,0,0,16,1,8,1,1
With thanks,2,6,404.45,23.20,381.25,28,1,0,17,0,8,1,1
With thanks,2,7,248.37,0.00,248.37,0,0,0,16,0,9,1,1
With thanks,2,8,248.37,0.00,248.37,0,0,0,16,0,9,1,1
With thanks,2,9,319.72,21.35,298.37,26,1,3,16,0,6,2,2
With thanks,2,10,229.52,0.00,229.52,0,0,3,15,0,7,2,2
With thanks,2,11,209.65,0.00,209.65,0,0,3,14,1,7,2,2
With thanks,2,12,239.31,9.35,229.96,11,14,4,13,1,7,2,2
With thanks,3,1,221.47,0.00,221.47,0,0,4,14,0,7,2,2
With thanks,3,2,207.07,0.00,207.07,0,0,4,13,1,7,2,2
With thanks,3,3,412.36,21.75,390.61,26,4,4,13,1,7,2,2
With thanks,3,4,186.68,0.00,186.68,0,0,4,12,2,7,2,2
With thanks,3,5,165.85,0.00,165.85,0,5,4,11,2,8,2,2
With thanks,3,6,293.58,20.90,272.68,25,3,4,11,2,8,2,2
With thanks,3,7,184.66,0.00,184.66,0,1,4,12,1,8,2,2
With thanks,3,8,184.66,0.00,184.66,0,0,4,12,1,8,2,2
With thanks,3,9,285.41,19.30,266.11,23,3,4,12,1,8,2,2
With thanks,3,10,177.69,0.00,177.69,0,1,4,11,1,9,2,2
With thanks,3,11,177.69,0.00,177.69,0,0,4,11,1,9,2,2
With thanks,3,12,328.51,15.30,313.21,18,9,5,11,0,9,2,2
With thanks,4,1,177.69,0.00,177.69,0,0,5,11,0,9,2,2
With thanks,4,2,136.16,0.00,136.16,0,0,5,9,1,10,2,2
With thanks,4,3,196.69,19.70,176.99,23,2,5,10,0,10,2,2
With thanks,4,4,135.41,0.00,135.41,0,0,5,9,0,11,2,2
With thanks,4,5,135.41,0.00,135.41,0,5,5,9,0,11,2,2
With thanks,4,6,236.36,20.15,216.21,24,2,6,9,0,10,2,2
With thanks,4,7,135.41,0.00,135.41,0,0,6,9,0,10,2,2
With thanks,4,8,135.41,0.00,135.41,0,0,6,9,0,10,2,2
With thanks,4,9,274.08,20.15,253.93,24,4,5,9,0,11,2,2
With thanks,4,10,135.41,0.00,135.41,0,0,5,9,0,11,2,2
With thanks,4,11,135.41,0.00,135.41,0,0,5,9,0,11,2,2
With thanks,4,12,157.46,17.85,139.61,21,4,6,8,1,10,2,2
With thanks,5,1,116.29,0.00,116.29,0,1,6,8,1,10,2,2
With thanks,5,2,116.29,0.00,116.29,0,0,6,8,1,10,2,2
With thanks,5,3,323.24,19.55,303.69,23,5,6,9,0,10,2,2
With thanks,5,4,135.41,0.00,135.41,0,0,6,9,0,10,2,2
With thanks,5,5,127.03,0.00,127.03,0,6,6,8,0,11,2,2
With thanks,5,6,351.65,19.55,332.10,23,6,6,8,0,11,2,2
With thanks,5,7,127.03,0.00,127.03,0,0,6,8,0,11,2,2
With thanks,5,8,127.03,0.00,127.03,0,0,6,8,0,11,2,2
With thanks,5,9,260.79,19.55,241.24,23,5,8,8,0,9,2,2
With thanks,5,10,127.03,0.00,127.03,0,0,8,8,0,9,2,2
With thanks,5,11,127.03,0.00,127.03,0,0,8,8,0,9,2,2
With thanks,5,12,226.68,19.55,207.13,23,5,10,7,1,7,2,2
With thanks,6,1,127.03,0.00,127.03,0,1,10,8,0,7,2,2
With thanks,6,2,127.03,0.00,127.03,0,0,10,8,0,7,2,2
With thanks,6,3,188.80,19.55,169.25,23,3,10,7,1,7,3,3
With thanks,6,4,106.20,0.00,106.20,0,1,10,7,1,7,3,3
With thanks,6,5,106.20,0.00,106.20,0,9,10,7,1,7,3,3
With thanks,6,6,257.64,18.70,238.94,22,5,11,7,0,7,3,3
With thanks,6,7,106.20,0.00,106.20,0,0,11,7,0,7,3,3
With thanks,6,8,106.20,0.00,106.20,0,0,11,7,0,7,3,3
With thanks,6,9,154.36,18.70,135.66,22,2,10,7,0,8,3,3
With thanks,6,10,106.20,0.00,106.20,0,0,10,7,0,8,3,3
With thanks,6,11,106.20,0.00,106.20,0,0,10,7,0,8,3,3
With thanks,6,12,172.04,18.70,153.34,22,2,9,7,0,9,3,3
With thanks,7,1,85.50,0.00,85.50,0,0,9,6,0,10,3,3
With thanks,7,2,77.93,0.00,77.93,0,0,9,5,1,10,3,3
With thanks,7,3,277.02,18.85,258.17,22,6,9,6,0,10,4,4
With thanks,7,4,77.93,0.00,77.93,0,0,9,5,1,10,4,4
With thanks,7,5,77.93,0.00,77.93,0,10,9,5,1,10,4,4
With thanks,7,6,276.59,17.85,258.74,21,6,9,4,2,10,5,5
With thanks,7,7,62.28,0.00,62.28,0,1,9,4,1,11,5,5
With thanks,7,8,62.28,0.00,62.28,0,0,9,4,1,11,5,5
With thanks,7,9,120.69,17.00,103.69,20,2,9,4,0,12,5,5
With thanks,7,10,62.28,0.00,62.28,0,0,9,4,0,12,5,5
With thanks,7,11,62.28,0.00,62.28,0,0,9,4,0,12,5,5
With thanks,7,12,62.28,17.00,45.28,20,0,8,4,0,13,5,5
With thanks,8,1,62.28,0.00,62.28,0,0,8,4,0,13,5,5
With thanks,8,2,62.28,0.00,62.28,0,0,8,4,0,13,5,5
With thanks,8,3,181.20,17.00,164.20,20,4,10,4,0,11,5,5
With thanks,8,4,62.28,0.00,62.28,0,0,10,4,0,11,5,5
With thanks,8,5,62.28,0.00,62.28,0,10,10,4,0,11,5,5
With thanks,8,6,270.48,17.00,253.48,20,6,11,4,0,10,6,6
With thanks,8,7,62.28,0.00,62.28,0,0,11,4,0,10,6,6
With thanks,8,8,62.28,0.00,62.28,0,0,11,4,0,10,6,6
With thanks,8,9,118.87,16.15,102.72,19,2,11,4,0,10,6,6
With thanks,8,10,62.28,0.00,62.28,0,0,11,4,0,10,6,6
With thanks,8,11,62.28,0.00,62.28,0,0,11,4,0,10,6,6
With thanks,8,12,132.49,16.15,116.34,19,2,10,4,0,11,6,6
With thanks,9,1,62.28,0.00,62.28,0,0,10,4,0,11,6,6
With thanks,9,2,62.28,0.00,62.28,0,0,10,4,0,11,6,6
With thanks,9,3,127.81,16.15,111.66,19,3,10,3,1,11,6,6
With thanks,9,4,43.16,0.00,43.16,0,0,10,3,1,11,6,6
With thanks,9,5,43.16,0.00,43.16,0,10,10,3,1,11,6,6
With thanks,9,6,89.62,16.15,73.47,19,2,11,3,0,11,6,6
With thanks,9,7,43.16,0.00,43.16,0,0,11,3,0,11,6,6
With thanks,9,8,43.16,0.00,43.16,0,0,11,3,0,11,6,6
With thanks,9,9,122.56,16.15,106.41,19,3,11,3,0,11,6,6
With thanks,9,10,43.16,0.00,43.16,0,0,11,3,0,11,6,6
With thanks,9,11,43.16,0.00,43.16,0,0,11,3,0,11,6,6
With thanks,9,12,135.72,16.15,119.57,19,3,11,3,0,11,6,6
With thanks,10,1,43.16,0.00,43.16,0,0,11,3,0,11,6,6
With thanks,10,2,43.16,0.00,43.16,0,0,11,3,0,11,6,6
With thanks,10,3,125.59,16.15,109.44,19,2,10,3,0,12,7,7
With thanks,10,4,43.16,0.00,43.16,0,0,10,3,0,12,7,7
With thanks,10,5,43.16,0.00,43.16,0,9,10,3,0,12,7,7
With thanks,10,6,123.66,15.30,108.36,18,3,10,3,0,12,8,8
With thanks,10,7,43.16,0.00,43.16,0,0,10,3,0,12,8,8
With thanks,10,8,43.16,0.00,43.16,0,0,10,3,0,12,8,8
With thanks,10,9,123.27,14.45,108.82,17,3,10,3,0,12,9,9
With thanks,10,10,43.16,0.00,43.16,0,0,10,3,0,12,9,9
With thanks,10,11,43.16,0.00,43.16,0,0,10,3,0,12,9,9
With thanks,10,12,159.36,13.60,145.76,16,3,11,3,0,11,10,10
