calendar,year,month,raised,spent,net,contacts,held_back,one_time,monthly,payment_failed,lapsed,opted_out,worn_out
"Quarterly","1","1","0.00","12.00","-12.00","20","0","19","0","0","16","0","0"
Quarterly,1,2,0.00,0.00,0.00,0,0,19,0,0,16,0,0
Quarterly,1,3,230.24,29.75,200.49,35,0,20,0,0,15,0,0
Quarterly,1,4,0.00,0.00,0.00,0,0,20,0,0,15,0,0
Quarterly,1,5,0.00,0.00,0.00,0,0,19,0,0,16,0,0
Quarterly,1,6,204.77,29.75,175.02,35,0,18,0,0,17,0,0
"Quarterly","1","7","0.00","10.80","-10.80","18","0","17","0","0","18","0","0"
Quarterly,1,8,0.00,0.00,0.00,0,0,13,0,0,22,0,0
Quarterly,1,9,382.02,29.75,352.27,35,0,13,0,0,22,0,0
Quarterly,1,10,0.00,0.00,0.00,0,0,13,0,0,22,0,0
Quarterly,1,11,0.00,0.00,0.00,0,0,13,0,0,22,0,0
"Quarterly","1","12","0.00","29.75","-29.75","35","0","13","0","0","22","0","0"
"Quarterly","2","1","0.00","7.80","-7.80","13","0","13","0","0","22","0","0"
Quarterly,2,2,0.00,0.00,0.00,0,0,13,0,0,22,0,0
Quarterly,2,3,153.52,29.75,123.77,35,0,13,0,0,22,0,0
Quarterly,2,4,0.00,0.00,0.00,0,0,12,0,0,23,0,0
Quarterly,2,5,0.00,0.00,0.00,0,0,12,0,0,23,0,0
Quarterly,2,6,208.18,29.75,178.43,35,0,13,0,0,22,0,1
"Quarterly","2","7","0.00","7.80","-7.80","13","0","13","0","0","22","0","0"
Quarterly,2,8,0.00,0.00,0.00,0,0,13,0,0,22,0,0
Quarterly,2,9,61.26,29.75,31.51,35,0,14,0,0,21,0,4
Quarterly,2,10,0.00,0.00,0.00,0,0,14,0,0,21,0,3
Quarterly,2,11,0.00,0.00,0.00,0,0,14,0,0,21,0,2
Quarterly,2,12,251.33,29.75,221.58,35,0,14,0,0,21,0,4
"Quarterly","3","1","0.00","8.40","-8.40","14","0","14","0","0","21","0","4"
Quarterly,3,2,0.00,0.00,0.00,0,0,14,0,0,21,0,4
Quarterly,3,3,125.88,29.75,96.13,35,0,13,0,0,22,0,4
Quarterly,3,4,0.00,0.00,0.00,0,0,13,0,0,22,0,4
Quarterly,3,5,0.00,0.00,0.00,0,0,13,0,0,22,0,4
Quarterly,3,6,116.18,29.75,86.43,35,0,14,0,0,21,0,4
"Quarterly","3","7","0.00","8.40","-8.40","14","0","14","0","0","21","0","4"
Quarterly,3,8,0.00,0.00,0.00,0,0,14,0,0,21,0,4
Quarterly,3,9,291.43,29.75,261.68,35,0,13,0,0,22,0,5
Quarterly,3,10,0.00,0.00,0.00,0,0,13,0,0,22,0,4
Quarterly,3,11,0.00,0.00,0.00,0,0,13,0,0,22,0,4
Quarterly,3,12,199.64,29.75,169.89,35,0,14,0,0,21,1,7
"Quarterly","4","1","0.00","7.80","-7.80","13","0","14","0","0","21","1","6"
Quarterly,4,2,0.00,0.00,0.00,0,0,14,0,0,21,1,5
Quarterly,4,3,162.54,28.90,133.64,34,0,15,0,0,20,1,9
Quarterly,4,4,0.00,0.00,0.00,0,0,15,0,0,20,1,6
Quarterly,4,5,0.00,0.00,0.00,0,0,15,0,0,20,1,5
Quarterly,4,6,150.86,28.90,121.96,34,0,14,0,0,21,1,10
"Quarterly","4","7","0.00","7.80","-7.80","13","0","14","0","0","21","1","8"
Quarterly,4,8,0.00,0.00,0.00,0,0,14,0,0,21,1,6
Quarterly,4,9,50.20,28.90,21.30,34,0,14,0,0,21,1,10
Quarterly,4,10,0.00,0.00,0.00,0,0,14,0,0,21,1,8
Quarterly,4,11,0.00,0.00,0.00,0,0,14,0,0,21,1,6
Quarterly,4,12,190.92,28.90,162.02,34,0,13,0,0,22,1,10
"Quarterly","5","1","0.00","7.80","-7.80","13","0","13","0","0","22","1","10"
Quarterly,5,2,0.00,0.00,0.00,0,0,13,0,0,22,1,8
Quarterly,5,3,101.21,28.90,72.31,34,0,14,0,0,21,2,11
Quarterly,5,4,0.00,0.00,0.00,0,0,14,0,0,21,2,11
Quarterly,5,5,0.00,0.00,0.00,0,0,14,0,0,21,2,9
Quarterly,5,6,205.63,28.05,177.58,33,0,14,0,0,21,2,11
"Quarterly","5","7","0.00","8.40","-8.40","14","0","14","0","0","21","2","11"
Quarterly,5,8,0.00,0.00,0.00,0,0,14,0,0,21,2,9
Quarterly,5,9,118.47,28.05,90.42,33,0,12,0,0,23,2,11
Quarterly,5,10,0.00,0.00,0.00,0,0,12,0,0,23,2,11
Quarterly,5,11,0.00,0.00,0.00,0,0,12,0,0,23,2,10
Quarterly,5,12,165.47,28.05,137.42,33,0,11,0,0,24,2,11
"Quarterly","6","1","0.00","6.60","-6.60","11","0","11","0","0","24","2","11"
Quarterly,6,2,0.00,0.00,0.00,0,0,11,0,0,24,2,10
Quarterly,6,3,96.28,28.05,68.23,33,0,10,0,0,25,2,10
Quarterly,6,4,0.00,0.00,0.00,0,0,10,0,0,25,2,10
Quarterly,6,5,0.00,0.00,0.00,0,0,10,0,0,25,2,10
Quarterly,6,6,190.11,28.05,162.06,33,0,11,0,0,24,3,10
"Quarterly","6","7","0.00","6.00","-6.00","10","0","11","0","0","24","3","10"
Quarterly,6,8,0.00,0.00,0.00,0,0,11,0,0,24,3,10
Quarterly,6,9,113.85,27.20,86.65,32,0,11,0,0,24,4,11
Quarterly,6,10,0.00,0.00,0.00,0,0,11,0,0,24,4,11
Quarterly,6,11,0.00,0.00,0.00,0,0,11,0,0,24,4,11
Quarterly,6,12,173.07,26.35,146.72,31,0,13,0,0,22,4,11
"Quarterly","7","1","0.00","7.20","-7.20","12","0","13","0","0","22","4","11"
Quarterly,7,2,0.00,0.00,0.00,0,0,13,0,0,22,4,11
Quarterly,7,3,159.33,26.35,132.98,31,0,13,0,0,22,4,11
Quarterly,7,4,0.00,0.00,0.00,0,0,13,0,0,22,4,11
Quarterly,7,5,0.00,0.00,0.00,0,0,13,0,0,22,4,11
Quarterly,7,6,54.77,26.35,28.42,31,0,12,0,0,23,4,11
"Quarterly","7","7","0.00","6.60","-6.60","11","0","12","0","0","23","4","11"
Quarterly,7,8,0.00,0.00,0.00,0,0,12,0,0,23,4,11
Quarterly,7,9,123.48,26.35,97.13,31,0,12,0,0,23,4,11
Quarterly,7,10,0.00,0.00,0.00,0,0,12,0,0,23,4,11
Quarterly,7,11,0.00,0.00,0.00,0,0,12,0,0,23,4,11
Quarterly,7,12,157.29,26.35,130.94,31,0,12,0,0,23,4,11
"Quarterly","8","1","0.00","6.60","-6.60","11","0","12","0","0","23","4","11"
Quarterly,8,2,0.00,0.00,0.00,0,0,12,0,0,23,4,11
Quarterly,8,3,95.54,26.35,69.19,31,0,13,0,0,22,4,10
Quarterly,8,4,0.00,0.00,0.00,0,0,13,0,0,22,4,10
Quarterly,8,5,0.00,0.00,0.00,0,0,13,0,0,22,4,10
Quarterly,8,6,239.98,26.35,213.63,31,0,11,0,0,24,4,10
"Quarterly","8","7","0.00","6.60","-6.60","11","0","11","0","0","24","4","10"
Quarterly,8,8,0.00,0.00,0.00,0,0,11,0,0,24,4,10
Quarterly,8,9,194.27,26.35,167.92,31,0,11,0,0,24,4,10
Quarterly,8,10,0.00,0.00,0.00,0,0,11,0,0,24,4,10
Quarterly,8,11,0.00,0.00,0.00,0,0,11,0,0,24,4,10
Quarterly,8,12,176.49,26.35,150.14,31,0,12,0,0,23,4,10
"Quarterly","9","1","0.00","7.20","-7.20","12","0","12","0","0","23","4","10"
Quarterly,9,2,0.00,0.00,0.00,0,0,12,0,0,23,4,10
Quarterly,9,3,72.23,26.35,45.88,31,0,11,0,0,24,4,10
Quarterly,9,4,0.00,0.00,0.00,0,0,11,0,0,24,4,10
Quarterly,9,5,0.00,0.00,0.00,0,0,11,0,0,24,4,10
Quarterly,9,6,32.56,26.35,6.21,31,0,11,0,0,24,5,11
"Quarterly","9","7","0.00","6.60","-6.60","11","0","11","0","0","24","5","11"
Quarterly,9,8,0.00,0.00,0.00,0,0,11,0,0,24,5,11
"Quarterly","9","9","0.00","25.50","-25.50","30","0","10","0","0","25","5","11"
Quarterly,9,10,0.00,0.00,0.00,0,0,10,0,0,25,5,11
Quarterly,9,11,0.00,0.00,0.00,0,0,10,0,0,25,5,11
Quarterly,9,12,35.57,25.50,10.07,30,0,9,0,0,26,5,11
"Quarterly","10","1","0.00","5.40","-5.40","9","0","9","0","0","26","5","11"
Quarterly,10,2,0.00,0.00,0.00,0,0,9,0,0,26,5,11
Quarterly,10,3,40.43,25.50,14.93,30,0,7,0,0,28,5,11
Quarterly,10,4,0.00,0.00,0.00,0,0,7,0,0,28,5,11
Quarterly,10,5,0.00,0.00,0.00,0,0,7,0,0,28,5,11
Quarterly,10,6,50.20,25.50,24.70,30,0,8,0,0,27,5,11
"Quarterly","10","7","0.00","4.80","-4.80","8","0","8","0","0","27","5","11"
Quarterly,10,8,0.00,0.00,0.00,0,0,8,0,0,27,5,11
"Quarterly","10","9","0.00","25.50","-25.50","30","0","7","0","0","28","5","11"
Quarterly,10,10,0.00,0.00,0.00,0,0,7,0,0,28,5,11
Quarterly,10,11,0.00,0.00,0.00,0,0,7,0,0,28,5,11
Quarterly,10,12,76.00,25.50,50.50,30,0,5,0,0,30,5,11
"Year end only","1","1","0.00","12.00","-12.00","20","0","19","0","0","16","0","0"
Year end only,1,2,0.00,0.00,0.00,0,0,19,0,0,16,0,0
Year end only,1,3,0.00,0.00,0.00,0,0,19,0,0,16,0,0
Year end only,1,4,0.00,0.00,0.00,0,0,19,0,0,16,0,0
Year end only,1,5,0.00,0.00,0.00,0,0,18,0,0,17,0,0
Year end only,1,6,0.00,0.00,0.00,0,0,17,0,0,18,0,0
Year end only,1,7,0.00,0.00,0.00,0,0,15,0,0,20,0,0
Year end only,1,8,0.00,0.00,0.00,0,0,10,0,0,25,0,0
Year end only,1,9,0.00,0.00,0.00,0,0,8,0,0,27,0,0
Year end only,1,10,0.00,0.00,0.00,0,0,8,0,0,27,0,0
Year end only,1,11,0.00,0.00,0.00,0,0,8,0,0,27,0,0
"Year end only","1","12","0.00","29.75","-29.75","35","0","8","0","0","27","0","0"
"Year end only","2","1","0.00","4.80","-4.80","8","0","7","0","0","28","0","0"
Year end only,2,2,0.00,0.00,0.00,0,0,7,0,0,28,0,0
Year end only,2,3,0.00,0.00,0.00,0,0,7,0,0,28,0,0
Year end only,2,4,0.00,0.00,0.00,0,0,5,0,0,30,0,0
Year end only,2,5,0.00,0.00,0.00,0,0,5,0,0,30,0,0
Year end only,2,6,0.00,0.00,0.00,0,0,5,0,0,30,0,0
Year end only,2,7,0.00,0.00,0.00,0,0,4,0,0,31,0,0
Year end only,2,8,0.00,0.00,0.00,0,0,3,0,0,32,0,0
Year end only,2,9,0.00,0.00,0.00,0,0,1,0,0,34,0,0
Year end only,2,10,0.00,0.00,0.00,0,0,0,0,0,35,0,0
Year end only,2,11,0.00,0.00,0.00,0,0,0,0,0,35,0,0
"Year end only","2","12","0.00","29.75","-29.75","35","0","0","0","0","35","0","0"
Year end only,3,1,0.00,0.00,0.00,0,0,0,0,0,35,0,0
Year end only,3,2,0.00,0.00,0.00,0,0,0,0,0,35,0,0
Year end only,3,3,0.00,0.00,0.00,0,0,0,0,0,35,0,0
Year end only,3,4,0.00,0.00,0.00,0,0,0,0,0,35,0,0
Year end only,3,5,0.00,0.00,0.00,0,0,0,0,0,35,0,0
Year end only,3,6,0.00,0.00,0.00,0,0,0,0,0,35,0,0
Year end only,3,7,0.00,0.00,0.00,0,0,0,0,0,35,0,0
Year end only,3,8,0.00,0.00,0.00,0,0,0,0,0,35,0,0
Year end only,3,9,0.00,0.00,0.00,0,0,0,0,0,35,0,0
Year end only,3,10,0.00,0.00,0.00,0,0,0,0,0,35,0,0
Year end only,3,11,0.00,0.00,0.00,0,0,0,0,0,35,0,0
Year end only,3,12,199.64,29.75,169.89,35,0,3,0,0,32,1,1
"Year end only","4","1","0.00","1.80","-1.80","3","0","3","0","0","32","1","1"
Year end only,4,2,0.00,0.00,0.00,0,0,3,0,0,32,1,1
Year end only,4,3,0.00,0.00,0.00,0,0,3,0,0,32,1,1
Year end only,4,4,0.00,0.00,0.00,0,0,3,0,0,32,1,1
Year end only,4,5,0.00,0.00,0.00,0,0,3,0,0,32,1,1
Year end only,4,6,0.00,0.00,0.00,0,0,3,0,0,32,1,1
Year end only,4,7,0.00,0.00,0.00,0,0,3,0,0,32,1,1
Year end only,4,8,0.00,0.00,0.00,0,0,3,0,0,32,1,1
Year end only,4,9,0.00,0.00,0.00,0,0,3,0,0,32,1,1
Year end only,4,10,0.00,0.00,0.00,0,0,3,0,0,32,1,1
Year end only,4,11,0.00,0.00,0.00,0,0,3,0,0,32,1,1
Year end only,4,12,81.29,28.90,52.39,34,0,4,0,0,31,1,1
"Year end only","5","1","0.00","2.40","-2.40","4","0","4","0","0","31","1","1"
Year end only,5,2,0.00,0.00,0.00,0,0,4,0,0,31,1,1
Year end only,5,3,0.00,0.00,0.00,0,0,4,0,0,31,1,1
Year end only,5,4,0.00,0.00,0.00,0,0,4,0,0,31,1,1
Year end only,5,5,0.00,0.00,0.00,0,0,4,0,0,31,1,1
Year end only,5,6,0.00,0.00,0.00,0,0,4,0,0,31,1,1
Year end only,5,7,0.00,0.00,0.00,0,0,4,0,0,31,1,1
Year end only,5,8,0.00,0.00,0.00,0,0,4,0,0,31,1,1
Year end only,5,9,0.00,0.00,0.00,0,0,4,0,0,31,1,1
Year end only,5,10,0.00,0.00,0.00,0,0,4,0,0,31,1,1
Year end only,5,11,0.00,0.00,0.00,0,0,4,0,0,31,1,1
"Year end only","5","12","7.84","28.90","-21.06","34","0","2","0","0","33","1","1"
"Year end only","6","1","0.00","1.20","-1.20","2","0","2","0","0","33","1","1"
Year end only,6,2,0.00,0.00,0.00,0,0,2,0,0,33,1,1
Year end only,6,3,0.00,0.00,0.00,0,0,2,0,0,33,1,1
Year end only,6,4,0.00,0.00,0.00,0,0,2,0,0,33,1,1
Year end only,6,5,0.00,0.00,0.00,0,0,2,0,0,33,1,1
Year end only,6,6,0.00,0.00,0.00,0,0,2,0,0,33,1,1
Year end only,6,7,0.00,0.00,0.00,0,0,2,0,0,33,1,1
Year end only,6,8,0.00,0.00,0.00,0,0,2,0,0,33,1,1
Year end only,6,9,0.00,0.00,0.00,0,0,2,0,0,33,1,1
Year end only,6,10,0.00,0.00,0.00,0,0,2,0,0,33,1,1
Year end only,6,11,0.00,0.00,0.00,0,0,2,0,0,33,1,1
Year end only,6,12,127.00,28.90,98.10,34,0,3,0,0,32,1,1
"Year end only","7","1","0.00","1.80","-1.80","3","0","3","0","0","32","1","1"
Year end only,7,2,0.00,0.00,0.00,0,0,3,0,0,32,1,1
Year end only,7,3,0.00,0.00,0.00,0,0,3,0,0,32,1,1
Year end only,7,4,0.00,0.00,0.00,0,0,3,0,0,32,1,1
Year end only,7,5,0.00,0.00,0.00,0,0,3,0,0,32,1,1
Year end only,7,6,0.00,0.00,0.00,0,0,3,0,0,32,1,1
Year end only,7,7,0.00,0.00,0.00,0,0,3,0,0,32,1,1
Year end only,7,8,0.00,0.00,0.00,0,0,3,0,0,32,1,1
Year end only,7,9,0.00,0.00,0.00,0,0,3,0,0,32,1,1
Year end only,7,10,0.00,0.00,0.00,0,0,3,0,0,32,1,1
Year end only,7,11,0.00,0.00,0.00,0,0,3,0,0,32,1,1
Year end only,7,12,76.00,28.90,47.10,34,0,4,0,0,31,1,1
"Year end only","8","1","0.00","2.40","-2.40","4","0","4","0","0","31","1","1"
Year end only,8,2,0.00,0.00,0.00,0,0,4,0,0,31,1,1
Year end only,8,3,0.00,0.00,0.00,0,0,4,0,0,31,1,1
Year end only,8,4,0.00,0.00,0.00,0,0,4,0,0,31,1,1
Year end only,8,5,0.00,0.00,0.00,0,0,4,0,0,31,1,1
Year end only,8,6,0.00,0.00,0.00,0,0,4,0,0,31,1,1
Year end only,8,7,0.00,0.00,0.00,0,0,4,0,0,31,1,1
Year end only,8,8,0.00,0.00,0.00,0,0,4,0,0,31,1,1
Year end only,8,9,0.00,0.00,0.00,0,0,4,0,0,31,1,1
Year end only,8,10,0.00,0.00,0.00,0,0,4,0,0,31,1,1
Year end only,8,11,0.00,0.00,0.00,0,0,4,0,0,31,1,1
Year end only,8,12,95.20,28.90,66.30,34,0,4,0,0,31,1,1
"Year end only","9","1","0.00","2.40","-2.40","4","0","4","0","0","31","1","1"
Year end only,9,2,0.00,0.00,0.00,0,0,4,0,0,31,1,1
Year end only,9,3,0.00,0.00,0.00,0,0,4,0,0,31,1,1
Year end only,9,4,0.00,0.00,0.00,0,0,4,0,0,31,1,1
Year end only,9,5,0.00,0.00,0.00,0,0,4,0,0,31,1,1
Year end only,9,6,0.00,0.00,0.00,0,0,4,0,0,31,1,1
Year end only,9,7,0.00,0.00,0.00,0,0,4,0,0,31,1,1
Year end only,9,8,0.00,0.00,0.00,0,0,4,0,0,31,1,1
Year end only,9,9,0.00,0.00,0.00,0,0,4,0,0,31,1,1
Year end only,9,10,0.00,0.00,0.00,0,0,4,0,0,31,1,1
Year end only,9,11,0.00,0.00,0.00,0,0,4,0,0,31,1,1
Year end only,9,12,35.57,28.90,6.67,34,0,3,0,0,32,1,1
"Year end only","10","1","0.00","1.80","-1.80","3","0","3","0","0","32","1","1"
Year end only,10,2,0.00,0.00,0.00,0,0,3,0,0,32,1,1
Year end only,10,3,0.00,0.00,0.00,0,0,3,0,0,32,1,1
Year end only,10,4,0.00,0.00,0.00,0,0,3,0,0,32,1,1
Year end only,10,5,0.00,0.00,0.00,0,0,3,0,0,32,1,1
Year end only,10,6,0.00,0.00,0.00,0,0,3,0,0,32,1,1
Year end only,10,7,0.00,0.00,0.00,0,0,3,0,0,32,1,1
Year end only,10,8,0.00,0.00,0.00,0,0,3,0,0,32,1,1
Year end only,10,9,0.00,0.00,0.00,0,0,3,0,0,32,1,1
Year end only,10,10,0.00,0.00,0.00,0,0,3,0,0,32,1,1
Year end only,10,11,0.00,0.00,0.00,0,0,3,0,0,32,1,1
Year end only,10,12,223.24,28.90,194.34,34,0,4,0,0,31,1,1
"Best mix","1","1","0.00","12.00","-12.00","20","0","19","0","0","16","0","0"
Best mix,1,2,0.00,0.00,0.00,0,0,19,0,0,16,0,0
Best mix,1,3,213.47,17.00,196.47,20,0,19,0,0,16,0,0
Best mix,1,4,0.00,0.00,0.00,0,0,19,0,0,16,0,0
Best mix,1,5,0.00,0.00,0.00,0,0,18,0,0,17,0,0
Best mix,1,6,204.77,17.00,187.77,20,0,17,0,0,18,0,0
"Best mix","1","7","0.00","10.20","-10.20","17","0","16","0","0","19","0","0"
Best mix,1,8,0.00,0.00,0.00,0,0,12,0,0,23,0,0
Best mix,1,9,382.02,17.00,365.02,20,0,12,0,0,23,0,0
Best mix,1,10,0.00,0.00,0.00,0,0,12,0,0,23,0,0
Best mix,1,11,0.00,0.00,0.00,0,0,12,0,0,23,0,0
"Best mix","1","12","0.00","29.75","-29.75","35","0","12","0","0","23","0","0"
"Best mix","2","1","0.00","7.20","-7.20","12","0","12","0","0","23","0","0"
Best mix,2,2,0.00,0.00,0.00,0,0,12,0,0,23,0,0
Best mix,2,3,153.52,17.00,136.52,20,0,12,0,0,23,0,0
Best mix,2,4,0.00,0.00,0.00,0,0,11,0,0,24,0,0
Best mix,2,5,0.00,0.00,0.00,0,0,11,0,0,24,0,0
Best mix,2,6,208.18,17.00,191.18,20,0,12,0,0,23,0,0
"Best mix","2","7","0.00","7.20","-7.20","12","0","12","0","0","23","0","0"
Best mix,2,8,0.00,0.00,0.00,0,0,12,0,0,23,0,0
Best mix,2,9,46.58,17.00,29.58,20,0,12,0,0,23,0,0
Best mix,2,10,0.00,0.00,0.00,0,0,12,0,0,23,0,0
Best mix,2,11,0.00,0.00,0.00,0,0,12,0,0,23,0,0
Best mix,2,12,251.33,29.75,221.58,35,0,12,0,0,23,0,0
"Best mix","3","1","0.00","7.20","-7.20","12","0","12","0","0","23","0","0"
Best mix,3,2,0.00,0.00,0.00,0,0,12,0,0,23,0,0
Best mix,3,3,125.88,17.00,108.88,20,0,12,0,0,23,0,0
Best mix,3,4,0.00,0.00,0.00,0,0,12,0,0,23,0,0
Best mix,3,5,0.00,0.00,0.00,0,0,12,0,0,23,0,0
Best mix,3,6,116.18,17.00,99.18,20,0,13,0,0,22,0,0
"Best mix","3","7","0.00","7.80","-7.80","13","0","13","0","0","22","0","0"
Best mix,3,8,0.00,0.00,0.00,0,0,13,0,0,22,0,0
Best mix,3,9,291.43,17.00,274.43,20,0,12,0,0,23,0,0
Best mix,3,10,0.00,0.00,0.00,0,0,12,0,0,23,0,0
Best mix,3,11,0.00,0.00,0.00,0,0,12,0,0,23,0,0
Best mix,3,12,199.64,29.75,169.89,35,0,13,0,0,22,1,1
"Best mix","4","1","0.00","7.80","-7.80","13","0","13","0","0","22","1","1"
Best mix,4,2,0.00,0.00,0.00,0,0,13,0,0,22,1,1
Best mix,4,3,162.54,17.00,145.54,20,0,14,0,0,21,1,1
Best mix,4,4,0.00,0.00,0.00,0,0,14,0,0,21,1,1
Best mix,4,5,0.00,0.00,0.00,0,0,14,0,0,21,1,1
Best mix,4,6,150.86,17.00,133.86,20,0,13,0,0,22,1,1
"Best mix","4","7","0.00","7.80","-7.80","13","0","13","0","0","22","1","1"
Best mix,4,8,0.00,0.00,0.00,0,0,13,0,0,22,1,1
Best mix,4,9,50.20,17.00,33.20,20,0,14,0,0,21,1,1
Best mix,4,10,0.00,0.00,0.00,0,0,14,0,0,21,1,1
Best mix,4,11,0.00,0.00,0.00,0,0,14,0,0,21,1,1
Best mix,4,12,190.92,28.90,162.02,34,0,13,0,0,22,1,1
"Best mix","5","1","0.00","7.80","-7.80","13","0","13","0","0","22","1","1"
Best mix,5,2,0.00,0.00,0.00,0,0,13,0,0,22,1,1
Best mix,5,3,101.21,17.00,84.21,20,0,14,0,0,21,2,2
Best mix,5,4,0.00,0.00,0.00,0,0,14,0,0,21,2,2
Best mix,5,5,0.00,0.00,0.00,0,0,14,0,0,21,2,2
Best mix,5,6,205.63,16.15,189.48,19,0,14,0,0,21,2,2
"Best mix","5","7","0.00","8.40","-8.40","14","0","14","0","0","21","2","2"
Best mix,5,8,0.00,0.00,0.00,0,0,14,0,0,21,2,2
Best mix,5,9,118.47,16.15,102.32,19,0,12,0,0,23,2,2
Best mix,5,10,0.00,0.00,0.00,0,0,12,0,0,23,2,2
Best mix,5,11,0.00,0.00,0.00,0,0,12,0,0,23,2,2
Best mix,5,12,173.31,28.05,145.26,33,0,12,0,0,23,2,2
"Best mix","6","1","0.00","7.20","-7.20","12","0","12","0","0","23","2","2"
Best mix,6,2,0.00,0.00,0.00,0,0,12,0,0,23,2,2
Best mix,6,3,81.29,16.15,65.14,19,0,10,0,0,25,2,2
Best mix,6,4,0.00,0.00,0.00,0,0,10,0,0,25,2,2
Best mix,6,5,0.00,0.00,0.00,0,0,10,0,0,25,2,2
Best mix,6,6,169.79,16.15,153.64,19,0,10,0,0,25,2,2
"Best mix","6","7","0.00","5.40","-5.40","9","0","10","0","0","25","2","2"
Best mix,6,8,0.00,0.00,0.00,0,0,10,0,0,25,2,2
Best mix,6,9,113.85,16.15,97.70,19,0,10,0,0,25,3,3
Best mix,6,10,0.00,0.00,0.00,0,0,10,0,0,25,3,3
Best mix,6,11,0.00,0.00,0.00,0,0,10,0,0,25,3,3
Best mix,6,12,173.07,27.20,145.87,32,0,12,0,0,23,3,3
"Best mix","7","1","0.00","7.20","-7.20","12","0","12","0","0","23","3","3"
Best mix,7,2,0.00,0.00,0.00,0,0,12,0,0,23,3,3
Best mix,7,3,159.33,15.30,144.03,18,0,12,0,0,23,3,3
Best mix,7,4,0.00,0.00,0.00,0,0,12,0,0,23,3,3
Best mix,7,5,0.00,0.00,0.00,0,0,12,0,0,23,3,3
Best mix,7,6,54.77,15.30,39.47,18,0,11,0,0,24,3,3
"Best mix","7","7","0.00","6.00","-6.00","10","0","11","0","0","24","3","3"
Best mix,7,8,0.00,0.00,0.00,0,0,11,0,0,24,3,3
Best mix,7,9,123.48,15.30,108.18,18,0,11,0,0,24,3,3
Best mix,7,10,0.00,0.00,0.00,0,0,11,0,0,24,3,3
Best mix,7,11,0.00,0.00,0.00,0,0,11,0,0,24,3,3
Best mix,7,12,157.29,27.20,130.09,32,0,10,0,0,25,3,3
"Best mix","8","1","0.00","6.00","-6.00","10","0","10","0","0","25","3","3"
Best mix,8,2,0.00,0.00,0.00,0,0,10,0,0,25,3,3
Best mix,8,3,78.16,15.30,62.86,18,0,11,0,0,24,3,3
Best mix,8,4,0.00,0.00,0.00,0,0,11,0,0,24,3,3
Best mix,8,5,0.00,0.00,0.00,0,0,11,0,0,24,3,3
Best mix,8,6,239.98,15.30,224.68,18,0,10,0,0,25,3,3
"Best mix","8","7","0.00","6.00","-6.00","10","0","10","0","0","25","3","3"
Best mix,8,8,0.00,0.00,0.00,0,0,10,0,0,25,3,3
Best mix,8,9,194.27,15.30,178.97,18,0,10,0,0,25,3,3
Best mix,8,10,0.00,0.00,0.00,0,0,10,0,0,25,3,3
Best mix,8,11,0.00,0.00,0.00,0,0,10,0,0,25,3,3
Best mix,8,12,176.49,27.20,149.29,32,0,11,0,0,24,3,3
"Best mix","9","1","0.00","6.60","-6.60","11","0","11","0","0","24","3","3"
Best mix,9,2,0.00,0.00,0.00,0,0,11,0,0,24,3,3
Best mix,9,3,72.23,15.30,56.93,18,0,10,0,0,25,3,3
Best mix,9,4,0.00,0.00,0.00,0,0,10,0,0,25,3,3
Best mix,9,5,0.00,0.00,0.00,0,0,10,0,0,25,3,3
Best mix,9,6,32.56,15.30,17.26,18,0,10,0,0,25,3,3
"Best mix","9","7","0.00","6.00","-6.00","10","0","10","0","0","25","3","3"
Best mix,9,8,0.00,0.00,0.00,0,0,10,0,0,25,3,3
"Best mix","9","9","0.00","15.30","-15.30","18","0","9","0","0","26","3","3"
Best mix,9,10,0.00,0.00,0.00,0,0,9,0,0,26,3,3
Best mix,9,11,0.00,0.00,0.00,0,0,9,0,0,26,3,3
Best mix,9,12,35.57,27.20,8.37,32,0,8,0,0,27,3,3
"Best mix","10","1","0.00","4.80","-4.80","8","0","8","0","0","27","3","3"
Best mix,10,2,0.00,0.00,0.00,0,0,8,0,0,27,3,3
Best mix,10,3,40.43,15.30,25.13,18,0,7,0,0,28,3,3
Best mix,10,4,0.00,0.00,0.00,0,0,7,0,0,28,3,3
Best mix,10,5,0.00,0.00,0.00,0,0,7,0,0,28,3,3
Best mix,10,6,50.20,15.30,34.90,18,0,8,0,0,27,3,3
"Best mix","10","7","0.00","4.80","-4.80","8","0","8","0","0","27","3","3"
Best mix,10,8,0.00,0.00,0.00,0,0,8,0,0,27,3,3
"Best mix","10","9","0.00","15.30","-15.30","18","0","7","0","0","28","3","3"
Best mix,10,10,0.00,0.00,0.00,0,0,7,0,0,28,3,3
Best mix,10,11,0.00,0.00,0.00,0,0,7,0,0,28,3,3
Best mix,10,12,76.00,27.20,48.80,32,0,5,0,0,30,3,3
