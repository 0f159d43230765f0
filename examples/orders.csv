order,region,price,quantity,net,tax,shipping,total
1001,CA,76.20,12,914.40,45.72,12.85,972.97
1002,EU,48.00,8,384.00,76.80,3.06,463.86
1003,UK,11.80,12,141.60,28.32,11.6,181.52
1004,UK,39.20,18,705.60,141.12,4.08,850.80
1005,UK,1.60,24,38.40,7.68,6.43,52.51
1006,US,29.00,6,174.00,0.00,9.97,183.97
1007,UK,78.40,3,235.20,47.04,4.84,287.08
1008,US,13.20,5,66.00,0.00,,68.03
1009,EU,21.80,7,152.60,30.52,5.39,188.51
1010,UK,30.00,11,330.00,66.00,6.07,402.07
1011,UK,19.00,23,437.00,87.40,6.03,530.43
1012,US,30.80,1,30.80,0.00,9.39,40.19
1013,US,17.20,5,86.00,0.00,7.4,93.40
1014,EU,34.20,10,342.00,68.40,14.35,424.75
1015,EU,61.40,22,1350.80,270.16,8.92,1629.88
1016,EU,32.00,12,384.00,76.80,8.26,478.06
1017,US,71.60,11,787.60,0.00,5.78,793.38
1018,US,48.60,23,1117.80,0.00,5.6,1123.40
1019,EU,26.60,1,26.60,5.32,9.32,41.24
1020,US,2.20,18,39.60,0.00,10.57,50.17
1021,CA,38.80,19,737.20,36.86,2.18,776.24
1022,US,5.00,23,115.00,0.00,5.7,120.70
1023,UK,12.40,8,99.20,19.84,11.46,130.50
1024,CA,52.80,12,633.60,31.68,12.74,678.02
1025,CA,79.80,15,1197.00,59.85,4.21,1261.06
1026,CA,30.60,2,61.20,3.06,10.86,75.12
1027,EU,21.60,11,237.60,47.52,12.5,297.62
1028,CA,15.40,11,169.40,8.47,7.64,185.51
1029,EU,32.20,22,708.40,141.68,8.48,858.56
1030,CA,18.40,3,55.20,2.76,14.83,72.79
1031,UK,74.20,23,1706.60,341.32,,2056.25
1032,US,16.80,24,403.20,0.00,2.99,406.19
1033,EU,61.80,18,1112.40,222.48,10.31,1345.19
1034,EU,24.60,24,590.40,118.08,14.16,722.64
1035,CA,26.00,15,390.00,19.50,10.63,420.13
1036,UK,6.00,21,126.00,25.20,2.67,153.87
1037,US,34.60,7,242.20,0.00,4.67,246.87
1038,UK,64.80,14,907.20,181.44,4.18,1092.82
1039,UK,44.80,12,537.60,107.52,5.05,650.17
1040,EU,43.40,10,434.00,86.80,4.89,525.69
1041,US,63.80,6,382.80,0.00,12.69,395.49
1042,US,50.20,23,1154.60,0.00,8.5,1163.09
1043,US,28.40,10,284.00,0.00,11.62,295.62
1044,US,15.40,4,61.60,0.00,9.72,71.32
1045,UK,64.60,16,1033.60,206.72,8.93,1249.25
1046,UK,9.40,16,150.40,30.08,7.57,188.05
1047,CA,6.80,12,81.60,4.08,14.03,99.71
1048,EU,78.00,10,780.00,156.00,9.44,945.44
1049,CA,50.00,9,450.00,22.50,8.01,480.51
1050,CA,66.80,6,400.80,20.04,13.89,434.73
1051,EU,48.80,18,878.40,175.68,7.13,1061.21
1052,CA,69.00,9,621.00,31.05,11.48,663.53
1053,CA,51.60,21,1083.60,54.18,,1147.08
1054,CA,28.40,21,596.40,29.82,9.07,635.29
1055,US,36.20,6,217.20,0.00,11.21,228.41
1056,CA,34.60,17,588.20,29.41,4.9,622.51
1057,UK,20.60,12,247.20,49.44,11.77,308.41
1058,CA,71.20,3,213.60,10.68,10.53,234.81
1059,UK,63.40,19,1204.60,240.92,12.57,1458.09
1060,US,31.20,20,624.00,0.00,13.32,637.32
