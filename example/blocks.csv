box,position_mm,depth_mm
1,0,12000
1,1350,13500
2,620,15000
