box,position_mm,length_mm,rock
1,40,620,SST
1,670,250,COAL
1,930,420,GR
1,1400,930,SH
2,0,620,SST
