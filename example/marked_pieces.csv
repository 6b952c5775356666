box,position_mm,length_mm,rock,fits,lost_above_mm,lost_below_mm
1,40,300,SST,,,
1,340,320,SST,yes,,
1,670,250,COAL,yes,,70
1,930,420,GR,no,,
1,1400,930,SH,,,
2,0,620,SST,yes,,
