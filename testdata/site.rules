# code  place   weight  max_mm
COAL    around  6
CLAY    above   3
SH      below   2       150     # shale parts along its bedding, a little at a time
GR      below   0               # granite is never lost
*       below   1
