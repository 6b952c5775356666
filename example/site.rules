# code  place   weight  max_mm
COAL    around  6
CLAY    above   3
SH      below   2       150
GR      below   0
*       below   1
