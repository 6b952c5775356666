# The ends of each range, and a maximum for each place.
HEAVY     around  1000  2147483647
NOTHING   above   1000  0
UP        above   1     10
ROUND     around  1     11
ABCDEFG8  below   1
ABCDEFG   above   1
