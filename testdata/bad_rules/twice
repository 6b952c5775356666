SST below 1
GR below 0
sst above 2
