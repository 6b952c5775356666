SST below 1 -5
