SST below 1 2 3
