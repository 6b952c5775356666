SST below 1001
