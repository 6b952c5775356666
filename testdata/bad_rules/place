SST beside 1
