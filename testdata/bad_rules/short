SST below
