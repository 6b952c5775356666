coal around 6
SST below 1