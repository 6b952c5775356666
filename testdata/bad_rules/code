# A query.
SST? below 1
