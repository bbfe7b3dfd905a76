lidar  1 -> 4 mapper         # four scans in, one map out
mapper 4 -> 1 lidar start 4  # the map steers the next four scans
