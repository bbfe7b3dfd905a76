# A shuttle's perception pipeline.
lidar    1 -> 1 odometry
imu      1 -> 10 odometry
odometry 1 -> 4 mapper            # four scans in, one map out
mapper   4 -> 1 odometry start 4  # corrections are fed back
camera   1 -> 3 planner
mapper   2 -> 1 planner
