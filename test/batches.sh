#!/bin/sh
# Runs the commands on an hour of a fusion filter, in which runs take 100,000 messages and publish
# as many. Each takes seconds. One that goes over a batch for every message takes minutes.
set -eu
. "$(dirname "$0")/helpers.sh"

cat > robot << END
sensor imu
sensor gps
motor wheels
motor arm
handler split
  reads imu all
  writes motion
handler reach skew 1s
  reads imu all
  reads gps newest
  writes arm
handler fuse timer skew 500ms
  reads motion all
  reads gps all 5 hold 2s
  writes wheels
END

# Nothing runs for the first 500 seconds. Then the outputs of two long runs are interleaved.
awk 'BEGIN {
  for (n = 1; n <= 720000; n++) {
    at = (n * 5) "e-3"
    print at, "publish imu"
    if (n % 200 == 0) print at, "publish gps"
    if (n < 100000 || n % 20 != 0) continue
    print at, "start split\n" at, "start reach"
    for (k = n == 100000 ? n : 1; k > 0; k--) print at, "publish motion\n" at, "publish arm"
    print at, "end split\n" at, "end reach"
    print at, "start fuse\n" at, "publish wheels\n" at, "end fuse"
  }
}' > trace

howold_within 30 report robot trace
expect_line 'imu -> arm 131000 - 95.000 499995.000 499995.000 499995.000 #1'
expect_line 'fuse 31001 12400 0.000 400.000 900.000 900.000'
expect_line 'imu -> split 720000 720000 0 0 0 0 0'
expect_line 'gps -> fuse 3600 3105 0 495 0 27900 0'

howold_within 30 explain robot trace wheels 1
expect_line 'imu #100000 500.000 0.000'
expect_line 'motion #100000 -> fuse 0.000 0.000 0.000 0.000'

howold_within 30 deliveries robot trace
expect_line 'imu,1,0.005,split,used,499995.000000'

# One reading is behind a whole batch, so each of its run's commands has only one row.
awk 'BEGIN {
  print "0 publish imu\n1 start split"
  for (n = 0; n < 100000; n++) print "1 publish motion"
  print "2 start fuse"
  for (n = 0; n < 100000; n++) print "2 publish wheels"
}' > trace

howold_within 30 readings robot trace
expect_line 'wheels,100000,2.000,imu,1,0.000,2000.000000,false,true'
