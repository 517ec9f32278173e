#!/bin/sh
# Draws robots with tangled feedback loops, and gives each a long trace in which the loops' sensors
# are seldom sampled. No command has much to print, so each takes about a second. One that goes back
# over the trace for every motor command takes minutes.
set -eu
. "$(dirname "$0")/helpers.sh"

for seed in 1 2 3 4 5 6 7 8; do
  draw_robot "$seed" '
    function reads(topic) { print "reads", topic, (below(2) ? "newest" : "queue 3") > "robot" }

    BEGIN {
      print "sensor goal\nsensor map\nsensor imu\nmotor leg\nmotor arm" > "robot"
      count = 2 + below(6)
      for (h = 0; h < count; h++) {
        print "handler h" h (below(2) ? " timer" : "") "\nwrites t" h > "robot"
        after = (h + 1) % count
        print "reads t" after " newest" > "robot"
        for (t = 0; t < count; t++) if (t != after && below(3) == 0) reads("t" t)
        if (below(2)) reads("goal")
        if (below(2)) reads("map")
      }

      print "handler walk\nwrites leg\nreads imu newest\nreads t0 newest" > "robot"
      print "handler grip\nwrites arm\nreads t1 newest" > "robot"
      for (now = 0; now < 40000; now++) {
        if (now % 9000 == 0) print now, "publish goal"
        if (now % 15000 == 7) print now, "publish map"
        for (h = 0; h < count; h++) if (below(8) > 0) run("h" h, "t" h)
        print now, "publish imu"
        run("walk", "leg")
        if (below(20) == 0) run("grip", "arm")
      }
    }'

  howold_within 30 report robot trace
  howold_within 30 explain robot trace leg 40000
  howold_within 30 deliveries robot trace
  howold_within 30 readings robot trace
  grep -q '^leg,40000,39999.000,imu,40000,' out || { echo "seed $seed: no last reading"; exit 1; }
done
