#!/bin/sh
# Draws robots with feedback loops, every kind of input and a planner that seldom runs. Each gets a
# long trace that has at most 12 samples, so no command has more readings than that. `readings` has
# to take a time that's in step with the trace, which is under a second, and agree with `explain`,
# which traces one command from scratch.
set -eu
. "$(dirname "$0")/helpers.sh"

for seed in $(seq 24); do
  draw_robot "$seed" '
    function one_of(choices, words) { return words[1 + below(split(choices, words, ","))] }
    function reads(topic) { print "reads", topic, one_of(policies) > "robot" }

    BEGIN {
      policies = "newest,newest,queue,queue 3,queue hold,all,all hold"
      count = 1 + below(5)
      ticks = int(400000 / (count + 2))
      samples = 1 + below(12)
      print "sensor goal\nmotor leg\nhandler clock\nwrites tick" > "robot"
      for (h = 0; h < count; h++) {
        print "handler h" h "\nwrites t" h > "robot"
        for (t = 0; t < count; t++) if (t == (h + 1) % count || below(3) == 0) reads("t" t)
        if (below(3) == 0) reads("goal")
        if (h == 0 || below(3) == 0) reads("path")
        if (below(3) == 0) reads("tick")
        if (below(3) == 0) reads("leg")
      }

      print "handler walk\nwrites leg\nreads t0 newest" > "robot"
      print "handler plan\nwrites path\nreads goal newest" > "robot"
      print "reads", one_of("leg,leg,t0,t" (count - 1)), "all" > "robot"
      period = one_of("1,100,3000,6000,10000,20000,30000")

      # The clock has one long run, which usually began before the trace.
      if (below(4) == 0) print "0 start clock"
      for (now = 0; now < ticks; now++) {
        if (now % int(ticks / samples + 1) == 0) print now, "publish goal"
        print now, "publish tick"
        if (now % period == 0) run("plan", "path")
        for (h = 0; h < count; h++) run("h" h, "t" h)
        run("walk", "leg")
      }
    }'

  howold_within 20 readings robot trace

  last=$(grep -c 'publish leg' trace)
  "$PROGRAM" explain robot trace leg "$last" > story
  awk '/^Where/ { exit } $1 == "goal" { print substr($2, 2) }' story > expected
  awk -F, -v last="$last" '$2 == last && $5 != "" { print $5 }' out | diff expected - \
    || { echo "seed $seed: the last command's readings differ"; exit 1; }
done
