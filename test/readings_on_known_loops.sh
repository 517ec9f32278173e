#!/bin/sh
# Runs `readings` on handwritten robots with feedback loops, whose commands descend from the whole
# trace. Each takes a second or two at most. One that goes back over the trace for each of many
# commands takes minutes.
set -eu
. "$(dirname "$0")/helpers.sh"

# Takes the number of rows, and the last of them.
expect_rows() {
  echo "expecting $*"
  howold_within 20 readings robot trace
  got="$(($(wc -l < out) - 1)) $(tail -1 out)"
  [ "$got" = "$*" ] || { echo "but got $got"; exit 1; }
}

# Recording began after the clock's one long run had started.
cat > robot << END
sensor goal
motor wheels
handler clock
  writes tick
handler plan
  reads goal newest
  reads tick newest
  reads path newest
  writes path
  writes wheels
END

awk 'BEGIN {
  print "0 publish goal"
  for (n = 1; n <= 90000; n++) {
    at = n "e-2"
    print at, "publish tick\n" at, "start plan"
    print at, "publish path\n" at, "publish wheels\n" at, "end plan"
  }
}' > trace

expect_rows 90000 wheels,90000,900.000,goal,1,0.000,900000.000000,false,false

# A planner looks over all the commands since its last run.
cat > robot << END
sensor goal
motor wheels
handler plan
  reads goal newest
  reads wheels all
  writes path
handler smooth
  reads path newest
  reads speed newest
  writes speed
handler drive
  reads speed newest
  writes wheels
END

# Takes the trace's length, and how often `plan` runs, in seconds.
planning() {
  awk -v seconds="$1" -v period="$2" 'BEGIN {
    for (n = 0; n < seconds * 100; n++) {
      at = n "e-2"
      if (n % 30000 == 0) print at, "publish goal"
      if (n % (period * 100) == 0) print at, "start plan\n" at, "publish path\n" at, "end plan"
      print at, "start smooth\n" at, "publish speed\n" at, "end smooth"
      print at, "start drive\n" at, "publish wheels\n" at, "end drive"
    }
  }' > trace
}

planning 1800 60
expect_rows 630000 wheels,180000,1799.990,goal,6,1500.000,299990.000000,false,true

for period in 60 300; do
  planning 3600 $period
  expect_rows 2340000 wheels,360000,3599.990,goal,12,3300.000,299990.000000,false,true
done

# Two motors have a loop each, and one gets far more commands than the other.
cat > robot << END
sensor goal
motor wheels
motor arm
handler drive
  reads goal newest
  reads wheels newest
  writes wheels
handler aim
  reads goal newest
  reads pose newest
  writes pose
handler reach
  reads pose newest
  writes arm
END

awk 'BEGIN {
  print "0 publish goal"
  for (n = 1; n <= 500000; n++) {
    print "1 start drive\n1 publish wheels\n1 end drive\n1 start aim\n1 publish pose\n1 end aim"
    if (n % 20 == 0) print "1 start reach\n1 publish arm\n1 end reach"
  }
}' > trace

expect_rows 525000 arm,25000,1.000,goal,1,0.000,1000.000000,false,true

# Here a loop gathers many readings, so it would take minutes to list those behind each of its runs.
awk 'BEGIN {
  for (n = 1; n <= 300000; n++) {
    print "1 publish goal\n1 start aim\n1 publish pose\n1 end aim"
    if (n % 100000 == 0) print "1 start reach\n1 publish arm\n1 end reach"
  }
}' > trace

expect_rows 600000 arm,3,1.000,goal,300000,1.000,0.000000,false,true

# Each message of a batch comes from a run of its own, and they share a feedback loop's long past.
cat > robot << END
sensor goal
motor wheels
handler plan
  reads goal queue
  reads path newest
  writes path
handler steer
  reads path queue hold
  writes motion
handler fuse
  reads motion all
  writes wheels
END

awk 'BEGIN {
  print "0 publish goal"
  for (n = 1; n <= 300000; n++) {
    print "1 start plan\n1 publish path\n1 end plan\n1 start steer\n1 publish motion\n1 end steer"
    if (n % 100000 == 0) print "1 start fuse\n1 publish wheels\n1 end fuse"
  }
}' > trace

expect_rows 3 wheels,3,1.000,goal,1,0.000,1000.000000,false,true
