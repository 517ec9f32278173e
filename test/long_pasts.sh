#!/bin/sh
# Runs `readings` on robots whose commands descend from the whole trace, but have few readings. Each
# takes a second or two at most. One that goes back over the trace for every command takes minutes.
set -eu

# Takes the number of rows, and the last of them.
expect_rows() {
  timeout 20 "$PROGRAM" readings robot trace > out || { echo "$2: exit code $?"; exit 1; }
  got="$(($(wc -l < out) - 1)) $(tail -1 out)"
  [ "$got" = "$*" ] || { echo "expected $*, but got $got"; exit 1; }
}

# Recording began after the clock's one long run had started.
cat > robot << END
sensor goal
motor wheels
handler clock
  writes tick
handler plan
  reads goal newest
  reads tick newest
  reads path newest
  writes path
  writes wheels
END

awk 'BEGIN {
  print "0 publish goal"
  for (n = 1; n <= 90000; n++) {
    at = n "e-2"
    print at, "publish tick\n" at, "start plan"
    print at, "publish path\n" at, "publish wheels\n" at, "end plan"
  }
}' > trace

expect_rows 90000 wheels,90000,900.000,goal,1,0.000,900000.000000,false,false
