#!/bin/sh
# Runs each command on a trace of 800,000 lines, and on one whose lineage is 200,000 runs deep.
set -eu
. "$(dirname "$0")/helpers.sh"

printf 'sensor eye\nmotor leg\nhandler walk timer\nreads eye newest\nwrites leg\n' > robot
awk 'BEGIN {
  for (n = 0; n < 200000; n++) {
    at = sprintf("%d.%02d", 1799000000 + int(n / 100), n % 100)
    printf "%s0 publish eye\n%s8 start walk\n%s9 publish leg\n%s9 end walk\n", at, at, at, at
  }
}' > trace

"$PROGRAM" report robot trace > out
expect_line 'eye -> leg 200000 0 9.000 9.000 9.000 9.000'
expect_line 'Firing it 8.000 ms earlier'

"$PROGRAM" readings robot trace > out
expect_line 'leg,200000,1799001999.999,eye,200000,1799001999.990,9.000000,false,true'

"$PROGRAM" deliveries robot trace > out
expect_line 'eye,200000,1799001999.990,walk,used,8.000000'

# A lag is in every age and reaction, and leaves the advice alone.
sed 's/sensor eye/& lag 3600s/' robot > lagging
"$PROGRAM" report lagging trace > out
expect_line 'eye -> leg 200000 0 3600009.000 3600009.000 3600009.000 3600009.000'
expect_line 'Firing it 8.000 ms earlier'

"$PROGRAM" readings lagging trace > out
expect_line 'leg,200000,1799001999.999,eye,200000,1798998399.990,3600009.000000,false,true'

# With this feedback, the last command descends from every message before it.
echo 'reads leg newest' >> robot
"$PROGRAM" report robot trace > out
expect_line '1999999.000 #200000'

"$PROGRAM" explain robot trace leg 200000 > out
expect_line 'total 1799999.000 0.000 200000.000 1999999.000'

# However many times a reading goes round the loop, its lag is added once.
echo 'reads leg newest' >> lagging
"$PROGRAM" explain lagging trace leg 200000 > out
expect_line 'total 1799999.000 0.000 200000.000 5599999.000'

# With only two samples, the lineage is as deep, but each command has few readings to list.
awk '$3 != "eye" || NR < 8' trace > sparse
howold_within 60 readings robot sparse
expect_line 'leg,200000,1799001999.999,eye,2,1799000000.010,1999989.000000,false,true'
