#!/bin/sh
# Runs each command on a trace of 800,000 lines, and then with a feedback loop that makes its lineage
# 200,000 runs deep.
set -eu
. "$(dirname "$0")/helpers.sh"

steady_walker

"$PROGRAM" report robot trace > out
expect_line 'eye -> leg 200000 0 9.000 9.000 9.000 9.000'
expect_line 'Firing it 8.000 ms earlier'

"$PROGRAM" readings robot trace > out
expect_line 'leg,200000,1799001999.999,eye,200000,1799001999.990,9.000000,false,true'

"$PROGRAM" deliveries robot trace > out
expect_line 'eye,200000,1799001999.990,walk,used,8.000000'

# With this feedback, the last command descends from every message before it.
echo 'reads leg newest' >> robot
"$PROGRAM" report robot trace > out
expect_line '1999999.000 #200000'

"$PROGRAM" explain robot trace leg 200000 > out
expect_line 'total 1799999.000 0.000 200000.000 1999999.000'

# With only two samples, the lineage is as deep, but each command has few readings to list.
awk '$3 != "eye" || NR < 8' trace > sparse
howold_within 60 readings robot sparse
expect_line 'leg,200000,1799001999.999,eye,2,1799000000.010,1999989.000000,false,true'
