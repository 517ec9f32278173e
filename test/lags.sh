#!/bin/sh
# Gives a sensor the longest lag, on a trace of 800,000 lines.
set -eu
. "$(dirname "$0")/helpers.sh"

steady_walker

# A lag is in every age and reaction, and leaves the advice alone.
sed 's/sensor eye/& lag 3600s/' robot > lagging
"$PROGRAM" report lagging trace > out
expect_line 'eye -> leg 200000 0 3600009.000 3600009.000 3600009.000 3600009.000'
expect_line 'Firing it 8.000 ms earlier'

"$PROGRAM" readings lagging trace > out
expect_line 'leg,200000,1799001999.999,eye,200000,1798998399.990,3600009.000000,false,true'

# However many times a reading goes round the loop, its lag is added once.
echo 'reads leg newest' >> lagging
"$PROGRAM" explain lagging trace leg 200000 > out
expect_line 'total 1799999.000 0.000 200000.000 5599999.000'
