# Reviews

## 2027-01-09, of commit 07d446d

I found no wrong age, reaction, skew or fate. I found one case that takes minutes, and one table whose
rows are out of order.

### What I tried
- All four commands against a model of my own, on 6,000 drawn robots with lags, every kind of input,
  loops, ties, shuffled lines and runs from before the trace. Every figure that I compared agreed.
- Taking 3,026 pieces of timer advice, on timers that read up to three sensors with lags and jitter.
  Every saving and cost was as named.
- The edges of `lag` and of the clock, odd numbers, and names that are long or have commas, quotes
  or Chinese characters.
- Files that are cut short, doubled, linked, piped, in UTF-16 or begin with a byte order mark, a
  comment of 50 MB, a full disk, and the program's own output as its trace.
- 9.6 million lines: `report` took 7 s with 100 handlers, and 32 s with 1,000.

### Bugs, worst first

**1. `readings` takes minutes when a handler that began before the trace feeds a loop.** Here `clock`
is one long run that publishes at 100 Hz, and recording began after it had started. The trace is 15
minutes long.

```
sensor goal
motor wheels
handler clock
  writes tick
handler plan
  reads goal newest
  reads tick newest
  reads path newest
  writes path
  writes wheels
```

```sh
awk 'BEGIN { print "0 publish goal"; for (n = 1; n <= 90000; n++) { t = n "e-2"
  print t, "publish tick\n" t, "start plan\n" t, "publish path\n" t, "publish wheels\n" t, "end plan"
} }' > trace
howold readings robot trace
```

- **Right:** about a second. Each command has one reading, so there are only 90,000 rows, and this
  isn't README.md's limit on loops with many readings. NOTES.md lets a trace begin in mid-run. With
  `0 start clock` as a first line, as many rows take 0.1 s, and `report` takes 0.1 s as it is.
- **Seen:** 208 s. It took 1.9 s for 10,000 commands, 7.9 s for 20,000 and 34 s for 40,000, so an
  hour's trace would take about an hour.

**2. A wait that's outside a loop can be listed above one that feeds it.** This is minor, as the
figures are right.

```
sensor imu
motor wheels
handler filter
  reads imu queue
  reads bias newest
  writes pose
handler calibrate
  reads pose newest
  writes bias
handler park
  reads pose newest
  writes wheels
handler drive
  reads pose newest
  writes wheels
```

The trace has `0 publish imu`, and then a run every 10 ms that takes 1 ms and publishes once: filter,
calibrate, filter, park, calibrate, filter, drive.

- **Right:** `report` lists `pose -> park` below `bias -> filter`, which feeds it. NOTES.md puts each
  wait "below those that feed it", unless it's in a loop, and `pose -> park` isn't in one.
- **Seen:** `imu -> filter`, `pose -> park`, `pose -> calibrate`, `bias -> filter`, `pose -> drive`.

### For the owner to decide
Each of these follows README.md or NOTES.md, and could still mislead a user. The first three end in
"Findings: none".

1. **A sensor that dies behind `hold`.** A handler reads `imu all` and `gps queue hold 500ms`, with
   `stale 1s` on the gps and `skew 1s`. The gps stops 1 s into a minute. So 585 of 600 commands have
   no gps reading, and are left out of its ages. Only the tables' counts show it.
2. **A slow start hides a stall.** A handler answers in 1 ms, and then stops for the trace's last 19 s,
   which is found as `stalled`. If it also came up 10 s after its sensor, it isn't, since that start
   is its greatest reaction.
3. **A value from before the trace is taken not to exist.** A map with `stale 1s` is published at 0 s
   and 59.5 s, and read as `newest`. Recorded from 0 s, 585 of 600 commands are stale. Recorded from
   0.1 s, none is, and `readings` calls the commands that lack the map complete.
4. **Timer advice has no margin.** Taking "30.000 ms earlier" cuts the age from 31 ms to 1 ms. If the
   samples then come a microsecond later, it's 51 ms, which is worse than before.
5. **Timer advice may only move the wait.** With two 50 ms timers in a row, taking a saving of 45 ms at
   the first left the age at the motor at 48 ms. The next report does advise moving the second.
6. **A handler with a memory is nearly always stale.** One that reads its own output, and answers each
   sample in 1 ms, has 990 of 1,000 commands over `stale 100ms`. A real stale reading would be lost
   among them.

## 2027-01-09, a second review, of commit b06eebd

I looked where the review above didn't. I found no wrong figure and no panic, but two more cases that
take minutes. The code is the same, so its two bugs are still open too.

### What I tried
- Timing `readings` on over 1,000 long traces of drawn robots with loops, batches and few samples.
- Wide robots: up to 100 sensors into one timer, and up to 60 sensors and 60 motors on one handler.
- The program against its build from before `lag` (97cf6b1), on 3,000 drawn robots with no lag and
  with `lag 0s`. All four commands printed the same, and a long `report` took 1% more instructions.
- Wrong command numbers, swapped files, a folder, a closed standard input, and names such as `hold`,
  `timer`, `end` and `-x`.
- The gaps in README.md and NOTES.md that are listed for the owner below.

### Bugs, worst first

**1. `readings` takes minutes when an `all` input is part of a feedback loop.** Here a planner looks
over the last minute's commands once a minute, and gets a goal every five. The trace is 30 minutes
at 100 Hz. No run began before it, so this isn't the first bug above.

```
sensor goal
motor wheels
handler plan
  reads goal newest
  reads wheels all
  writes path
handler smooth
  reads path newest
  reads speed newest
  writes speed
handler drive
  reads speed newest
  writes wheels
```

```sh
awk 'BEGIN { for (n = 0; n < 180000; n++) { t = n "e-2"
  if (n % 30000 == 0) print t, "publish goal"
  if (n % 6000 == 0) print t, "start plan\n" t, "publish path\n" t, "end plan"
  print t, "start smooth\n" t, "publish speed\n" t, "end smooth"
  print t, "start drive\n" t, "publish wheels\n" t, "end drive"
} }' > trace
howold readings robot trace
```

- **Right:** about a second. No command has more than 6 readings, so this isn't README.md's limit on
  loops with many. With `reads wheels newest`, the very same 630,000 rows take 1.2 s.
- **Seen:** 146 s. The time is erratic, so try a cure on several lengths and rates. Changing the three
  numbers to 90000, 18000 and 6000 took 63 s, and to 360000, 30000 and 6000 took 7 s. With 360000,
  30000 and 30000, I stopped it at 280 s. Dozens of drawn robots with three or four handlers, a batch
  and a loop also ran past my limit of 12 s, on 15 minutes of trace.

**2. `report` takes minutes on half a minute of a robot with many joints.** One controller reads 60
encoders and drives 60 motors at 1 kHz, as on a humanoid with hands. This matters less, since few
robots are so wide.

```sh
{ for j in $(seq 60); do echo "sensor enc$j"; echo "motor joint$j"; done
  echo "handler control"
  for j in $(seq 60); do echo "  reads enc$j newest"; echo "  writes joint$j"; done
} > robot
awk 'BEGIN { for (n = 0; n < 30000; n++) {
  print n "000e-6 start control"
  for (j = 1; j <= 60; j++) print n "100e-6 publish joint" j
  print n "100e-6 end control"
  for (j = 1; j <= 60; j++) print n "200e-6 publish enc" j
} }' > trace
howold report robot trace
```

- **Right:** seconds. There are 3,600 routes of 30,000 commands, and every path is one step long. The
  trace has 3.7 million lines, and README.md gives about 30 s for 9.6 million, with no warning that
  the number of routes matters. On this trace `explain` takes 4 s, and `deliveries` 1 s.
- **Seen:** 135 s. With as many lines, 30 joints took 41 s, and 15 took 13 s.

### For the owner to decide
Each of these follows README.md or NOTES.md, and could still mislead a user.

1. **A link that never worked gets "Findings: none".** `avoid` reads a lidar and runs 600 times, but
   never publishes `obstacles`, so the wheels are driven on odometry alone. The lidar also sounds a
   horn, so it isn't `unused`. Had `avoid` published just once, `lidar -> wheels` would be both
   `stalled` and `stale`.
2. **Timer advice can lose samples, and doesn't say so.** A camera publishes 10 ms after each tick of a
   50 ms timer, and every fifth frame 30 ms after. Taking "40.000 ms earlier" saves the promised
   36 ms, but a `queue 1` that dropped nothing now drops 20 of 100 frames. With `newest`, the greatest
   age rises from 41 ms to 51 ms. This jitter was all in the trace.
3. **A timer can be told to chase its own reply.** A 50 ms timer sends a request, and the handler that
   replies also reads a 1 kHz imu as `newest`. An imu sample arrives after each request, so it's taken
   to have set that handler off. The report says that firing 46 ms earlier would save 46 ms. The reply
   moves with the timer, so once that's done it gives the same advice again.
4. **A backlog from before the trace is hidden.** A queue is always five 10 Hz frames behind, with
   `stale 50ms`. Recorded from 0 s, every command is stale at 502 ms. Recorded from 1 s, every age is
   2 ms, with "Findings: none". README.md warns of it, but the report doesn't.
5. **One slip in a trace makes up a lasting backlog.** A handler answers each of 600 frames from a
   `queue` within 2 ms. If the tracer loses one whole run, 589 commands are stale at 102 ms. If each
   start has the same time as its frame, joining the two logs with the handler's first makes every
   age 101 ms, and with the camera's first, 1 ms.
