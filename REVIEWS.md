# Reviews

## 2027-01-09, of commit 07d446d

I found no wrong age, reaction, skew or fate. I found one case that takes minutes, and one table whose
rows are out of order.

### What I tried
- All four commands against a model of my own, on 6,000 drawn robots with lags, every kind of input,
  loops, ties, shuffled lines and runs from before the trace. Every figure that I compared agreed.
- Taking 3,026 pieces of timer advice, on timers that read up to three sensors with lags and jitter.
  Every saving and cost was as named.
- The edges of `lag` and of the clock, odd numbers, and names that are long or have commas, quotes
  or Chinese characters.
- Files that are cut short, doubled, linked, piped, in UTF-16 or begin with a byte order mark, a
  comment of 50 MB, a full disk, and the program's own output as its trace.
- 9.6 million lines: `report` took 7 s with 100 handlers, and 32 s with 1,000.

### Bugs, worst first

**1. `readings` takes minutes when a handler that began before the trace feeds a loop.** Here `clock`
is one long run that publishes at 100 Hz, and recording began after it had started. The trace is 15
minutes long.

```
sensor goal
motor wheels
handler clock
  writes tick
handler plan
  reads goal newest
  reads tick newest
  reads path newest
  writes path
  writes wheels
```

```sh
awk 'BEGIN { print "0 publish goal"; for (n = 1; n <= 90000; n++) { t = n "e-2"
  print t, "publish tick\n" t, "start plan\n" t, "publish path\n" t, "publish wheels\n" t, "end plan"
} }' > trace
howold readings robot trace
```

- **Right:** about a second. Each command has one reading, so there are only 90,000 rows, and this
  isn't README.md's limit on loops with many readings. NOTES.md lets a trace begin in mid-run. With
  `0 start clock` as a first line, as many rows take 0.1 s, and `report` takes 0.1 s as it is.
- **Seen:** 208 s. It took 1.9 s for 10,000 commands, 7.9 s for 20,000 and 34 s for 40,000, so an
  hour's trace would take about an hour.

**2. A wait that's outside a loop can be listed above one that feeds it.** This is minor, as the
figures are right.

```
sensor imu
motor wheels
handler filter
  reads imu queue
  reads bias newest
  writes pose
handler calibrate
  reads pose newest
  writes bias
handler park
  reads pose newest
  writes wheels
handler drive
  reads pose newest
  writes wheels
```

The trace has `0 publish imu`, and then a run every 10 ms that takes 1 ms and publishes once: filter,
calibrate, filter, park, calibrate, filter, drive.

- **Right:** `report` lists `pose -> park` below `bias -> filter`, which feeds it. NOTES.md puts each
  wait "below those that feed it", unless it's in a loop, and `pose -> park` isn't in one.
- **Seen:** `imu -> filter`, `pose -> park`, `pose -> calibrate`, `bias -> filter`, `pose -> drive`.

### For the owner to decide
Each of these follows README.md or NOTES.md, and could still mislead a user. The first three end in
"Findings: none".

1. **A sensor that dies behind `hold`.** A handler reads `imu all` and `gps queue hold 500ms`, with
   `stale 1s` on the gps and `skew 1s`. The gps stops 1 s into a minute. So 585 of 600 commands have
   no gps reading, and are left out of its ages. Only the tables' counts show it.
2. **A slow start hides a stall.** A handler answers in 1 ms, and then stops for the trace's last 19 s,
   which is found as `stalled`. If it also came up 10 s after its sensor, it isn't, since that start
   is its greatest reaction.
3. **A value from before the trace is taken not to exist.** A map with `stale 1s` is published at 0 s
   and 59.5 s, and read as `newest`. Recorded from 0 s, 585 of 600 commands are stale. Recorded from
   0.1 s, none is, and `readings` calls the commands that lack the map complete.
4. **Timer advice has no margin.** Taking "30.000 ms earlier" cuts the age from 31 ms to 1 ms. If the
   samples then come a microsecond later, it's 51 ms, which is worse than before.
5. **Timer advice may only move the wait.** With two 50 ms timers in a row, taking a saving of 45 ms at
   the first left the age at the motor at 48 ms. The next report does advise moving the second.
6. **A handler with a memory is nearly always stale.** One that reads its own output, and answers each
   sample in 1 ms, has 990 of 1,000 commands over `stale 100ms`. A real stale reading would be lost
   among them.
