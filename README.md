# How Old Was That Reading

`howold` finds out why a robot reacts late when each of its parts is quick. You give it a description
of the robot and a trace of one session. It works out which messages each handler consumed, and follows
every motor command back to the sensor readings behind it. Then it tells you how old those readings
were, and where they waited.

## A first report

The folder examples/ has a rover, with [its description](examples/rover.robot) and
[a trace](examples/rover.trace). Its camera's frames go through three handlers, `detect`, `plan` and
`drive`, on their way to the wheels. Run these two commands from the project's top folder:

    stet build -o tmp/howold
    tmp/howold report examples/rover.robot examples/rover.trace

The second prints this:

```
Findings
  stale       camera -> wheels: 3 of 22 commands used a reading over 120.000 ms
              old. The worst is wheels #18, at 188.000 ms.
  dropped     camera -> detect: 1 of 12 messages fell out of a full queue.
  backlog     camera -> detect: 1 of 11 used messages had to wait while a run
              took an older one.
  phase       objects -> plan: messages arrive at a bad point in the timer's
              50.000 ms period. Firing it 48.000 ms earlier would cut their mean
              wait by about 45.000 ms.

Reaction time, from a sample to the first command that reflects it (ms)
  route             answered  unanswered     min  median      p95      max
  camera -> wheels        11           1  63.000  63.000  163.000  163.000
  imu -> wheels           30           0   3.000  13.000   23.000   23.000

Age of the oldest reading behind each command (ms)
  route             commands  stale     min  median      p95      max  worst
  camera -> wheels        22      3  63.000  88.000  163.000  188.000    #18
  imu -> wheels           24      0   3.000   8.000   18.000   18.000     #3

Where that age accumulated: camera -> wheels (mean ms)
  input             unread  reused  running   total
  camera -> detect   3.455   0.000    7.000  10.455
  objects -> plan   45.545  13.636    4.000  63.182
  path -> drive      2.000  12.500    1.000  15.500
  total             51.000  26.136   12.000  89.136

Where that age accumulated: imu -> wheels (mean ms)
  input         unread  reused  running   total
  imu -> drive   9.500   0.000    1.000  10.500

What became of each message (reused and empty count runs)
  input             delivered  used  overwritten  dropped  waiting  reused  empty
  camera -> detect         12    11            0        1        0       0      0
  objects -> plan          11     9            1        0        1       2      1
  path -> drive            12    12            0        0        0      12      0
  imu -> drive             30    24            6        0        0       0      0
```

The findings at the top say what to look at first. The table "Where that age accumulated" shows why
this rover is late. The camera's readings are 89 ms old on average when they reach the wheels, and only
12 ms of that is work. Most of the rest is spent waiting for `plan`, whose timer fires just before its
input arrives.

## The other commands

`explain` shows the readings behind one command, and the path that each sensor's oldest took. This asks
about the rover's worst, which was the 18th command to the wheels:

    tmp/howold explain examples/rover.robot examples/rover.trace wheels 18

Two commands write CSV. `readings` gives the age of every reading behind every command, and
`deliveries` gives the fate of every message at every input:

    tmp/howold readings examples/rover.robot examples/rover.trace
    tmp/howold deliveries examples/rover.robot examples/rover.trace

The trace may be `-`, for standard input. The exit code is 1 for a mistake in either file, and 2 for
a wrong command line or a failure to read or write. Findings don't change it. If the output is
piped to a program that stops reading, such as `head`, it ends quietly with 141.

## Reading a report

A **route**, such as `camera -> wheels`, joins a sensor to a motor that its readings reached. An
**input**, such as `camera -> detect`, is one topic that one handler reads. A **run** of a handler lasts
from a start to its end.

### The tables

- A sample is **taken** when it's published, or earlier by its sensor's `lag`.
- A reading's **age** runs from when it was taken to a command that it led to.
- A sample's **reaction time** runs from when it was taken to the first command that it, or a later
  sample from the same sensor, led to. So a lost sample shows up as a slow reaction. If there's no such
  command, the sample is **unanswered**.
- At each input, a message is **unread** until a run first gets it, **reused** from then until the
  start of the run that carried it on, and **running** until that run publishes.
- A run's **skew** is the time from the first taken to the last taken of each sensor's newest known
  reading behind it. It's measured if the run had two sensors or more, and its handler has a `skew`
  limit.
- A message is **used** at an input once a run has read it there. Until then it's **waiting**, unless
  it's **overwritten** by the next one at a `newest` input, or **dropped** from a full queue. A run is
  **empty** at an input that gave it nothing.

### The findings

- A route is **`stalled`** if its first unanswered sample had waited, from when it was taken to the
  trace's latest event, more than twice the route's greatest reaction time. That needs no `stale` limit.
- A route is **`stale`** if one of its commands used a reading that was older than its sensor's `stale`
  limit.
- A handler gets a **`skew`** finding if the skew of one of its runs was over its `skew` limit.
- An input is **`starved`** if a run found nothing waiting there, and was refused the held message for
  being older than its `hold` allows, even if messages came again later. An input of any kind is starved
  too if its handler started, and its topic has no message anywhere in the trace. No other empty run is
  starved, such as one that came before the input's first message. The finding counts the starved runs
  out of the handler's recorded starts.
- An input gets a **`dropped`** finding if messages fell out of its full queue before a run read them.
- An input has a **`backlog`** if a message that it gave to a run had first had to wait while a run took
  an older one.
- A timer's input gets a **`phase`** finding if its messages arrive at a bad point in the timer's
  period. The finding says how much earlier to fire the timer, and how much waiting that would save. It
  ends with the cost at each of the timer's other inputs whose mean wait would rise by a tenth of the
  period or more, as in "It would add about 60.000 ms at lidar -> plan."
- A handler is **`idle`** if it never starts, publishes or ends in the trace.
- A sensor is **`unused`** if none of its readings reached a motor.
- A motor is **`silent`** if it got no commands.
- A command is **`blind`** if no reading led to it, and nor did a run that began before the trace.
- A command is **`incomplete`** if a run that began before the trace led to it, so that it may have used
  older readings than are shown.

## The description

The description names the robot's sensors and motors, and says which topics each handler reads and
writes. A `#` begins a comment.

```
sensor camera stale 120ms  # A topic of samples. With `stale`, older readings are flagged.
motor wheels               # A topic of commands.

handler detect
  reads camera queue 2     # Each run takes the oldest. With no depth, there's no limit.
  writes objects

handler drive timer        # With `timer`, its phase is checked. The trace gives its period.
  reads objects newest     # Each run gets the latest, even if it has had it before.
  writes wheels
```

A filter that fuses several sensors might be described like this:

```
handler fuse timer skew 30ms  # With `skew`, runs whose readings are further apart are flagged.
  reads imu all               # Each run takes all that's waiting. It may have a depth too.
  reads gps all 5 hold 500ms  # If none is waiting, a run gets the last one again, up to this age.
  writes pose
```

A full `all` input drops its oldest message, as a `queue` does, but it never has a backlog.

`hold` may end a `queue` or an `all` line. A run that finds nothing waiting then gets the last message
again, though never its whole batch, and counts as reused. The age counts from when the message was
published, and without one there's no limit.

A sensor that publishes each sample some time after taking it has a `lag`, from zero to 3600s:

```
sensor camera stale 120ms lag 40ms  # `stale` may be left out, but can't come after `lag`.
```

With that line, 13 of the rover's 22 commands used a stale frame, and the lag has a row of its own:

```
Where that age accumulated: camera -> wheels (mean ms)
  input             unread  reused  running    total
  camera lag             -       -        -   40.000
  camera -> detect   3.455   0.000    7.000   10.455
  objects -> plan   45.545  13.636    4.000   63.182
  path -> drive      2.000  12.500    1.000   15.500
  total             51.000  26.136   12.000  129.136
```

In `readings`, `sampled_s` is when a sample was taken, which may be before zero, as in `-0.030`. Timer
advice, `hold`, `deliveries`, the time at an input, `explain`'s `published (s)` and the order of a
command's readings all go by when it was published.

## The trace

The trace has a line for each message that was published, and for each start and end of a run.

```
0.000 publish camera
0.001 start detect
0.008 publish objects detect  # The handler is only needed if several write the topic.
0.008 end detect
```

Times are seconds on one clock, to at most nine places. Lines may come in any order, but those with
the same time are taken in the order given. A run reads all its inputs as it starts.

In both files, lines end in LF or CR LF. A line that has anything but white space after a carriage
return is refused, even within a comment.

## Limits

- **A message arrives when it's published.** If transport is slow, a handler that starts just after a
  publish is credited with a message that it may not have had yet.
- **A lag is the same for all of a sensor's samples.** If the real delay varies, each age is off by as
  much as its sample's delay differs from the lag.
- **A run takes one of a queue's messages or all of them, and a full queue drops its oldest.** A
  handler that takes a few at a time can't be described.
- **Inputs are taken to be empty when the trace begins.** So an early command may have reused a
  reading that isn't shown, and a queue that already had a backlog is shown with shorter waits than it
  had. Recording from before the robot starts avoids that.
- **A run that's lost from the trace, or a tie in the wrong order, can make up a lasting backlog.** The
  message that the run really took seems to stay in its `queue`, so each later run is credited with an
  older one than it had. The same happens if a start has the same time as the message that set it off,
  and comes first in the trace.
- **A handler that was slow to come up can hide a later stall.** Its late start becomes the route's
  greatest reaction time. If that was 10 s, a route that has been dead for 19 s isn't called stalled.
- **A feedback loop keeps its first reading alive, and `readings` lists every reading behind it.**
  Behind a filter that reads its own output, the oldest reading is the first that it ever saw, and
  3,000 commands can give 4.5 million rows.
- **Timer advice leaves no margin for jitter, and doesn't weigh later stages.** It fires the timer
  just as a message arrives. On a robot with more jitter than the trace shows, that can land in the
  worst phase.
- **Timer advice can make a short queue drop messages.** A message that comes a little late misses the
  earlier tick, and the next one can push it out. The finding doesn't warn of that.
- **Timer advice can chase a reply whose handler also reads a faster topic.** That topic is taken to
  have set the handler off. The reply really moves with the timer, so taking the advice saves nothing,
  and the next report gives it again.
- **`report` takes time for every route and command.** Half a minute of 60 sensors and 60 motors at
  1 kHz takes over a minute.
- **The whole trace is held in memory.** A report on 9.6 million lines, from 20 sensors, 100 handlers
  and 12 motors, took about 30 seconds and 760 MB.

[NOTES.md](NOTES.md) has the other assumptions.

## What's proved, and what's tested

In short, it's proved which messages each run consumed, which readings are behind each command, and that
the ages, reaction times, waits and skews are right. Reading the two files is only tested, apart from the
first rule below. So are turning the figures into findings, tables and CSV, most of the advice on timers,
and speed. `stet prove --thorough` checks the proofs, and `stet test --thorough --scripts` runs the tests.

The rules below are proved, taking the limits above and the assumptions in [NOTES.md](NOTES.md) as given.

**A line of either file**

- Splitting a line into words refuses it, with its number, if and only if it has anything but white
  space after a carriage return, or isn't UTF-8 before its comment. That each line gets there, and
  that every command then stops, is only tested.

**The trace**

- Taken in order of time, each publish becomes one message and each start becomes one run, and there
  are no others. A handler's message belongs to the run that it started last, or to one from before
  the trace if it has started none.
- The events are refused if, and only if, a handler starts while it's running, or publishes or ends
  after its run has ended. The refusal has the line of the earliest such event, the exit code is 1,
  and none of the four commands goes on to its report.
- A handler is found to be idle if, and only if, none of the events is its own.

**What a run consumes**

- No run consumes a message that was published after it started.
- A run gets the latest message on each of its `newest` inputs, the oldest that's waiting at each
  `queue`, and every one that's waiting at each `all`. Where none is waiting and there's a `hold`, it
  gets the latest again, unless that's older than the `hold` allows. It gets nothing else.
- An `all` input leaves nothing waiting when a run starts.
- An input never goes back to an older message, and only `newest` or `hold` gives the same one to two
  runs. That message is new to the first run, and reused by the rest.

**What becomes of a message**

- It's used at an input if a run read it there. Otherwise it's waiting, until it's overwritten by the
  next message at a `newest` input, or dropped because later ones have filled the input's depth.
- An input's counts of those four fates are right, and add up to the number of messages that were
  published on its topic. Once a message has stopped waiting, its fate never changes.

**Starved inputs**

- An input is found to be starved if, and only if, its handler started and its topic had no messages,
  or a run found nothing waiting and was refused the held message for its age. The cause, the `hold`'s
  age, the number of such runs and the number of the handler's starts are right too.

**Readings and their ages**

- The readings that are found behind a command are exactly the samples joined to it by a chain of
  consumed messages, each listed once.
- For `explain` and `readings`, a command is incomplete if, and only if, such a chain joins it to a run
  from before the trace. A complete one may still have reused a message from before the trace.
- A reading's age is the time since it was published plus its own sensor's lag, however many stages it
  passed through. No other sensor's lag has a part in it.
- A command's age for a sensor is that of the sensor's oldest reading behind it, however the readings
  were reused, held or combined.
- A route, from one sensor to one motor, has the right number of commands, stale count, worst command,
  and least, median, p95 and greatest age.
- If a reading led to a command, there's a route from its sensor to that motor, and the route's
  greatest age is at least that reading's.
- A route's reaction times, and its counts of answered and unanswered samples, are as defined above.
- A route is found to be stalled if, and only if, it meets the definition above. Its first unanswered
  sample, and how long that waited, are right too.

**Where the time went**

- The path that `explain` follows is a real chain of runs from the oldest reading to the command. Its
  delays are as defined above, add up to the reading's age less its lag, and are never negative.
- Each of a route's mean waits is the mean over those paths, rounded down to a nanosecond. Apart from
  that rounding, they add up to the mean age less the lag.
- The lag's row in either table, and its place in the total, are only tested.

**Skew**

- A run's skew is between two readings that really reached it, each the newest from its sensor that
  did. No other sensor's newest was taken before the first or after the second, and equal times go by
  the trace's order.
- A handler gets skew figures if, and only if, it has a `skew` limit and a run with readings from two
  sensors or more. They have the right number of runs, count over the limit, worst run's readings, and
  least, median, p95 and greatest skew.

**Timers**

- A shift that's advised is a whole number of microseconds, above zero and below the timer's period.
- Each piece of advice is checked before it's given, and is left out if the saving that it names is
  under a quarter of the period.
- These are only tested: working out the period, noticing an unlucky phase at all, that the shift
  really saves so much, and what it costs at the timer's other inputs.

Following a path in `explain` is proved never to crash. The other proofs hold as long as the program
doesn't crash, which it does if an index is out of range, a number doesn't fit, or a route has no
reaction. Nothing is proved about speed.

**What's only tested**

- The printed tables of `report` and `explain`, both kinds of CSV, the counts of reused, empty and
  backlogged runs, and the stalled, stale, skew, starved, dropped, backlog, blind and incomplete
  findings are compared with a simulated robot whose messages carry their true readings. It has every
  kind of input, lags, ties, shuffled lines and runs from before the trace, and can log an impossible
  event.
- The advice on timers is tested by taking it: a simulated robot is run again with its timer moved,
  and has to save just what the report promised. Its other inputs have to wait longer by just what
  the report named, or by less than a tenth of the period if it named nothing. A lag has to leave the
  advice as it was.
- Reading the files has tests of its own, including the refusal of a line that's malformed, names
  something unknown or has the wrong writer. So have the other findings, the order of the mean waits'
  rows, the layout, and each command's speed on long traces with feedback loops, or with batches of
  100,000 messages.
- That `readings` takes a time in step with the trace, where each command has few readings, is tested
  on drawn robots with loops, batches, handlers that seldom run and runs from before the trace.
