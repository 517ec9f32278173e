# Notes

## Open questions
None.

## Rules that must always hold
1. A handler never consumes a message that arrived after it started, and an `all` input leaves nothing
   waiting that arrived before.
2. Each delivered sample is counted once, however often it's reused or held: as used, overwritten,
   dropped or still waiting.
3. Reusing or holding an old value never makes it younger, even when it's combined with a fresh one.
4. A command is only blamed on readings that really led to it.
5. A reading's age is the waiting and running along its path, plus its own sensor's lag. The lag is
   added once, however many stages there are, and adds nothing to another sensor's readings.
6. A run's skew is between two readings that really reached it, each the newest from its sensor that
   did.
7. A trace that can't have happened is refused, with its line, and gets no report.
8. No event or declaration is silently lost behind a carriage return.
9. A route is called stalled exactly when its first unanswered sample had waited, from when it was
   taken to the trace's latest event of any kind, more than twice the route's greatest reaction time.
10. An input is called starved exactly when its handler started and its topic had no messages, or a
    run was refused its held message for its age.
11. Taking a timer's advice adds the wait that the finding names, and less than a tenth of the period
    at each of that timer's inputs that it measures and doesn't name.
12. A wait that's outside a loop is listed below every wait in its table that feeds it.
13. Where each command has few readings, the time that `readings` takes grows in step with the trace.

## Other rules
- A message arrives when it's published.
- A sample was taken its sensor's lag before it was published, which may be before zero. Ages,
  reaction times, a stalled sample's wait and skews count from then. Timer advice, `hold`,
  `deliveries`, the delays at an input and the order of a command's readings go by when it was
  published.
- A lag above zero is the first row of that sensor's tables of delays, in `report` and `explain`. It
  isn't spent at an input, so it's only in the `total` column.
- `queue` gives a run one message, the oldest, and when full drops its oldest.
- `all` gives a run every message that's waiting, so it never has a backlog. It drops as `queue` does.
- With `hold`, a run that finds nothing waiting gets the last message that the input gave, never its
  whole batch. With an age, it has to start no more than that long after the message was published.
  The age never keeps a run from a waiting message.
- A run that gets a held message counts as reused, and its delays are split as for `newest`. The
  message stays used, and takes no room in the queue.
- Inputs are taken to be empty when the trace begins.
- A feedback loop keeps its first reading alive, and `readings` lists every reading behind it.
- Timer advice leaves no margin for jitter, and doesn't weigh later stages.
- A handler has one run at a time, and only publishes while it's running.
- A trace may begin and end in mid-run. A command that descends from a run with no recorded start is
  called incomplete, and its ages cover only the readings that are known.
- A name in the trace that the description lacks is a mistake, and so is a trace with no events.
- White space is spaces, tabs, form feeds and carriage returns. So a comment or a no-break space
  after a carriage return gets its line refused.
- A description needs a sensor and a motor. Every topic but a sensor needs a handler that writes it,
  and no handler may write a sensor.
- All that a run publishes depends on all that it consumed, and on nothing from its earlier runs. To
  give a handler a memory, have it read a topic that it writes.
- A run that finds nothing waiting or held at an input gets nothing from it, and counts as empty.
- A message counts as used from the first time that it's read, however often it's reused or replaced.
- Each topic's messages are numbered from 1.
- A reading is stale if its age is over its sensor's limit. With no limit, it never is.
- `stalled` findings come before all others, in the order of the routes. A sensor and a motor that
  were never joined have no route, so they can't be stalled.
- A handler that never starts, publishes or ends in the trace gets an `idle` finding. These come in
  the description's order, just before the `unused` findings.
- A run's skew is the time from the first taken to the last taken of each sensor's newest known
  reading behind all that it got, new or reused. It's measured if there are two sensors or more, even
  if the run publishes nothing, or also rests on a run from before the trace.
- A skew is over if it's above its handler's limit before rounding. `skew` findings come straight
  after the `stale` ones, in the description's order. Each names the first run with the greatest skew,
  by its earliest reading and then its latest. Equal times go by the trace's order.
- `starved` findings come straight after the `skew` ones, in the description's order of inputs.
- A command with no reading from a sensor is left out of that route's ages.
- A finding's counts have commas between the thousands. Message numbers, lengths, tables and CSV don't.
- Percentiles go by nearest rank. Lengths are rounded to a microsecond, except in CSV.
- If a reading reached a run by several inputs, its path is the one by which it arrived last.
- A stage's mean is taken over all the route's commands, even those whose path missed that stage, so
  that the stages add up to the mean age. Each mean is rounded down to a nanosecond. Totals are taken
  before the rounding to a microsecond, so the figures shown may not add up in their last digit.
- A route's waits are listed from the sensor's end, and one in a loop is below at least one that feeds
  it. A wait feeds another if its handler writes the other's topic. It's in a loop if it feeds itself,
  directly or by way of other waits in its table.
- A timer's period is the median time between its starts. Its phase is unlucky for an input if one is
  found that would cut the mean wait by a quarter of the period, over at least 8 messages, and the
  input isn't mostly backlogged. At most two phases are tried, so a better one may be missed.
- Each message of a batch counts towards a timer's mean wait, and towards the 8. A held message that's
  given again counts towards neither, and nor does what the timer's first run got.
- A phase is tried by playing the input's traffic again, with every start but the first moved. The
  saving is the fall in the mean wait of the messages that those runs use. A shift is rounded down to
  a microsecond, and is less than a period.
- A `phase` finding ends with the cost at each other input of the timer whose mean wait would rise by
  a tenth of the period or more, in the description's order. The rise is measured as the saving is,
  between means in whole nanoseconds, and compared before it's rounded for printing. One message is
  enough, but an input with no mean wait before or after the shift is left out. A cost never changes
  the advice, even if it's more than the saving.
- What a timer sets off moves with it, so it gets no advice about its own output or a reply to that.
  A handler that isn't marked `timer` is taken to be set off by the latest new message that it got,
  and never by a held one.
