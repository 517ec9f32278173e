# Notes

## Open questions
None.

## Rules that must always hold
1. A handler never consumes a message that arrived after it started, and an `all` input leaves nothing
   waiting that arrived before.
2. Each delivered sample is counted once, however often it's reused or held: as used, overwritten,
   dropped or still waiting.
3. Reusing or holding an old value never makes it younger, even when it's combined with a fresh one.
4. A command is only blamed on readings that really led to it.
5. A reading's age is the waiting and running along its path, plus its own sensor's lag. The lag is
   added once, however many stages there are, and adds nothing to another sensor's readings.
6. A run's skew is between two readings that really reached it, each the newest from its sensor that
   did.
7. A trace that can't have happened is refused, with its line, and gets no report.
8. No event or declaration is silently lost behind a carriage return.
9. A route is called stalled exactly when its first unanswered sample had waited, from when it was
   taken to the trace's latest event of any kind, more than twice the route's greatest reaction time.
10. An input is called starved exactly when its handler started and its topic had no messages, or a
    run was refused its held message for its age.
11. Taking a timer's advice adds the wait that the finding names, and less than a tenth of the period
    at each of that timer's inputs that it measures and doesn't name.
12. A wait that's outside a loop is listed below every wait in its table that feeds it.
13. Where each command has few readings, the time that `readings` takes grows in step with the trace.

## Other rules
These are the rules that neither SPEC.md nor README.md gives.

### The two files
- A description needs a sensor and a motor. Every topic but a sensor needs a handler that writes it,
  and no handler may write a sensor.
- A name in the trace that the description lacks is a mistake, and so is a trace with no events.
- White space is spaces, tabs, form feeds and carriage returns. So a comment or a no-break space
  after a carriage return gets its line refused.
- A trace may begin and end in mid-run. An incomplete command's ages cover only the known readings.

### Runs and their readings
- All that a run publishes depends on all that it consumed, and on nothing from its earlier runs. To
  give a handler a memory, have it read a topic that it writes.
- A held message takes no room in its queue.
- A command with no reading from a sensor is left out of that route's ages.
- If a reading reached a run by several inputs, its path is the one by which it arrived last.
- A run's skew covers all that it got, new or reused. It's measured even if the run publishes nothing,
  or also rests on a run from before the trace. It's compared with its limit before it's rounded.

### What's printed
- Findings come in the order that README.md lists their kinds, but `dropped`, `backlog` and `phase`
  go input by input, and `silent`, `blind` and `incomplete` go motor by motor. Otherwise those of one
  kind are in the order of the routes, or in the description's order.
- A `skew` finding names the first run with the greatest skew, by its earliest reading and then its
  latest.
- Each topic's messages are numbered from 1.
- A finding's counts have commas between the thousands. Message numbers, lengths, tables and CSV don't.
- Percentiles go by nearest rank. Lengths are rounded to a microsecond, except in CSV.
- Only a lag above zero has a row, which comes first in that sensor's tables of delays, in both
  `report` and `explain`.
- A stage's mean is taken over all the route's commands, even those whose path missed that stage, so
  that the stages add up to the mean age. Totals are taken before the rounding to a microsecond, so
  the figures shown may not add up in their last digit.
- A route's waits are listed from the sensor's end, and one in a loop is below at least one that feeds
  it. A wait feeds another if its handler writes the other's topic. It's in a loop if it feeds itself,
  directly or by way of other waits in its table.

### Timer advice
- A timer's period is the median time between its starts. Its phase is unlucky for an input if one is
  found that would cut the mean wait by a quarter of the period, over at least 8 messages, and the
  input isn't mostly backlogged. At most two phases are tried, so a better one may be missed.
- Each message of a batch counts towards a timer's mean wait, and towards the 8. A held message that's
  given again counts towards neither, and nor does what the timer's first run got.
- A phase is tried by playing the input's traffic again, with every start but the first moved. The
  saving is the fall in the mean wait of the messages that those runs use. A shift is rounded down to
  a microsecond.
- A finding's costs are in the description's order. Each is measured as the saving is, between means
  in whole nanoseconds, and compared with a tenth of the period before it's rounded for printing. One
  message is enough, but an input with no mean wait before or after the shift is left out. A cost
  never changes the advice, even if it's more than the saving.
- What a timer sets off moves with it, so it gets no advice about its own output or a reply to that.
  A handler that isn't marked `timer` is taken to be set off by the latest new message that it got,
  and never by a held one.
