# Notes

## Open questions
- **When does a message arrive?** The trace only says when it was published, so that is taken as its
  arrival. If transport is slow, a handler that starts just after a publish is credited with a
  message that it may not have had yet.
- **How much does a run take from a queue?** One message, the oldest, from each of its queues. A
  handler that drains its queue in one run would be shown with a backlog that it doesn't have.
- **Which message does a full queue drop?** The oldest, as in ROS.
- **Does a feedback loop keep a reading alive?** Yes, since reuse never makes a value younger. Behind
  a filter that reads its own output, the oldest reading is the first that it ever saw.
- **What was waiting when the trace began?** Nothing, as far as the program knows. A queue that
  already had a backlog is shown with shorter waits than it really had.

## Rules that must always hold
1. A handler never consumes a message that arrived after it started.
2. Each delivered sample is counted once: as used, overwritten, dropped or still waiting.
3. Reusing an old value never makes it younger, even when it's combined with a fresh one.
4. A command is only blamed on readings that really led to it.
5. The waiting and running along a reading's path add up to its age.
6. A trace that can't have happened is refused, with its line, and gets no report.
