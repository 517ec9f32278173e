// Splits a reading's age, less its lag, into the time that it spent at each input on its way to a
// command.
part proofs/waits

import ./ages { transit }
import ./history { History, Read }
import ./inbox { MessageId }
import ./lineage { Span }
import ./robot { InputId }
import ./run_memo { RunMemo }
import ./times { Nanos }

pub data Delay {
  unread: Nanos,   // From a message's arrival to the start of the first run that got it.
  reused: Nanos,   // From then to the start of the run in question.
  running: Nanos,  // From that start to the run's own publishing.
}

pub fn Delay.total(self) -> Nanos { @unread + @reused + @running }

// One message's passage through an input and its handler.
pub data Hop { input: InputId, message: MessageId, delay: Delay }

// The run that published `effect` read the hop's message from the hop's input, and each delay is
// the time between the two events that bound it.
spec fn is_hop_to(history: History, hop: Hop, effect: MessageId) -> Bool {
  history.messages.get(effect) is some(output)
    and output.source is :run(run)
    and any got in history.runs[run].reads {
      got.input == hop.input
        and got.message == hop.message
        and hop.delay.unread
          == history.runs[got.first_by].started - history.messages[got.message].published
        and hop.delay.reused == history.runs[run].started - history.runs[got.first_by].started
        and hop.delay.running == output.published - history.runs[run].started
    }
}

// Returns the hop by which a message got its oldest reading, or none if it's that reading itself.
// If the reading came in several messages, this follows the one that arrived last.
fn last_hop(history: History, spans: [Span?], message: MessageId) -> Hop? {
  require message < spans.size <= history.messages.size
  claim never panics
  claim if result is some(hop) {
    hop.delay.total() == transit(history, hop.message, message) and is_forward(hop.delay)
  }

  claim if result is some(hop) {
    hop.message < message
      and is_hop_to(history, hop, message)
      and spans[message] is some(span)
      and spans[hop.message]?.oldest == span.oldest
  }

  // No other cause brought the same reading later.
  claim if result is some(hop) {
    every cause in history.causes(message) {
      if spans[cause.message]?.oldest == spans[message]?.oldest { cause.message <= hop.message }
    }
  }

  // A path only ends at its reading.
  claim if lineage.is_traceable(history, spans) and spans.get(message) is some(some(span)) {
    (result is none) == (span.oldest == message)
  }

  hop_by(history, try carrier(spans, history.causes(message), (try spans[message]).oldest), message)
}

// Each answer is the read that brought the oldest reading of its run's messages.
spec fn are_true(history: History, spans: [Span?], carriers: RunMemo<Read?>) -> Bool {
  every id, span in spans {
    if span is some(ends)
        and history.messages.get(id)?.source is some(:run(run))
        and carriers.answers.get(run) is some(got) {
      got == carrier(spans, history.causes(id), ends.oldest)
    }
  }
}

// Is `last_hop`, for a caller that asks about many messages.
fn remembered_hop(
  history: History,
  spans: [Span?],
  message: MessageId,
  edit carriers: RunMemo<Read?>,
) -> Hop? {
  require message < spans.size <= history.messages.size
  proved require lineage.is_traceable(history, spans), are_true(history, spans, carriers)
  claim result == last_hop(history, spans, message)
  claim are_true(history, spans, carriers)

  oldest = (try spans[message]).oldest
  got = try carriers.once(history, message, causes => carrier(spans, causes, oldest))
  hop_by(history, got, message)
}

// Returns the last to arrive of the messages that have this as their oldest reading.
fn carrier(spans: [Span?], reads: [Read], oldest: MessageId) -> Read? {
  claim if result is some(best) { reads.has(best) and spans[best.message]?.oldest == oldest }
  claim every got in reads {
    if spans[got.message]?.oldest == oldest { result is some(best) and got.message <= best.message }
  }

  var last: Read? = none
  for got in reads {
    if spans[got.message]?.oldest == oldest and got.message >= (last?.message else 0) { last = got }
  }

  last
}

// Returns the hop to a message from one that its run consumed, or none if it has no run.
fn hop_by(history: History, got: Read, message: MessageId) -> Hop? {
  :run(id) = history.messages[message].source else return none
  run = history.runs[id]
  first_read = history.runs[got.first_by].started
  delay = Delay {
    unread: first_read - history.messages[got.message].published,
    reused: run.started - first_read,
    running: history.messages[message].published - run.started,
  }

  Hop { input: got.input, message: got.message, delay }
}

spec fn is_forward(delay: Delay) -> Bool {
  delay.unread >= 0 and delay.reused >= 0 and delay.running >= 0
}

// A message's path, for claims. `path` gives one of these, and `stages` averages many.
spec fn hops_to(history: History, spans: [Span?], message: Int) -> [Hop] {
  decreases message

  if not 0 <= message < spans.size <= history.messages.size { return [] }
  hop = last_hop(history, spans, message) else return []
  hops_to(history, spans, hop.message) + [hop]
}

// Returns the hops from a command's oldest reading to the command.
pub fn path(history: History, spans: [Span?], command: MessageId) -> List<Hop> {
  proved require lineage.is_traceable(history, spans) and spans.get(command) is some(some(_))
  claim never panics
  claim result == hops_to(history, spans, command)

  // The hops are a chain of runs that really joins the reading to the command.
  claim spans[command]?.oldest == (result.first()?.message else command)
  claim every at, hop in result {
    is_hop_to(history, hop, result.get(at + 1)?.message else command)
  }

  // The delays add up to the reading's age less its lag, and none is negative.
  claim spans[command] is some(span)
    and result.sum(hop => hop.delay.unread + hop.delay.reused + hop.delay.running)
      == transit(history, span.oldest, command)
  claim every hop in result { is_forward(hop.delay) }

  reading = spans[command]?.oldest else panic("the command has a reading behind it")
  var hops = List<Hop>(), message = command
  while message != reading {
    invariant hops.sum(hop => hop.delay.unread + hop.delay.reused + hop.delay.running)
      == transit(history, message, command)
    invariant message <= command
      and spans[message]?.oldest == reading
      and hops.size <= command - message
    invariant hops_to(history, spans, command) == hops_to(history, spans, message) + hops.reversed()
    invariant message == (hops.last()?.message else command)
    invariant every at, hop in hops {
      is_hop_to(history, hop, if at == 0 { command } else { hops[at - 1].message })
    }

    hop = last_hop(history, spans, message) else panic("a reading comes by one of the causes")
    hops.push(hop)
    message = hop.message
  }

  hops.reverse()
  hops
}

// The delay at one input, averaged over a route's commands.
pub data Stage { input: InputId, mean: Delay }

spec type Part = unread | reused | running

spec fn part_of(delay: Delay, part: Part) -> Int {
  match part {
    :unread => delay.unread
    :reused => delay.reused
    :running => delay.running
  }
}

spec fn whole_of(delay: Delay) -> Int { delay.unread + delay.reused + delay.running }

// One part of the delays at one input, added up over the paths of these commands.
spec fn time_at(
  history: History,
  spans: [Span?],
  commands: [Int],
  input: InputId,
  part: Part,
) -> Int {
  commands.sum(command => hops_to(history, spans, command)
    .sum(hop => if hop.input == input { part_of(hop.delay, part) } else { 0 }))
}

// Each figure is the mean of that delay at that input over the commands' paths, rounded down. No
// input is listed twice, and none where time was spent is left out.
pub spec fn are_means_of(
  history: History,
  spans: [Span?],
  commands: [Int],
  stages: [Stage],
) -> Bool {
  opaque
  (every at, stage in stages {
    every earlier in stages[..at] { earlier.input != stage.input }
  })
    and every input: InputId {
      every part: Part {
        total = time_at(history, spans, commands, input, part)
        if stages.first_where(stage => stage.input == input) is some(stage) {
          commands.size > 0 and part_of(stage.mean, part) == total / commands.size
        } else {
          total == 0
        }
      }
    }
}

// The figures add up to the mean age less the lag, but for under a nanosecond that each loses in
// rounding.
pub spec fn add_up_to_mean_transit(
  history: History,
  spans: [Span?],
  commands: [Int],
  stages: [Stage],
) -> Bool {
  opaque
  total = commands.sum(command => lineage.oldest_transit(history, spans, command))
  shown = stages.sum(stage => whole_of(stage.mean))
  0 <= total - shown * commands.size <= 3 * stages.size * (commands.size - 1)
}

type Sum { unread: i128 = 0, reused: i128 = 0, running: i128 = 0 }

fn Sum.add(edit self, delay: Delay, count: Int) {
  @unread += i128(delay.unread) * count
  @reused += i128(delay.reused) * count
  @running += i128(delay.running) * count
}

fn Sum.mean(self, count: Int) -> Delay {
  Delay {
    unread: Int(@unread / count),
    reused: Int(@reused / count),
    running: Int(@running / count),
  }
}

// Averages the paths of these commands, and lists the inputs by when a path last used them. In a
// feedback loop a path is as long as the trace, so this goes over the messages once for all paths.
// The report's order, in wait_order.stet, settles its ties by this one.
pub fn stages(history: History, spans: [Span?], commands: [MessageId]) -> List<Stage> {
  proved require lineage.is_traceable(history, spans)
  proved require every command in commands { spans.get(command) is some(some(_)) }

  claim are_means_of(history, spans, commands, result)
  claim add_up_to_mean_transit(history, spans, commands, result)

  var paths_through = List.filled(spans.size, 0), sums = Map<InputId, Sum>()
  prove is_accounted_for(history, spans, commands[..0], sums, paths_through, spans.size) by {
    prove every measure: Measure {
      pending(history, spans, measure, paths_through, spans.size) == 0
    } by {
      none_pending(history, spans, measure, paths_through, spans.size)
    }
  }

  for at, command in commands {
    invariant paths_through.size == spans.size and paths_through.all(count => count >= 0)
    invariant is_accounted_for(history, spans, commands[..at], sums, paths_through, spans.size)

    proof adds_command(history, spans, commands[..at], command, sums, paths_through)
    prove commands[..at + 1] == commands[..at] + [command]
    paths_through[command] += 1
  }

  var carriers = RunMemo<Read?>.new()
  for message in reverse 0..spans.size {
    invariant are_true(history, spans, carriers)
    invariant paths_through.size == spans.size and paths_through.all(count => count >= 0)
    invariant is_accounted_for(history, spans, commands, sums, paths_through, message)
    invariant every _, sum in sums { sum.unread >= 0 and sum.reused >= 0 and sum.running >= 0 }

    count = paths_through[message]
    if count > 0 and remembered_hop(history, spans, message, edit carriers) is some(hop) {
      spec before = sums
      sums.get_or_insert(hop.input, Sum {}).add(hop.delay, count)
      prove every measure: Measure {
        summed(measure, sums) == summed(measure, before) + count * measured(measure, hop)
      }

      proof takes_hop(history, spans, commands, before, sums, paths_through, message, hop)
      paths_through[hop.message] += count
    } else {
      proof skips_message(history, spans, commands, sums, paths_through, message)
    }
  }

  proof adds_up(history, spans, commands, sums, paths_through)
  means = sums.map((input, sum) => Stage { input, mean: sum.mean(commands.size) })
  proof rounds_down(sums.values(), means, commands.size)
  means.reversed()
}
