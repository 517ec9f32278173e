// Why one pass back over the messages adds up the same delays as following each command's path.
part of waits

// The whole of each delay, or one part of those at one input.
spec type Measure = whole | only(InputId, Part)

spec fn measured(measure: Measure, hop: Hop) -> Int {
  match measure {
    :whole => whole_of(hop.delay)
    :only(input, part) => if hop.input == input { part_of(hop.delay, part) } else { 0 }
  }
}

spec fn summed(measure: Measure, sums: Map<InputId, Sum>) -> Int {
  match measure {
    :whole => sums.values().sum(sum => sum.unread + sum.reused + sum.running)
    :only(input, part) => if sums.get(input) is some(sum) { part_of_sum(sum, part) } else { 0 }
  }
}

spec fn part_of_sum(sum: Sum, part: Part) -> Int {
  match part {
    :unread => sum.unread
    :reused => sum.reused
    :running => sum.running
  }
}

spec fn along(history: History, spans: [Span?], measure: Measure, message: Int) -> Int {
  opaque
  hops_to(history, spans, message).sum(hop => measured(measure, hop))
}

// What's still to be added, for the paths that pass through the messages before `end`.
spec fn pending(
  history: History,
  spans: [Span?],
  measure: Measure,
  counts: [Int],
  end: Int,
) -> Int {
  if not 0 < end <= counts.size { return 0 }
  pending(history, spans, measure, counts, end - 1)
    + counts[end - 1] * along(history, spans, measure, end - 1)
}

proof fn none_pending(history: History, spans: [Span?], measure: Measure, counts: [Int], end: Int) {
  require every count in counts { count == 0 }
  claim pending(history, spans, measure, counts, end) == 0

  if 0 < end <= counts.size { none_pending(history, spans, measure, counts, end - 1) }
}

proof fn more_pending(
  history: History,
  spans: [Span?],
  measure: Measure,
  counts: [Int],
  end: Int,
  at: Int,
  more: Int,
) {
  require 0 <= at < counts.size, end <= counts.size
  claim pending(history, spans, measure, counts.with_item_at(at, counts[at] + more), end)
    == pending(history, spans, measure, counts, end)
      + if at < end { more * along(history, spans, measure, at) } else { 0 }

  if end > 0 {
    more_pending(history, spans, measure, counts, end - 1, at, more)
  }
}

proof fn along_last_hop(history: History, spans: [Span?], measure: Measure, message: MessageId) {
  require message < spans.size <= history.messages.size
  claim along(history, spans, measure, message)
    == if last_hop(history, spans, message) is some(hop) {
      along(history, spans, measure, hop.message) + measured(measure, hop)
    } else {
      0
    }
}

proof fn whole_is_transit(history: History, spans: [Span?], message: MessageId) {
  require lineage.is_traceable(history, spans), spans.get(message) is some(some(_))
  claim along(history, spans, :whole, message) == lineage.oldest_transit(history, spans, message)
  decreases message

  if last_hop(history, spans, message) is some(hop) {
    whole_is_transit(history, spans, hop.message)
  }
}

// The sums, and what's still to be added to them, make up the delays on these commands' paths.
spec fn is_accounted_for(
  history: History,
  spans: [Span?],
  commands: [MessageId],
  sums: Map<InputId, Sum>,
  counts: [Int],
  end: Int,
) -> Bool {
  opaque
  every measure: Measure {
    summed(measure, sums) + pending(history, spans, measure, counts, end)
      == commands.sum(command => along(history, spans, measure, command))
  }
}

proof fn adds_command(
  history: History,
  spans: [Span?],
  commands: [MessageId],
  command: MessageId,
  sums: Map<InputId, Sum>,
  counts: [Int],
) {
  require command < counts.size,
    is_accounted_for(history, spans, commands, sums, counts, counts.size)
  claim is_accounted_for(
    history,
    spans,
    commands + [command],
    sums,
    counts.with_item_at(command, counts[command] + 1),
    counts.size,
  )

  prove every measure: Measure {
    pending(history, spans, measure, counts.with_item_at(command, counts[command] + 1), counts.size)
      == pending(history, spans, measure, counts, counts.size)
        + along(history, spans, measure, command)
  } by {
    // A new command is one more path through its own message.
    more_pending(history, spans, measure, counts, counts.size, command, 1)
  }
}

proof fn takes_hop(
  history: History,
  spans: [Span?],
  commands: [MessageId],
  before: Map<InputId, Sum>,
  after: Map<InputId, Sum>,
  counts: [Int],
  message: MessageId,
  hop: Hop,
) {
  require message < spans.size <= history.messages.size, counts.size == spans.size
  require last_hop(history, spans, message) == hop
  require is_accounted_for(history, spans, commands, before, counts, message + 1)
  require every measure: Measure {
    summed(measure, after) == summed(measure, before) + counts[message] * measured(measure, hop)
  }

  spec moved = counts.with_item_at(hop.message, counts[hop.message] + counts[message])
  claim is_accounted_for(history, spans, commands, after, moved, message)

  prove every measure: Measure {
    pending(history, spans, measure, moved, message) + counts[message] * measured(measure, hop)
      == pending(history, spans, measure, counts, message + 1)
  } by {
    more_pending(history, spans, measure, counts, message, hop.message, counts[message])
    along_last_hop(history, spans, measure, message)
  }
}

proof fn skips_message(
  history: History,
  spans: [Span?],
  commands: [MessageId],
  sums: Map<InputId, Sum>,
  counts: [Int],
  message: MessageId,
) {
  require message < spans.size <= history.messages.size, counts.size == spans.size
  require counts[message] == 0 or last_hop(history, spans, message) is none
  require is_accounted_for(history, spans, commands, sums, counts, message + 1)
  claim is_accounted_for(history, spans, commands, sums, counts, message)
}

proof fn adds_up(
  history: History,
  spans: [Span?],
  commands: [MessageId],
  sums: Map<InputId, Sum>,
  counts: [Int],
) {
  require lineage.is_traceable(history, spans)
  require every command in commands { spans.get(command) is some(some(_)) }
  require is_accounted_for(history, spans, commands, sums, counts, 0)
  claim summed(:whole, sums)
    == commands.sum(command => lineage.oldest_transit(history, spans, command))
  claim every input: InputId {
    every part: Part {
      summed(:only(input, part), sums) == time_at(history, spans, commands, input, part)
    }
  }

  prove every command in commands {
    along(history, spans, :whole, command) == lineage.oldest_transit(history, spans, command)
  } by {
    whole_is_transit(history, spans, command)
  }

  prove every input: InputId {
    every part: Part {
      commands.sum(command => along(history, spans, :only(input, part), command))
        == time_at(history, spans, commands, input, part)
    }
  } by {
    along_is_time_at(history, spans, commands, input, part)
  }
}

proof fn along_is_time_at(
  history: History,
  spans: [Span?],
  commands: [MessageId],
  input: InputId,
  part: Part,
) {
  claim commands.sum(command => along(history, spans, :only(input, part), command))
    == time_at(history, spans, commands, input, part)

  prove every command in commands {
    along(history, spans, :only(input, part), command)
      == hops_to(history, spans, command)
        .sum(hop => if hop.input == input { part_of(hop.delay, part) } else { 0 })
  }
}

proof fn rounds_down(sums: [Sum], means: [Stage], count: Int) {
  require sums.size == means.size
  require every at, sum in sums {
    0 <= sum.unread + sum.reused + sum.running - whole_of(means[at].mean) * count <= 3 * (count - 1)
  }

  claim 0
    <= sums.sum(sum => sum.unread + sum.reused + sum.running)
      - means.sum(stage => whole_of(stage.mean)) * count
    <= 3 * means.size * (count - 1)

  if sums.size > 0 {
    rounds_down(sums[..sums.size - 1], means[..means.size - 1], count)
  }
}
