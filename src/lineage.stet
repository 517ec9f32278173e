// Follows messages back to the sensor readings behind them.
import ./cuts
import ./history { History, Read, Source, transit }
import ./inbox { MessageId, RunId }
import ./robot { Robot, TopicId, lag_of }

// The first and the last of some readings, such as those from one source that are behind a message.
pub data Span { oldest: MessageId, newest: MessageId }

// Whether a chain of runs, each consuming what the one before published, joins two messages.
pub spec fn leads_to(history: History, first: MessageId, last: MessageId) -> Bool {
  claim if result { first <= last }
  decreases last

  last < history.messages.size
    and (first == last
      or any cause in history.causes(last) { leads_to(history, first, cause.message) })
}

pub spec fn is_behind(
  history: History,
  source: Source,
  reading: MessageId,
  message: MessageId,
) -> Bool {
  reading < history.messages.size
    and history.messages[reading].source == source
    and leads_to(history, reading, message)
}

// The span's two ends really are behind the message, and no other such reading is outside them.
pub spec fn is_span_of(history: History, source: Source, message: MessageId, span: Span?) -> Bool {
  (if span is some(ends) {
    is_behind(history, source, ends.oldest, message)
      and is_behind(history, source, ends.newest, message)
  })
    and every reading: MessageId {
      if is_behind(history, source, reading, message) {
        span is some(ends) and ends.oldest <= reading <= ends.newest
      }
    }
}

pub spec fn are_spans_of(history: History, source: Source, spans: [Span?]) -> Bool {
  spans.size == history.messages.size
    and every id, span in spans { is_span_of(history, source, id, span) }
}

// Each message's oldest reading is either the message itself, or the oldest of one of its causes.
pub spec fn is_traceable(history: History, spans: [Span?]) -> Bool {
  spans.size <= history.messages.size and every id, span in spans {
    if span is some(ends) {
      ends.oldest <= id
        and (ends.oldest == id
          or any cause in history.causes(id) { spans[cause.message]?.oldest == ends.oldest })
    }
  }
}

// How long before a message the oldest reading in its span was published, or 0 if it has none.
pub spec fn oldest_transit(history: History, spans: [Span?], message: Int) -> Int {
  some(some(span)) = spans.get(message) else return 0
  transit(history, span.oldest, message)
}

// Returns a span for each message, or none if nothing from this source is behind it.
pub fn spans_from(history: History, source: Source) -> List<Span?> {
  require source is not :run(_)
  claim result.size == history.messages.size
  claim every id, span in result { is_span_of(history, source, id, span) }
  claim is_traceable(history, result)

  var spans = List<Span?>(), by_run = Map<RunId, Span?>()
  for id, message in history.messages {
    invariant spans.size == id
    invariant is_traceable(history, spans)
    invariant every done, span in spans { is_span_of(history, source, done, span) }
    invariant every run, span in by_run {
      run < history.runs.size and is_combined(spans, history.runs[run].reads, span)
    }

    span: Span? = if message.source == source {
      Span { oldest: id, newest: id }
    } else if history.large_run(id) is some(run) {
      by_run.get_or_insert_by(run, () => combined(spans, history.causes(id)))
    } else {
      combined(spans, history.causes(id))
    }

    spans.push(span)
  }

  spans
}

pub spec fn is_combined(spans: [Span?], causes: [Read], whole: Span?) -> Bool {
  (every cause in causes {
    cause.message < spans.size
      and if spans[cause.message] is some(part) {
        whole is some(ends) and ends.oldest <= part.oldest and part.newest <= ends.newest
      }
  })
    and if whole is some(ends) {
      (any cause in causes { spans[cause.message]?.oldest == ends.oldest })
        and any cause in causes { spans[cause.message]?.newest == ends.newest }
    }
}

// Returns the span of all that a run consumed.
pub fn combined(spans: [Span?], causes: [Read]) -> Span? {
  claim is_combined(spans, causes, result)

  var whole: Span? = none
  for cause in causes {
    part = spans[cause.message] else continue
    so_far = whole else part
    whole = Span {
      oldest: min(so_far.oldest, part.oldest),
      newest: max(so_far.newest, part.newest),
    }
  }

  whole
}

// Reusing an old value never makes it younger: however often it was reused on the way to a command,
// and whatever it was combined with, the command is given a reading that's at least as old. Both
// are from one sensor, so they have the same lag.
pub proof fn never_younger(
  history: History,
  source: Source,
  reading: MessageId,
  command: MessageId,
) {
  require source is not :run(_), is_behind(history, source, reading, command)
  claim spans_from(history, source)[command] is some(span)
    and transit(history, span.oldest, command) >= transit(history, reading, command)
}

// A reading's age is the time since it was published, plus its own sensor's lag. So no stage adds
// the lag again, and no other sensor's lag has any part in it.
pub proof fn lag_is_added_once(
  robot: Robot,
  history: History,
  sensor: TopicId,
  reading: MessageId,
  command: MessageId,
) {
  require Int(sensor) < robot.topics.size, is_behind(history, :sensor(sensor), reading, command)
  claim history.age(robot, reading, command)
    == lag_of(robot, sensor) + transit(history, reading, command)
}

// Says, for each message, whether anything from a matching source is behind it.
pub fn descendants(history: History, matches: pure fn(Source) -> Bool) -> List<Bool> {
  claim result.size == history.messages.size
  claim every id, is_marked in result {
    is_marked == any first, message in history.messages {
      matches(message.source) and leads_to(history, first, id)
    }
  }

  var marks = List<Bool>(), by_run = Map<RunId, Bool>()
  for id, message in history.messages {
    invariant marks.size == id
    invariant every done, is_marked in marks {
      is_marked == any first, earlier in history.messages {
        matches(earlier.source) and leads_to(history, first, done)
      }
    }

    invariant every run, inherits in by_run {
      run < history.runs.size
        and (every got in history.runs[run].reads { got.message < id })
        and inherits == any got in history.runs[run].reads { marks[got.message] }
    }

    inherits = if history.large_run(id) is some(run) {
      by_run.get_or_insert_by(run, () => has_marked(marks, history.causes(id)))
    } else {
      has_marked(marks, history.causes(id))
    }

    marks.push(matches(message.source) or inherits)
  }

  marks
}

fn has_marked(marks: [Bool], causes: [Read]) -> Bool { causes.any(cause => marks[cause.message]) }

pub data Behind {
  readings: List<MessageId>,  // The oldest is first.
  is_complete: Bool,          // False if a run from before the trace may have added others.
}

spec fn is_reading_of(history: History, reading: MessageId, message: MessageId) -> Bool {
  reading < history.messages.size
    and history.messages[reading].source is :sensor(_)
    and leads_to(history, reading, message)
}

// All the readings behind some runs, so that a search needn't go back any further than those.
type Shortcuts = Map<RunId, List<MessageId>>

spec fn are_true(history: History, shortcuts: Shortcuts) -> Bool {
  every run, readings in shortcuts {
    run < history.runs.size and every id: MessageId {
      readings.has(id)
        == any got in history.runs[run].reads { is_reading_of(history, id, got.message) }
    }
  }
}

// Finds the readings behind one command after another. In a feedback loop each descends from the
// whole trace so far, however few readings that holds, so long searches leave shortcuts.
pub type Tracer {
  pub readonly history: read History,
  has_unknown: List<Bool>,  // For each message, whether a run from before the trace led to it.
  seen: List<Bool>,         // A search marks messages here, and clears its marks when it ends.
  shortcuts: Shortcuts = Map(),
  planner: cuts.Planner = cuts.Planner.new(),
}
  claim are_true(@history, @shortcuts)
  claim is_clear(@history, @seen)
  claim @has_unknown.size == @history.messages.size
  claim every message, is_marked in @has_unknown {
    is_marked == any id: MessageId { is_behind(@history, :before_trace, id, message) }
  }

spec fn is_clear(history: History, seen: [Bool]) -> Bool {
  seen.size == history.messages.size and every is_seen in seen { not is_seen }
}

pub fn Tracer.new(history: History) -> Tracer {
  Tracer {
    history,
    has_unknown: descendants(history, source => source is :before_trace),
    seen: List.filled(history.messages.size, false),
  }
}

pub fn Tracer.readings_behind(edit self, command: MessageId) -> Behind {
  require command < @history.messages.size

  // These are all the samples that led to the command, and no others.
  claim every id: MessageId {
    result.readings.has(id)
      == (id < @history.messages.size
        and @history.messages[id].source is :sensor(_)
        and leads_to(@history, id, command))
  }

  // It's incomplete just if a run with no recorded start led to it.
  claim result.is_complete
    == every id: MessageId { not is_behind(@history, :before_trace, id, command) }

  // The oldest is first, and none is listed twice.
  claim result.readings.is_sorted()
    and every id in result.readings { result.readings.count_of(id) == 1 }

  search = ancestors(@history, @shortcuts, edit @seen, command)
  readings = readings_among(@history, search.found).sorted()
  @planner.record(search.found, search.steps, readings.size)

  // The oldest go first, so each of these searches stops at the shortcuts before it.
  wanted = @planner.take_wanted(@history, run => @shortcuts.has(run))
  for message in wanted { @add_shortcut(message) }

  Behind { readings, is_complete: not @has_unknown[command] }
}

fn Tracer.add_shortcut(edit self, message: MessageId) {
  require message < @history.messages.size

  :run(run) = @history.messages[message].source else return
  search = ancestors(@history, @shortcuts, edit @seen, message)
  @shortcuts[run] = readings_among(@history, search.found)
}

fn readings_among(history: History, messages: [MessageId]) -> List<MessageId> {
  messages.filter(id => history.messages[id].source is :sensor(_))
}

// `steps` counts each time that a message was reached, even if it had been found already.
type Search { found: List<MessageId>, steps: Int }

// Finds a message and those that led to it, apart from any that a shortcut skips.
fn ancestors(
  history: History,
  shortcuts: Shortcuts,
  edit seen: List<Bool>,
  message: MessageId,
) -> Search {
  require message < history.messages.size
  proved require are_true(history, shortcuts)
  proved require is_clear(history, seen)
  claim is_clear(history, seen)
  claim every other in result.found { leads_to(history, other, message) }
  claim every other: MessageId {
    if is_reading_of(history, other, message) { result.found.has(other) }
  }

  claim every other in result.found { result.found.count_of(other) == 1 }

  var found: List<MessageId> = [message], done = 0, steps = 0, large_runs = Set<RunId>()
  seen[message] = true
  while done < found.size {
    invariant seen.size == history.messages.size
    invariant every other, is_seen in seen { is_seen == found.has(other) }
    invariant every other in found { found.count_of(other) == 1 }
    invariant every other in found { leads_to(history, other, message) }
    invariant every other in found[..done] { is_followed_up(history, found, other) }
    invariant every run in large_runs { is_run_followed_up(history, found, run) }

    effect = found[done]
    if history.messages[effect].source is :run(run)
        and (history.large_run(effect) is none or large_runs.add(run)) {
      causes = step_back(history, shortcuts, run)
      steps += causes.size
      for earlier in causes {
        proof leads_on(history, earlier, effect, message)
        if not seen[earlier] {
          seen[earlier] = true
          found.push(earlier)
        }
      }

      prove every earlier in causes { found.has(earlier) }
      prove is_run_followed_up(history, found, run)
    }

    prove is_followed_up(history, found, effect)
    done += 1
  }

  prove every other: MessageId {
    if is_reading_of(history, other, message) { found.has(other) }
  } by {
    nothing_is_missed(history, found, other, message)
  }

  for at, cleared in found {
    invariant seen.size == history.messages.size
    invariant every other, is_seen in seen {
      if is_seen { found[at..].has(other) }
    }

    seen[cleared] = false
  }

  Search { found, steps }
}

// Returns a run's readings if it has a shortcut, and otherwise what it consumed.
fn step_back(history: History, shortcuts: Shortcuts, run: RunId) -> List<MessageId> {
  require run < history.runs.size
  proved require are_true(history, shortcuts)
  claim every id, message in history.messages {
    if message.source == :run(run) {
      every earlier in result { leads_to(history, earlier, id) }
    }
  }

  claim is_run_followed_up(history, result, run)

  shortcuts.get(run) else history.runs[run].reads.map(cause => cause.message)
}

spec fn is_run_followed_up(history: History, found: [MessageId], run: RunId) -> Bool {
  every id, message in history.messages {
    if message.source == :run(run) { is_followed_up(history, found, id) }
  }
}

// Whether each reading behind a message is found, or is behind an earlier message that's found.
spec fn is_followed_up(history: History, found: [MessageId], message: MessageId) -> Bool {
  every reading: MessageId {
    if reading != message and is_reading_of(history, reading, message) {
      found.has(reading)
        or any earlier in found { earlier < message and leads_to(history, reading, earlier) }
    }
  }
}

proof fn leads_on(history: History, first: MessageId, middle: MessageId, last: MessageId) {
  require leads_to(history, first, middle)
  claim if leads_to(history, middle, last) { leads_to(history, first, last) }
  decreases last

  if last < history.messages.size
      and history.causes(last).first_where(step => leads_to(history, middle, step.message))
        is some(step) {
    leads_on(history, first, middle, step.message)
  }
}

proof fn nothing_is_missed(
  history: History,
  found: [MessageId],
  first: MessageId,
  last: MessageId,
) {
  require every message in found { is_followed_up(history, found, message) }
  claim if found.has(last) and is_reading_of(history, first, last) { found.has(first) }
  decreases last

  if found.first_where(earlier => earlier < last and leads_to(history, first, earlier))
      is some(step) {
    nothing_is_missed(history, found, first, step)
  }
}
