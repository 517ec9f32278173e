// Works out what's behind every message of the trace, in one pass from the first to the last. To
// list all the readings behind one message, see tracer.stet.
import ./ages { age_of, transit }
import ./history { History, Read, Source }
import ./inbox { MessageId }
import ./robot { Robot, TopicId, lag_of }
import ./run_memo { RunMemo }

// The first and the last to be published of the readings from one source that are behind a message.
pub data Span { oldest: MessageId, newest: MessageId }

// Whether a chain of runs, each consuming what the one before published, joins two messages.
pub spec fn leads_to(history: History, first: MessageId, last: MessageId) -> Bool {
  claim if result { first <= last }
  decreases last

  last < history.messages.size
    and (first == last
      or any cause in history.causes(last) { leads_to(history, first, cause.message) })
}

pub spec fn is_behind(
  history: History,
  source: Source,
  reading: MessageId,
  message: MessageId,
) -> Bool {
  reading < history.messages.size
    and history.messages[reading].source == source
    and leads_to(history, reading, message)
}

// The span's two ends really are behind the message, and no other such reading is outside them.
pub spec fn is_span_of(history: History, source: Source, message: MessageId, span: Span?) -> Bool {
  (if span is some(ends) {
    is_behind(history, source, ends.oldest, message)
      and is_behind(history, source, ends.newest, message)
  })
    and every reading: MessageId {
      if is_behind(history, source, reading, message) {
        span is some(ends) and ends.oldest <= reading <= ends.newest
      }
    }
}

pub spec fn are_spans_of(history: History, source: Source, spans: [Span?]) -> Bool {
  spans.size == history.messages.size
    and every id, span in spans { is_span_of(history, source, id, span) }
}

// Each message's oldest reading is either the message itself, or the oldest of one of its causes.
// None of its causes has an older one.
pub spec fn is_traceable(history: History, spans: [Span?]) -> Bool {
  spans.size <= history.messages.size and every id, span in spans {
    if span is some(ends) {
      ends.oldest <= id
        and (ends.oldest == id
          or any cause in history.causes(id) { spans[cause.message]?.oldest == ends.oldest })
        and every cause in history.causes(id) {
          if spans[cause.message] is some(part) { ends.oldest <= part.oldest }
        }
    }
  }
}

// How long before a message the oldest reading in its span was published, or 0 if it has none.
pub spec fn oldest_transit(history: History, spans: [Span?], message: Int) -> Int {
  some(some(span)) = spans.get(message) else return 0
  transit(history, span.oldest, message)
}

// Returns a span for each message, or none if nothing from this source is behind it.
pub fn spans_from(history: History, source: Source) -> List<Span?> {
  require source is not :run(_)
  claim result.size == history.messages.size
  claim every id, span in result { is_span_of(history, source, id, span) }
  claim is_traceable(history, result)

  var spans = List<Span?>(), by_run = RunMemo<Span?>.new()
  for id, message in history.messages {
    invariant spans.size == id
    invariant is_traceable(history, spans)
    invariant every done, span in spans { is_span_of(history, source, done, span) }
    invariant every run, span in by_run.answers {
      run < history.runs.size and is_combined(spans, history.runs[run].reads, span)
    }

    span: Span? = if message.source == source {
      Span { oldest: id, newest: id }
    } else {
      by_run.once(history, id, causes => combined(spans, causes))
    }

    spans.push(span)
  }

  spans
}

pub spec fn is_combined(spans: [Span?], causes: [Read], whole: Span?) -> Bool {
  (every cause in causes {
    cause.message < spans.size
      and if spans[cause.message] is some(part) {
        whole is some(ends) and ends.oldest <= part.oldest and part.newest <= ends.newest
      }
  })
    and if whole is some(ends) {
      (any cause in causes { spans[cause.message]?.oldest == ends.oldest })
        and any cause in causes { spans[cause.message]?.newest == ends.newest }
    }
}

// Returns the span of all that a run consumed.
pub fn combined(spans: [Span?], causes: [Read]) -> Span? {
  claim is_combined(spans, causes, result)

  var whole: Span? = none
  for cause in causes {
    part = spans[cause.message] else continue
    so_far = whole else part
    whole = Span {
      oldest: min(so_far.oldest, part.oldest),
      newest: max(so_far.newest, part.newest),
    }
  }

  whole
}

// Reusing an old value never makes it younger: however often it was reused on the way to a command,
// and whatever it was combined with, the command is given a reading that's at least as old. Both
// are from one sensor, so they have the same lag.
pub proof fn never_younger(
  history: History,
  source: Source,
  reading: MessageId,
  command: MessageId,
) {
  require source is not :run(_), is_behind(history, source, reading, command)
  claim spans_from(history, source)[command] is some(span)
    and transit(history, span.oldest, command) >= transit(history, reading, command)
}

// A reading's age is the time since it was published, plus its own sensor's lag. So no stage adds
// the lag again, and no other sensor's lag has any part in it.
pub proof fn lag_is_added_once(
  robot: Robot,
  history: History,
  sensor: TopicId,
  reading: MessageId,
  command: MessageId,
) {
  require Int(sensor) < robot.topics.size, is_behind(history, :sensor(sensor), reading, command)
  claim age_of(robot, history, reading, command)
    == lag_of(robot, sensor) + transit(history, reading, command)
}

// Says, for each message, whether anything from a matching source is behind it.
pub fn descendants(history: History, matches: pure fn(Source) -> Bool) -> List<Bool> {
  claim result.size == history.messages.size
  claim every id, is_marked in result {
    is_marked == any first, message in history.messages {
      matches(message.source) and leads_to(history, first, id)
    }
  }

  var marks = List<Bool>(), by_run = RunMemo<Bool>.new()
  for id, message in history.messages {
    invariant marks.size == id
    invariant every done, is_marked in marks {
      is_marked == any first, earlier in history.messages {
        matches(earlier.source) and leads_to(history, first, done)
      }
    }

    invariant every run, inherits in by_run.answers {
      run < history.runs.size
        and (every got in history.runs[run].reads { got.message < id })
        and inherits == any got in history.runs[run].reads { marks[got.message] }
    }

    inherits = by_run.once(history, id, causes => causes.any(cause => marks[cause.message]))
    marks.push(matches(message.source) or inherits)
  }

  marks
}
