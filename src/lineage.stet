// Follows messages back to the sensor readings behind them.
import ./history { History, Read, Source }
import ./inbox { MessageId }

// Of the readings from one source that are behind a message, the first and the last.
pub data Span { oldest: MessageId, newest: MessageId }

// Whether a chain of runs, each consuming what the one before published, joins two messages.
pub spec fn leads_to(history: History, first: MessageId, last: MessageId) -> Bool {
  decreases last

  last < history.messages.size
    and (first == last
      or any cause in history.causes(last) { leads_to(history, first, cause.message) })
}

pub spec fn is_behind(
  history: History,
  source: Source,
  reading: MessageId,
  message: MessageId,
) -> Bool {
  reading < history.messages.size
    and history.messages[reading].source == source
    and leads_to(history, reading, message)
}

// The span's two ends really are behind the message, and no other such reading is outside them.
pub spec fn is_span_of(history: History, source: Source, message: MessageId, span: Span?) -> Bool {
  (if span is some(ends) {
    is_behind(history, source, ends.oldest, message)
      and is_behind(history, source, ends.newest, message)
  })
    and every reading: MessageId {
      if is_behind(history, source, reading, message) {
        span is some(ends) and ends.oldest <= reading <= ends.newest
      }
    }
}

pub spec fn are_spans_of(history: History, source: Source, spans: [Span?]) -> Bool {
  spans.size == history.messages.size
    and every id, span in spans { is_span_of(history, source, id, span) }
}

// Each message's oldest reading is either the message itself, or the oldest of one of its causes.
pub spec fn is_traceable(history: History, spans: [Span?]) -> Bool {
  spans.size <= history.messages.size and every id, span in spans {
    if span is some(ends) {
      ends.oldest <= id
        and (ends.oldest == id
          or any cause in history.causes(id) { spans[cause.message]?.oldest == ends.oldest })
    }
  }
}

// The age of the oldest reading in a message's span, or 0 if it has none.
pub spec fn oldest_age(history: History, spans: [Span?], message: Int) -> Int {
  some(some(span)) = spans.get(message) else return 0
  (history.messages.get(message)?.published else 0)
    - (history.messages.get(span.oldest)?.published else 0)
}

// Returns a span for each message, or none if nothing from this source is behind it.
pub fn spans_from(history: History, source: Source) -> List<Span?> {
  require source is not :run(_)
  claim result.size == history.messages.size
  claim every id, span in result { is_span_of(history, source, id, span) }
  claim is_traceable(history, result)

  var spans = List<Span?>()
  for id, message in history.messages {
    invariant spans.size == id
    invariant is_traceable(history, spans)
    invariant every done, span in spans { is_span_of(history, source, done, span) }

    span: Span? = if message.source == source {
      Span { oldest: id, newest: id }
    } else {
      combined(spans, history.causes(id))
    }

    spans.push(span)
  }

  spans
}

fn combined(spans: [Span?], causes: [Read]) -> Span? {
  claim every cause in causes {
    if spans[cause.message] is some(part) {
      result is some(ends) and ends.oldest <= part.oldest and part.newest <= ends.newest
    }
  }

  claim if result is some(ends) {
    (any cause in causes { spans[cause.message]?.oldest == ends.oldest })
      and any cause in causes { spans[cause.message]?.newest == ends.newest }
  }

  var whole: Span? = none
  for cause in causes {
    part = spans[cause.message] else continue
    so_far = whole else part
    whole = Span {
      oldest: min(so_far.oldest, part.oldest),
      newest: max(so_far.newest, part.newest),
    }
  }

  whole
}

// Reusing an old value never makes it younger: however often it was reused on the way to a command,
// and whatever it was combined with, the command is given at least that reading's true age.
pub proof fn never_younger(
  history: History,
  source: Source,
  reading: MessageId,
  command: MessageId,
) {
  require source is not :run(_), is_behind(history, source, reading, command)
  claim spans_from(history, source)[command] is some(span)
    and history.age(span.oldest, command)
      >= history.messages[command].published - history.messages[reading].published
}

// Says, for each message, whether anything from a matching source is behind it.
pub fn descendants(history: History, matches: fn(Source) -> Bool) -> List<Bool> {
  var marks = List<Bool>()
  for id, message in history.messages {
    marks.push(matches(message.source) or history.causes(id).any(cause => marks[cause.message]))
  }

  marks
}

pub data Behind {
  readings: List<MessageId>,  // The oldest is first.
  is_complete: Bool,          // False if a run from before the trace may have added others.
}

pub fn readings_behind(history: History, command: MessageId) -> Behind {
  require command < history.messages.size

  // These are all the samples that led to the command, and no others.
  claim every id: MessageId {
    result.readings.has(id)
      == (id < history.messages.size
        and history.messages[id].source is :sensor(_)
        and leads_to(history, id, command))
  }

  // It's incomplete just if a run with no recorded start led to it.
  claim result.is_complete
    == every id: MessageId { not is_behind(history, :before_trace, id, command) }

  // The oldest is first, and none is listed twice.
  claim result.readings.is_sorted()
    and every id in result.readings { result.readings.count_of(id) == 1 }

  found = ancestors(history, command)
  Behind {
    readings: found.filter(id => history.messages[id].source is :sensor(_)).sorted(),
    is_complete: found.all(id => history.messages[id].source is not :before_trace),
  }
}

// Returns each message that led to this one, including itself, in no useful order.
fn ancestors(history: History, message: MessageId) -> List<MessageId> {
  require message < history.messages.size
  claim every other: MessageId { result.has(other) == leads_to(history, other, message) }
  claim every other in result { result.count_of(other) == 1 }

  var found: List<MessageId> = [message], seen = Set.of([message]), done = 0
  while done < found.size {
    invariant every other: MessageId { seen.has(other) == found.has(other) }
    invariant every other in found { found.count_of(other) == 1 }
    invariant every other in found { leads_to(history, other, message) }
    invariant every other in found[..done] { has_causes_of(history, found, other) }

    effect = found[done]
    for cause in history.causes(effect) {
      proof leads_on(history, cause, effect, message)
      if seen.add(cause.message) { found.push(cause.message) }
    }

    done += 1
  }

  prove every other: MessageId {
    if leads_to(history, other, message) { found.has(other) }
  } by {
    nothing_is_missed(history, found, other, message)
  }

  found
}

spec fn has_causes_of(history: History, found: [MessageId], message: MessageId) -> Bool {
  message < history.messages.size
    and every cause in history.causes(message) { found.has(cause.message) }
}

proof fn leads_on(history: History, cause: Read, effect: MessageId, last: MessageId) {
  require effect < history.messages.size, history.causes(effect).has(cause)
  claim if leads_to(history, effect, last) { leads_to(history, cause.message, last) }
  decreases last

  if last < history.messages.size
      and history.causes(last).first_where(step => leads_to(history, effect, step.message))
        is some(step) {
    leads_on(history, cause, effect, step.message)
  }
}

proof fn nothing_is_missed(
  history: History,
  found: [MessageId],
  first: MessageId,
  last: MessageId,
) {
  require every message in found { has_causes_of(history, found, message) }
  claim if found.has(last) and leads_to(history, first, last) { found.has(first) }
  decreases last

  if last < history.messages.size
      and history.causes(last).first_where(step => leads_to(history, first, step.message))
        is some(step) {
    nothing_is_missed(history, found, first, step.message)
  }
}
