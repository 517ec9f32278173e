// Why a search that follows up each message that it finds misses no reading.
part of tracer

spec fn is_run_followed_up(history: History, found: [MessageId], run: RunId) -> Bool {
  every id, message in history.messages {
    if message.source == :run(run) { is_followed_up(history, found, id) }
  }
}

// Whether each reading behind a message is found, or is behind an earlier message that's found.
spec fn is_followed_up(history: History, found: [MessageId], message: MessageId) -> Bool {
  every reading: MessageId {
    if reading != message and is_reading_of(history, reading, message) {
      found.has(reading)
        or any earlier in found { earlier < message and leads_to(history, reading, earlier) }
    }
  }
}

proof fn leads_on(history: History, first: MessageId, middle: MessageId, last: MessageId) {
  require leads_to(history, first, middle)
  claim if leads_to(history, middle, last) { leads_to(history, first, last) }
  decreases last

  if last < history.messages.size
      and history.causes(last).first_where(step => leads_to(history, middle, step.message))
        is some(step) {
    leads_on(history, first, middle, step.message)
  }
}

proof fn nothing_is_missed(
  history: History,
  found: [MessageId],
  first: MessageId,
  last: MessageId,
) {
  require every message in found { is_followed_up(history, found, message) }
  claim if found.has(last) and is_reading_of(history, first, last) { found.has(first) }
  decreases last

  if found.first_where(earlier => earlier < last and leads_to(history, first, earlier))
      is some(step) {
    nothing_is_missed(history, found, first, step)
  }
}
