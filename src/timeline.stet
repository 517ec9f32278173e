// What a trace's events mean, for claims. Each function takes events that are in order of time, and
// none depends on the state that replay keeps.
import ./events { Action, Event }
import ./history { Message, Run, Source }
import ./robot { HandlerId, TopicId }

pub spec fn handler_of(action: Action) -> HandlerId? {
  match action {
    :sample(_) => none
    :publish(_, handler) | :start(handler) | :end(handler) => handler
  }
}

pub spec fn topic_of(action: Action) -> TopicId? {
  match action {
    :sample(topic) | :publish(topic, _) => topic
    :start(_) | :end(_) => none
  }
}

pub spec fn last_action(events: [Event], handler: HandlerId) -> Action? {
  claim (result is none) == every event in events { handler_of(event.action) != handler }

  last = try events.last()
  if handler_of(last.action) == handler {
    last.action
  } else {
    last_action(events[..events.size - 1], handler)
  }
}

// A handler has one run at a time, and only publishes or ends while it's running. Its first event
// can be anything, since the trace may have begun in mid-run.
pub spec fn can_follow(before: [Event], action: Action) -> Bool {
  handler = handler_of(action) else return true
  previous = last_action(before, handler) else return true
  (action is :start(_)) == (previous is :end(_))
}

pub spec fn is_possible(events: [Event]) -> Bool {
  every at, event in events { can_follow(events[..at], event.action) }
}

pub spec fn is_first_impossible(events: [Event], line: Int?) -> Bool {
  any at, event in events {
    line == event.line and is_possible(events[..at]) and not can_follow(events[..at], event.action)
  }
}

pub spec fn run_count(events: [Event]) -> Int { events.count(event => event.action is :start(_)) }

pub spec fn message_count(events: [Event]) -> Int {
  events.count(event => topic_of(event.action) is not none)
}

pub spec fn count_on(events: [Event], topic: TopicId) -> Int {
  events.count(event => topic_of(event.action) == topic)
}

// Whether a source is the run that the handler started last, or `before_trace` if it started none.
pub spec fn is_latest_run(events: [Event], handler: HandlerId, source: Source) -> Bool {
  last = events.last() else return source is :before_trace
  before = events[..events.size - 1]
  if last.action != :start(handler) { return is_latest_run(before, handler, source) }
  source is :run(run) and run == run_count(before)
}

// Whether an event that follows `before` has its message or its run, in the right place.
pub spec fn is_recorded(messages: [Message], runs: [Run], before: [Event], event: Event) -> Bool {
  match event.action {
    :sample(topic) => messages.get(message_count(before)) is some(message)
      and is_message_of(message, before, event.at, topic)
      and message.source == :sensor(topic)
    :publish(topic, writer) => messages.get(message_count(before)) is some(message)
      and is_message_of(message, before, event.at, topic)
      and is_latest_run(before, writer, message.source)
    :start(handler) => runs.get(run_count(before)) is some(run)
      and run.handler == handler
      and run.started == event.at
      and run.next_message == message_count(before)
    :end(_) => true
  }
}

spec fn is_message_of(message: Message, before: [Event], at: Int, topic: TopicId) -> Bool {
  message.topic == topic
    and message.published == at
    and message.number == count_on(before, topic) + 1
}

// There's a message for each publish and a run for each start, and there are no others.
pub spec fn is_history_of(messages: [Message], runs: [Run], events: [Event]) -> Bool {
  opaque
  messages.size == message_count(events)
    and runs.size == run_count(events)
    and every at, event in events { is_recorded(messages, runs, events[..at], event) }
}
