// Why publishing a message and starting a run keep each input's records true.
part of history

// What publishing does at one input. It leaves those of other topics alone.
spec fn is_offered(before: Inbox, after: Inbox, is_on_topic: Bool, message: MessageId) -> Bool {
  if is_on_topic { inbox.is_after_delivery(before, after, message) } else { after == before }
}

proof fn publishing_keeps_list(
  messages: [Message],
  next: Message,
  topic: TopicId,
  before: Inbox,
  after: Inbox,
) {
  require messages.size < 1 << 56
  require lists_topic(before.deliveries, topic, messages)
  require is_offered(before, after, next.topic == topic, messages.size)

  claim lists_topic(after.deliveries, topic, messages + [next])
}

proof fn publishing_keeps_fates(
  messages: [Message],
  runs: [Run],
  next: Message,
  at: Int,
  topic: TopicId,
  before: Inbox,
  after: Inbox,
) {
  require messages.size < 1 << 56
  require lists_topic(after.deliveries, topic, messages + [next])
  require has_true_fates(before, at, messages, runs)
  require not was_read(runs, at, messages.size)
  require is_offered(before, after, next.topic == topic, messages.size)

  claim has_true_fates(after, at, messages + [next], runs)
}

spec fn given_again(box: Inbox, messages: [Message], started: Time) -> inbox.Consumed? {
  held = try box.held()
  if box.policy.gives_again(started - (try messages.get(held.message)).published) {
    held
  } else {
    none
  }
}

// The run read from this input just what it was given, either as new or again.
spec fn reads_just(
  before: Inbox,
  at: Int,
  messages: [Message],
  run: RunId,
  started: Time,
  reads: [Read],
) -> Bool {
  again = given_again(before, messages, started)
  (every got in reads {
    if Int(got.input) == at {
      again == inbox.Consumed { message: got.message, first_by: got.first_by }
        or (got.first_by == run and any place, delivery in before.deliveries {
          delivery.message == got.message and inbox.is_next(before, place)
        })
    }
  })
    and (if again is some(held) {
      any got in reads { Int(got.input) == at and got.message == held.message }
    })
    and every place, delivery in before.deliveries {
      if inbox.is_next(before, place) {
        any got in reads { Int(got.input) == at and got.message == delivery.message }
      }
    }
}

// What a start does at one input. It leaves another handler's alone.
spec fn is_served(
  before: Inbox,
  after: Inbox,
  at: Int,
  is_own: Bool,
  messages: [Message],
  run: RunId,
  started: Time,
  reads: [Read],
) -> Bool {
  opaque
  if not is_own {
    return after == before and every got in reads { Int(got.input) != at }
  }

  inbox.is_after_run(before, after, run) and reads_just(before, at, messages, run, started, reads)
}

proof fn starting_keeps_records(
  messages: [Message],
  runs: [Run],
  run: Run,
  at: Int,
  input: Input,
  before: Inbox,
  after: Inbox,
) {
  require runs.size < 1 << 56
  require lists_topic(before.deliveries, input.topic, messages)
  require has_true_fates(before, at, messages, runs)
  require is_served(
    before,
    after,
    at,
    input.handler == run.handler,
    messages,
    runs.size,
    run.started,
    run.reads,
  )
  claim after.policy == before.policy
  claim lists_topic(after.deliveries, input.topic, messages)
  claim has_true_fates(after, at, messages, runs + [run])
  claim every got in run.reads {
    if Int(got.input) == at { is_first_reader(runs + [run], at, got.message, got.first_by) }
  }
}

proof fn adds_id(messages: [Message], next: Message, topic: TopicId) {
  claim ids_on(messages + [next], topic)
    == ids_on(messages, topic) + if next.topic == topic { [messages.size] } else { [] }

  filter_same(
    range_list(0, messages.size),
    id => (messages + [next]).get(id)?.topic == topic,
    id => messages.get(id)?.topic == topic,
  )
}

// An input's deliveries are its topic's messages, in the form that counting them needs.
proof fn lists_ids(deliveries: [Delivery], topic: TopicId, messages: [Message]) {
  require lists_topic(deliveries, topic, messages)
  claim deliveries.map(delivery => Int(delivery.message)) == ids_on(messages, topic)
  claim deliveries.size == messages.count(message => message.topic == topic)
  decreases messages.size

  if messages.last() is some(last) {
    spec earlier = messages[..messages.size - 1]
    spec kept = if last.topic == topic { deliveries[..deliveries.size - 1] } else { deliveries }
    lists_ids(kept, topic, earlier)
    adds_id(earlier, last, topic)
  }
}

proof fn counts_fates(messages: [Message], runs: [Run], at: Int, inbox: Inbox, ids: [Int]) {
  require has_true_fates(inbox, at, messages, runs)
  require ids == inbox.deliveries.map(delivery => Int(delivery.message))

  spec all = inbox.deliveries
  spec lost = ids.count(id => rules.is_lost(messages, runs, at, inbox.policy, id))
  claim all.count(each => each.fate is :used(_)) == ids.count(id => was_read(runs, at, id))
  claim all.count(each => each.fate is :waiting)
    == ids.count(id => rules.is_waiting(messages, runs, at, inbox.policy, id))
  claim all.count(each => each.fate is :overwritten)
    == if inbox.policy.kind is :newest { lost } else { 0 }
  claim all.count(each => each.fate is :dropped)
    == if inbox.policy.kind is :newest { 0 } else { lost }

  count_same(all, each => each.fate is :used(_), each => was_read(runs, at, each.message))
  count_same(
    all,
    each => each.fate is :waiting,
    each => rules.is_waiting(messages, runs, at, inbox.policy, each.message),
  )
}

proof fn starting_gives_what_is_due(
  messages: [Message],
  runs: [Run],
  run: Run,
  at: Int,
  input: Input,
  before: Inbox,
  after: Inbox,
) {
  require runs.size < 1 << 56, before.policy == input.policy
  require lists_topic(before.deliveries, input.topic, messages)
  require has_true_fates(before, at, messages, runs)
  require is_served(
    before,
    after,
    at,
    input.handler == run.handler,
    messages,
    runs.size,
    run.started,
    run.reads,
  )
  claim every id in 0..messages.size {
    has_read(run, at, id)
      == (input.handler == run.handler and rules.is_due(messages, runs, run.started, at, input, id))
  }
}
