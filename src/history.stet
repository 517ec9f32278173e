// What the robot did: each message, the run that published it, and the messages that run consumed.
part guarantees, proofs/history

import ./inbox { Delivery, Inbox, MessageId, RunId }
import ./robot { HandlerId, Input, InputId, Robot, TopicId }
import ./rules { followers, has_read, ids_on, is_first_reader, is_true_fate, was_read }
import ./times { Time }

// A run that began before the trace did has no record, so nobody knows what it consumed.
pub type Source = sensor(TopicId) | run(RunId) | before_trace

// `number` counts a topic's messages from 1.
pub data Message { topic: TopicId, number: Int, published: Time, source: Source }

// `first_by` is the first run that got this message from this input.
pub data Read { input: InputId, message: MessageId, first_by: RunId }

// `next_message` is the first that came too late for the run, even if its time is the same.
pub data Run { handler: HandlerId, started: Time, next_message: MessageId, reads: List<Read> }

// A run's reads are in the order of their inputs.
pub fn Run.reads_from(self, input: InputId) -> [Read] {
  rest = @reads[@reads.partition_point(got => Int(got.input) < Int(input))..]
  rest[..rest.find_where(got => got.input != input) else rest.size]
}

pub type History {
  pub readonly inputs: List<Input>,
  pub readonly inboxes: List<Inbox>,  // There's one for each input.
  pub readonly messages: List<Message> = [],
  pub readonly runs: List<Run> = [],
  pub readonly now: Time = 0,                   // The time of the latest event, of any kind.
  pub readonly active: Set<HandlerId> = Set(),  // The handlers that have had an event.
}
  // A handler never consumes a message that arrived after it started.
  claim every run in @runs {
    every got in run.reads {
      got.message < run.next_message <= @messages.size
        and @messages[got.message].published <= run.started
    }
  }

  // It gets just the message that each of its own inputs has to give.
  claim every id, run in @runs {
    run.next_message <= @messages.size
      and rules.reads_what_is_due(@inputs, @messages[..run.next_message], @runs[..id], run)
  }

  // No run had a message from that input before the one that's named as the first.
  claim every run in @runs {
    every got in run.reads {
      is_first_reader(@runs, Int(got.input), got.message, got.first_by)
    }
  }

  // A message comes after its run's start, and after all that the run consumed.
  claim every id, message in @messages {
    if message.source is :run(run) {
      run < @runs.size
        and @runs[run].started <= message.published
        and every got in @runs[run].reads { got.message < id }
    }
  }

  // A sample is on its sensor's topic.
  claim every message in @messages {
    if message.source is :sensor(sensor) { message.topic == sensor }
  }

  // Each input has a record of every message on its topic, and of no others.
  claim @inboxes.size == @inputs.size
  claim every at, inbox in @inboxes {
    inbox.policy == @inputs[at].policy
      and lists_topic(inbox.deliveries, @inputs[at].topic, @messages)
  }

  // Each delivery's fate is what really became of it.
  claim every at, inbox in @inboxes { has_true_fates(inbox, at, @messages, @runs) }

  // A message is first read after it arrives, and no later than any other run reads it.
  claim every run in @runs {
    every got in run.reads {
      arrived_before(@messages, @runs, got.message, got.first_by)
        and @runs[got.first_by].started <= run.started
    }
  }
  claim every inbox in @inboxes {
    every delivery in inbox.deliveries {
      if delivery.fate is :used(run) { arrived_before(@messages, @runs, delivery.message, run) }
    }
  }

  // Time only goes forward.
  claim every id, message in @messages {
    every earlier in 0..id { @messages[earlier].published <= message.published }
  }
  claim every id, run in @runs {
    every earlier in 0..id { @runs[earlier].next_message <= run.next_message }
  }
  claim every message in @messages { message.published <= @now }
  claim every run in @runs { run.started <= @now }

spec fn arrived_before(messages: [Message], runs: [Run], message: MessageId, run: RunId) -> Bool {
  message < messages.size and run < runs.size and messages[message].published <= runs[run].started
}

// Each of the topic's messages is there once, in the order that they were published.
spec fn lists_topic(deliveries: [Delivery], topic: TopicId, messages: [Message]) -> Bool {
  opaque
  (every at, delivery in deliveries {
    delivery.message < messages.size
      and messages[delivery.message].topic == topic
      and followers(messages, delivery.message) == deliveries.size - 1 - at
      and every earlier in 0..at { deliveries[earlier].message < delivery.message }
  })
    and every id, message in messages {
      if message.topic == topic {
        any delivery in deliveries { delivery.message == id }
      }
    }
}

spec fn has_true_fates(inbox: Inbox, at: Int, messages: [Message], runs: [Run]) -> Bool {
  opaque
  every delivery in inbox.deliveries {
    is_true_fate(messages, runs, at, inbox.policy, delivery.message, delivery.fate)
  }
}

spec fn keeps_records(before: [Inbox], after: [Inbox]) -> Bool {
  before.size == after.size
    and every at, was in before { inbox.keeps_record(was.deliveries, after[at].deliveries) }
}

pub fn History.new(inputs: [Input]) -> History {
  History { inputs, inboxes: inputs.map(input => Inbox.new(input.policy)) }
}

pub fn History.publish(edit self, message: Message) {
  proved require message.published >= @now
  require if message.source is :run(run) { run < @runs.size }
  require if message.source is :sensor(sensor) { message.topic == sensor }
  claim keeps_records(old @inboxes, @inboxes)
  claim @messages == old @messages + [message]
  claim @runs == old @runs and @inputs == old @inputs and @now == message.published

  spec before = @inboxes
  for at, input in @inputs {
    invariant every other in at..before.size { @inboxes[other] == before[other] }

    // The lemmas below start from this.
    invariant every done in 0..at {
      is_offered(before[done], @inboxes[done], @inputs[done].topic == message.topic, @messages.size)
    }

    if input.topic == message.topic { @inboxes[at].deliver(@messages.size) }
  }

  prove every at, inbox in @inboxes {
    lists_topic(inbox.deliveries, @inputs[at].topic, @messages + [message])
      and has_true_fates(inbox, at, @messages + [message], @runs)
  } by {
    publishing_keeps_list(@messages, message, @inputs[at].topic, before[at], inbox)
    publishing_keeps_fates(@messages, @runs, message, at, @inputs[at].topic, before[at], inbox)
  }

  @messages.push(message)
  @now = message.published
}

// A run reads all its inputs as it starts.
pub fn History.start(edit self, handler: HandlerId, started: Time) -> RunId {
  proved require started >= @now
  claim keeps_records(old @inboxes, @inboxes)
  claim @runs.get(result)?.started == started
  claim result == (old @runs).size and @runs == old @runs + [@runs[result]]
  claim @runs[result].handler == handler and @runs[result].next_message == @messages.size
  claim @messages == old @messages and @inputs == old @inputs and @now == started

  run = @runs.size
  spec before = @inboxes
  var reads = List<Read>()
  for at, input in @inputs {
    invariant every other in at..before.size { @inboxes[other] == before[other] }
    invariant every got in reads { Int(got.input) < at }
    invariant every done in 0..at {
      is_served(
        before[done],
        @inboxes[done],
        done,
        @inputs[done].handler == handler,
        @messages,
        run,
        started,
        reads,
      )
    }

    if input.handler == handler {
      serve(edit @inboxes[at], InputId(at), @messages, run, started, edit reads)
    }
  }

  added = Run { handler, started, next_message: @messages.size, reads }
  prove every at, inbox in @inboxes {
    inbox.policy == @inputs[at].policy
      and lists_topic(inbox.deliveries, @inputs[at].topic, @messages)
      and has_true_fates(inbox, at, @messages, @runs + [added])
  } by {
    starting_keeps_records(@messages, @runs, added, at, @inputs[at], before[at], inbox)
  }

  prove every at, input in @inputs {
    every id in 0..@messages.size {
      has_read(added, at, id)
        == (input.handler == handler and rules.is_due(@messages, @runs, started, at, input, id))
    }
  } by {
    starting_gives_what_is_due(@messages, @runs, added, at, input, before[at], @inboxes[at])
  }

  prove every got in added.reads {
    is_first_reader(@runs + [added], Int(got.input), got.message, got.first_by)
  } by {
    spec at = Int(got.input)
    starting_keeps_records(@messages, @runs, added, at, @inputs[at], before[at], @inboxes[at])
  }

  @runs.push(added)
  @now = started
  run
}

// Adds what one input gives to a run.
fn serve(
  edit box: Inbox,
  input: InputId,
  messages: [Message],
  run: RunId,
  started: Time,
  edit reads: List<Read>,
) {
  claim inbox.is_after_run(old box, box, run)
  claim (old reads).is_prefix_of(reads)
  claim every place in (old reads).size..reads.size { reads[place].input == input }
  claim if every got in old reads { got.input != input } {
    is_served(old box, box, Int(input), true, messages, run, started, reads)
  }

  if box.held() is some(again)
      and box.policy.gives_again(started - messages[again.message].published) {
    reads.push(Read { input, message: again.message, first_by: again.first_by })
    return
  }

  batch = box.consume(run)
  spec before = reads
  for at in batch.first..batch.end {
    invariant before.is_prefix_of(reads) and reads.size == before.size + at - batch.first
    invariant every place in before.size..reads.size {
      reads[place] == Read {
        input,
        message: box.deliveries[batch.first + place - before.size].message,
        first_by: run,
      }
    }

    reads.push(Read { input, message: box.deliveries[at].message, first_by: run })
  }
}

// A run's end leaves no record, but shows that the trace went on until then.
pub fn History.advance(edit self, now: Time) {
  proved require now >= @now

  @now = now
}

// Records a handler's first event. If that's a publish or an end, nothing else here would show it.
pub fn History.add_active(edit self, handler: HandlerId) { @active.add(handler) }

// Returns the handlers that had no event, in the description's order.
pub fn History.idle(self, robot: Robot) -> List<HandlerId> {
  claim every handler: HandlerId {
    result.has(handler) == (Int(handler) < robot.handlers.size and not @active.has(handler))
  }

  var idle = List<HandlerId>()
  for handler: HandlerId, _ in robot.handlers {
    if not @active.has(handler) { idle.push(handler) }
  }

  idle
}

// Returns what was consumed by the run that published a message.
pub fn History.causes(self, message: MessageId) -> [Read] {
  require message < @messages.size
  claim every cause in result { cause.message < message }
  claim every got: Read {
    result.has(got) == (@messages[message].source is :run(run) and @runs[run].reads.has(got))
  }

  if @messages[message].source is :run(run) { @runs[run].reads } else { [] }
}

pub fn History.published_on(self, topic: TopicId) -> List<MessageId> {
  claim result.map(id => Int(id)) == ids_on(@messages, topic)
  claim result.is_sorted() and every id in result { id < @messages.size }

  var ids = List<MessageId>()
  for id, message in @messages {
    if message.topic == topic { ids.push(id) }
  }

  ids
}

pub fn History.tally(self, input: InputId) -> inbox.Tally {
  require Int(input) < @inputs.size

  // The four counts add up to the number of messages that were published on the input's topic.
  claim result.used + result.overwritten + result.dropped + result.waiting
    == @messages.count(message => message.topic == @inputs[Int(input)].topic)

  // Each count is of the messages that really had that fate.
  spec at = Int(input)
  spec policy = @inputs[at].policy
  spec ids = ids_on(@messages, @inputs[at].topic)
  spec lost = ids.count(id => rules.is_lost(@messages, @runs, at, policy, id))
  claim result.used == ids.count(id => was_read(@runs, at, id))
  claim result.waiting == ids.count(id => rules.is_waiting(@messages, @runs, at, policy, id))
  claim (result.overwritten, result.dropped)
    == if policy.kind is :newest { (lost, 0) } else { (0, lost) }

  proof lists_ids(@inboxes[at].deliveries, @inputs[at].topic, @messages)
  proof counts_fates(@messages, @runs, at, @inboxes[at], ids)
  @inboxes[Int(input)].tally()
}
