// What the inputs have to do, for claims. These rules are worded only in terms of what was
// published and what the runs read, so they don't depend on the records that an Inbox keeps.
import ./history { Message, Run }
import ./inbox { Fate, Hold, MessageId, Policy, RunId, is_crowded_out }
import ./robot { Input, TopicId }

// An input is named by its position in the description.
pub spec fn has_read(run: Run, input: Int, message: Int) -> Bool {
  any got in run.reads { Int(got.input) == input and got.message == message }
}

pub spec fn was_read(runs: [Run], input: Int, message: Int) -> Bool {
  any run in runs { has_read(run, input, message) }
}

pub spec fn is_first_reader(runs: [Run], input: Int, message: Int, run: Int) -> Bool {
  0 <= run < runs.size
    and has_read(runs[run], input, message)
    and every earlier in 0..run { not has_read(runs[earlier], input, message) }
}

pub spec fn ids_on(messages: [Message], topic: TopicId) -> [Int] {
  range_list(0, messages.size).filter(id => messages.get(id)?.topic == topic)
}

// How many messages came after this one on its topic.
pub spec fn followers(messages: [Message], id: Int) -> Int {
  if not 0 <= id < messages.size { return 0 }
  messages[id + 1..].count(later => later.topic == messages[id].topic)
}

pub spec fn is_lost(
  messages: [Message],
  runs: [Run],
  input: Int,
  policy: Policy,
  message: Int,
) -> Bool {
  not was_read(runs, input, message) and is_crowded_out(policy, followers(messages, message))
}

pub spec fn is_waiting(
  messages: [Message],
  runs: [Run],
  input: Int,
  policy: Policy,
  message: Int,
) -> Bool {
  not was_read(runs, input, message) and not is_crowded_out(policy, followers(messages, message))
}

// A message is used if a run read it. If none did, it's waiting until later ones crowd it out.
pub spec fn is_true_fate(
  messages: [Message],
  runs: [Run],
  input: Int,
  policy: Policy,
  message: MessageId,
  fate: Fate,
) -> Bool {
  match fate {
    :used(run) => is_first_reader(runs, input, message, run)
    :overwritten => policy.kind is :newest and is_lost(messages, runs, input, policy, message)
    :dropped => policy.kind is not :newest and is_lost(messages, runs, input, policy, message)
    :waiting => is_waiting(messages, runs, input, policy, message)
  }
}

// Whether none of the messages before `end` is waiting at an input.
pub spec fn none_waits(messages: [Message], runs: [Run], at: Int, input: Input, end: Int) -> Bool {
  every id, message in messages {
    if id < end and message.topic == input.topic {
      not is_waiting(messages, runs, at, input.policy, id)
    }
  }
}

spec fn is_within(hold: Hold, age: Int) -> Bool {
  hold is :forever or (hold is :up_to(limit) and age <= limit)
}

// Whether this is a message that an input has to give to a run that starts now.
pub spec fn is_due(
  messages: [Message],
  runs: [Run],
  now: Int,
  at: Int,
  input: Input,
  id: Int,
) -> Bool {
  if not 0 <= id < messages.size or messages[id].topic != input.topic { return false }
  is_latest = every later in id + 1..messages.size { messages[later].topic != input.topic }
  waits = is_waiting(messages, runs, at, input.policy, id)
  is_held = is_latest and none_waits(messages, runs, at, input, messages.size)
  is_given_again = is_held and is_within(input.policy.hold, now - messages[id].published)
  match input.policy.kind {
    :newest => is_latest
    :queue => (waits and none_waits(messages, runs, at, input, id)) or is_given_again
    :all => waits or is_given_again
  }
}

// A run reads what's due at each of its handler's inputs, and nothing else. `messages` and `runs`
// are those that came before it.
pub spec fn reads_what_is_due(inputs: [Input], messages: [Message], runs: [Run], run: Run) -> Bool {
  opaque
  (every got in run.reads { Int(got.input) < inputs.size and got.message < messages.size })
    and every at, input in inputs {
      every id in 0..messages.size {
        has_read(run, at, id)
          == (input.handler == run.handler and is_due(messages, runs, run.started, at, input, id))
      }
    }
}
