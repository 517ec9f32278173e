// What the inputs have to do, for claims. These rules are worded only in terms of what was
// published and what the runs read, so they don't depend on the records that an Inbox keeps.
import ./history { Message, Run }
import ./inbox { Fate, MessageId, Policy, RunId, is_crowded_out }
import ./robot { TopicId }

// An input is named by its position in the description.
pub spec fn has_read(run: Run, input: Int, message: Int) -> Bool {
  any got in run.reads { Int(got.input) == input and got.message == message }
}

pub spec fn was_read(runs: [Run], input: Int, message: Int) -> Bool {
  any run in runs { has_read(run, input, message) }
}

pub spec fn is_first_reader(runs: [Run], input: Int, message: Int, run: Int) -> Bool {
  0 <= run < runs.size
    and has_read(runs[run], input, message)
    and every earlier in 0..run { not has_read(runs[earlier], input, message) }
}

pub spec fn ids_on(messages: [Message], topic: TopicId) -> [Int] {
  range_list(0, messages.size).filter(id => messages.get(id)?.topic == topic)
}

// How many messages came after this one on its topic.
pub spec fn followers(messages: [Message], id: Int) -> Int {
  if not 0 <= id < messages.size { return 0 }
  messages[id + 1..].count(later => later.topic == messages[id].topic)
}

pub spec fn is_lost(
  messages: [Message],
  runs: [Run],
  input: Int,
  policy: Policy,
  message: Int,
) -> Bool {
  not was_read(runs, input, message) and is_crowded_out(policy, followers(messages, message))
}

pub spec fn is_waiting(
  messages: [Message],
  runs: [Run],
  input: Int,
  policy: Policy,
  message: Int,
) -> Bool {
  not was_read(runs, input, message) and not is_crowded_out(policy, followers(messages, message))
}

// A message is used if a run read it. If none did, it's waiting until later ones crowd it out.
pub spec fn is_true_fate(
  messages: [Message],
  runs: [Run],
  input: Int,
  policy: Policy,
  message: MessageId,
  fate: Fate,
) -> Bool {
  match fate {
    :used(run) => is_first_reader(runs, input, message, run)
    :overwritten => policy is :newest and is_lost(messages, runs, input, policy, message)
    :dropped => policy is :queue(_) and is_lost(messages, runs, input, policy, message)
    :waiting => is_waiting(messages, runs, input, policy, message)
  }
}
