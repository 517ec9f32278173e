// Finds the inputs whose runs got nothing because a topic was silent, or a held message too old.
part proofs/starvation

import ./history { History }
import ./robot { Input, InputId }
import ./rules
import ./times { Nanos }

pub type Cause = no_messages | too_old(limit: Nanos)

// `run_count` is the handler's recorded starts, and `starved_count` of those got nothing.
pub data Starvation { cause: Cause, starved_count: Int, run_count: Int }

// Whether a run of an input's handler found nothing waiting there, and was refused the held message
// for its age: there had been messages, and even the latest was older than the `hold` allows.
spec fn was_refused(history: History, at: Int, id: Int) -> Bool {
  opaque
  input = history.inputs.get(at) else return false
  run = history.runs.get(id) else return false
  :up_to(limit) = input.policy.hold else return false
  arrived = history.messages[..run.next_message]
  run.handler == input.handler
    and rules.none_waits(arrived, history.runs[..id], at, input, arrived.size)
    and (any message in arrived { message.topic == input.topic })
    and every message in arrived {
      if message.topic == input.topic { run.started - message.published > limit }
    }
}

pub fn of(history: History, input: InputId) -> Starvation? {
  require Int(input) < history.inputs.size

  spec described = history.inputs[Int(input)]
  spec starts = history.runs.count(run => run.handler == described.handler)
  spec is_silent = every message in history.messages { message.topic != described.topic }
  spec refusals = range_list(0, history.runs.size).count(id => was_refused(history, Int(input), id))

  // It's starved just if its handler started and its topic had no messages, or a run was refused.
  claim (result is not none) == ((starts > 0 and is_silent) or refusals > 0)

  // The cause and both counts are right, and the age is the `hold`'s own.
  claim if result is some(lack) {
    lack.run_count == starts and match lack.cause {
      :no_messages => is_silent and lack.starved_count == starts
      :too_old(limit) => lack.starved_count == refusals and described.policy.hold == :up_to(limit)
    }
  }

  Input { handler, policy, .. } = history.inputs[Int(input)]
  first = history.inboxes[Int(input)].deliveries.first()
  proof first_delivery_is_earliest(history, Int(input))
  cause: Cause = match policy.hold {
    _ if first is none => :no_messages
    :up_to(limit) => :too_old(limit)
    :off | :forever => return none
  }

  var run_count = 0, starved_count = 0
  for id, run in history.runs {
    invariant run_count == history.runs[..id].count(done => done.handler == handler)
    invariant starved_count == match cause {
      :no_messages => run_count
      :too_old(_) => range_list(0, id).count(done => was_refused(history, Int(input), done))
    }

    proof empty_is_refused(history, Int(input), id)
    if run.handler != handler { continue }
    run_count += 1

    // From its first message on, an input with a `hold` only gives nothing if that's too old.
    is_starved = match first {
      none => true
      some(delivery) =>
        delivery.message < run.next_message and run.reads.all(got => got.input != input)
    }

    if is_starved { starved_count += 1 }
  }

  if starved_count == 0 { none } else { Starvation { cause, starved_count, run_count } }
}
