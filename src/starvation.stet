// Finds the inputs whose runs got nothing because a topic was silent, or a held message too old.
import ./history { History }
import ./robot { InputId }
import ./times { Nanos }

pub type Cause = no_messages | too_old(limit: Nanos)

// `run_count` is the handler's recorded starts, and `starved_count` of those got nothing.
pub data Starvation { cause: Cause, starved_count: Int, run_count: Int }

pub fn of(history: History, input: InputId) -> Starvation? {
  handler = history.inputs[Int(input)].handler
  first = history.inboxes[Int(input)].deliveries.first() else {
    run_count = history.runs.count(run => run.handler == handler)
    if run_count == 0 { return none }
    return Starvation { cause: :no_messages, starved_count: run_count, run_count }
  }

  :queue(_, :up_to(limit)) | :all(_, :up_to(limit)) =
    history.inputs[Int(input)].policy else return none

  // From its first message on, such an input only gives nothing if what it holds is too old.
  starved_count = history.runs.count(run => {
    run.handler == handler
      and first.message < run.next_message
      and run.reads.all(got => got.input != input)
  })

  if starved_count == 0 { return none }
  run_count = history.runs.count(run => run.handler == handler)
  Starvation { cause: :too_old(limit), starved_count, run_count }
}
