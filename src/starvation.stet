// Finds the inputs that left their handler's runs with nothing, for a reason that's worth
// reporting.
import ./history { History }
import ./robot { InputId }
import ./times { Nanos }

pub type Cause = too_old(limit: Nanos)

// `run_count` is the handler's recorded starts, and `starved_count` of those got nothing.
pub data Starvation { cause: Cause, starved_count: Int, run_count: Int }

pub fn of(history: History, input: InputId) -> Starvation? {
  (:queue(_, :up_to(limit)) | :all(_, :up_to(limit))) =
    history.inputs[Int(input)].policy else return none
  handler = history.inputs[Int(input)].handler
  first = try history.inboxes[Int(input)].deliveries.first()

  // Once a message has come, the input always has one waiting or held, so only its age can refuse
  // it.
  starved_count = history.runs.count(run => {
    run.handler == handler
      and first.message < run.next_message
      and run.reads.all(got => got.input != input)
  })

  if starved_count == 0 { return none }
  run_count = history.runs.count(run => run.handler == handler)
  Starvation { cause: :too_old(limit), starved_count, run_count }
}
