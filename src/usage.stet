// How a handler's runs used one of its inputs.
import ./history { History }
import ./robot { InputId }

pub data Usage {
  reused: Int = 0,  // The runs that got a message which an earlier run had had.
  empty: Int = 0,   // The runs that got nothing.
}

pub fn of(history: History, input: InputId) -> Usage {
  handler = history.inputs[Int(input)].handler
  var usage = Usage {}
  for id, run in history.runs {
    if run.handler != handler { continue }
    match run.reads.first_where(got => got.input == input) {
      none => usage.empty += 1
      some(got) => if got.first_by != id { usage.reused += 1 }
    }
  }

  usage
}
