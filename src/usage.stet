// How a handler's runs used one of its inputs.
import ./history { History }
import ./inbox { MessageId }
import ./robot { InputId }
import ./times { Nanos }

pub data Usage {
  reused: Int = 0,      // The runs that got a message which an earlier run had had.
  empty: Int = 0,       // The runs that got nothing.
  backlogged: Int = 0,  // The runs that got a message which an earlier run had left in the queue.
  // For each message that came between two starts and was read at the second, how long it waited.
  phase_waits: List<Nanos> = [],
}

pub fn of(history: History, input: InputId) -> Usage {
  handler = history.inputs[Int(input)].handler
  var usage = Usage {}, first_new: MessageId? = none
  for id, run in history.runs {
    if run.handler != handler { continue }
    reads = run.reads_from(input)
    if reads.is_empty() { usage.empty += 1 }
    for got in reads {
      match first_new {
        _ if got.first_by != id => usage.reused += 1
        none => {}  // The wait for a first run is only the time that it took to start up.
        some(first) if got.message < first => usage.backlogged += 1
        some(_) => usage.phase_waits.push(run.started - history.messages[got.message].published)
      }
    }

    first_new = run.next_message
  }

  usage
}
