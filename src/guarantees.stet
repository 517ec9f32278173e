// Theorems about what runs consume, which follow from History's claims. Nothing calls them. They're
// in a part of history.stet so that they're proved along with the program.
part of history

// No handler is credited with a message that it had no way to get.
pub proof fn reads_only_own_inputs(history: History, run: RunId, got: Read) {
  require run < history.runs.size, history.runs[run].reads.has(got)
  claim history.inputs.get(Int(got.input)) is some(input)
    and input.handler == history.runs[run].handler
    and input.topic == history.messages[got.message].topic
}

// An input never goes back to an older message, and a queue that holds nothing never gives the
// same one twice.
pub proof fn never_goes_back(
  history: History,
  earlier: RunId,
  later: RunId,
  first: Read,
  second: Read,
) {
  require earlier < later < history.runs.size, first.input == second.input
  require history.runs[earlier].reads.has(first), history.runs[later].reads.has(second)
  claim first.message <= second.message
  claim if history.inputs[Int(first.input)].policy.hold is :off { first.message < second.message }

  spec at = Int(first.input)
  spec input = history.inputs[at]
  spec then = history.messages[..history.runs[earlier].next_message]
  spec now = history.messages[..history.runs[later].next_message]

  // Each message was due when its run started.
  prove has_read(history.runs[later], at, second.message)
  prove rules.is_due(
    then,
    history.runs[..earlier],
    history.runs[earlier].started,
    at,
    input,
    first.message,
  )
  prove rules.is_due(
    now,
    history.runs[..later],
    history.runs[later].started,
    at,
    input,
    second.message,
  )
}

// An `all` input leaves nothing waiting when a run starts, and gives it nothing that arrived later.
pub proof fn all_is_drained(history: History, run: RunId, at: Size) {
  require run < history.runs.size, at < history.inputs.size
  require history.inputs[at].policy.kind is :all
  require history.inputs[at].handler == history.runs[run].handler

  spec arrived = history.messages[..history.runs[run].next_message]
  claim rules.none_waits(arrived, history.runs[..run + 1], at, history.inputs[at], arrived.size)
  claim every id: MessageId {
    if has_read(history.runs[run], at, id) { id < arrived.size }
  }
}

// However often a message is given again, it's only new to one run.
pub proof fn is_new_once(history: History, earlier: RunId, later: RunId, first: Read, again: Read) {
  require earlier < later < history.runs.size
  require history.runs[earlier].reads.has(first), history.runs[later].reads.has(again)
  require first.input == again.input, first.message == again.message
  claim again.first_by == first.first_by and again.first_by != later
}
