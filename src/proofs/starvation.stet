// Why a run that got nothing from an input with a `hold`, after its first message, was refused.
part of starvation

proof fn first_delivery_is_earliest(history: History, at: Size) {
  require at < history.inputs.size

  spec first = history.inboxes[at].deliveries.first()
  claim if first is some(earliest) {
    history.messages.get(earliest.message)?.topic == history.inputs[at].topic
  }

  claim every id, message in history.messages {
    if message.topic == history.inputs[at].topic {
      first is some(earliest) and earliest.message <= id
    }
  }
}

proof fn empty_is_refused(history: History, at: Size, id: Size) {
  require at < history.inputs.size, id < history.runs.size

  spec input = history.inputs[at]
  spec run = history.runs[id]
  spec arrived = history.messages[..run.next_message]
  claim was_refused(history, at, id)
    == (run.handler == input.handler
      and input.policy.hold is :up_to(_)
      and (any message in arrived { message.topic == input.topic })
      and every got in run.reads { Int(got.input) != at })

  spec before = history.runs[..id]
  if run.handler == input.handler and input.policy.hold is :up_to(_) {
    prove every message in 0..arrived.size {
      rules.has_read(run, at, message)
        == rules.is_due(arrived, before, run.started, at, input, message)
    }

    // If a message was waiting, the run got the oldest. If not, only its age could keep back the
    // latest.
    if range_list(0, arrived.size).find_where(
      message => arrived[message].topic == input.topic
        and rules.is_waiting(arrived, before, at, input.policy, message)
    ) is some(oldest) {
      prove rules.is_due(arrived, before, run.started, at, input, oldest)
    } else if arrived.find_last_where(message => message.topic == input.topic) is some(latest) {
      prove rules.none_waits(arrived, before, at, input, arrived.size)
      prove was_refused(history, at, id)
        == not rules.is_due(arrived, before, run.started, at, input, latest)
    }
  }
}
