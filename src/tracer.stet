// Lists the readings behind a command, by searching back from it.
part proofs/tracer

import ./history { History }
import ./inbox { MessageId, RunId }
import ./lineage { descendants, is_behind, leads_to }
import ./run_memo { RunMemo }
import ./shortcuts { Chooser }

pub data Behind {
  readings: List<MessageId>,  // The first to be published is first.
  is_complete: Bool,          // False if a run from before the trace may have added others.
}

spec fn is_reading_of(history: History, reading: MessageId, message: MessageId) -> Bool {
  reading < history.messages.size
    and history.messages[reading].source is :sensor(_)
    and leads_to(history, reading, message)
}

// All the readings behind some runs, so that a search needn't go back any further than those.
type Shortcuts = Map<RunId, List<MessageId>>

spec fn are_true(history: History, shortcuts: Shortcuts) -> Bool {
  every run, readings in shortcuts {
    run < history.runs.size and every id: MessageId {
      readings.has(id)
        == any got in history.runs[run].reads { is_reading_of(history, id, got.message) }
    }
  }
}

// Finds the readings behind one command after another. In a feedback loop each descends from the
// whole trace so far, however few readings that holds, so long searches leave shortcuts.
pub type Tracer {
  pub readonly history: read History,
  has_unknown: List<Bool>,  // For each message, whether a run from before the trace led to it.
  seen: List<Bool>,         // A search marks messages here, and clears its marks when it ends.
  shortcuts: Shortcuts = Map(),
  chooser: Chooser = Chooser.new(),
}
  claim are_true(@history, @shortcuts)
  claim is_clear(@history, @seen)
  claim @has_unknown.size == @history.messages.size
  claim every message, is_marked in @has_unknown {
    is_marked == any id: MessageId { is_behind(@history, :before_trace, id, message) }
  }

spec fn is_clear(history: History, seen: [Bool]) -> Bool {
  seen.size == history.messages.size and every is_seen in seen { not is_seen }
}

pub fn Tracer.new(history: History) -> Tracer {
  Tracer {
    history,
    has_unknown: descendants(history, source => source is :before_trace),
    seen: List.filled(history.messages.size, false),
  }
}

pub fn Tracer.readings_behind(edit self, command: MessageId) -> Behind {
  require command < @history.messages.size

  // These are all the samples that led to the command, and no others.
  claim every id: MessageId {
    result.readings.has(id)
      == (id < @history.messages.size
        and @history.messages[id].source is :sensor(_)
        and leads_to(@history, id, command))
  }

  // It's incomplete just if a run with no recorded start led to it.
  claim result.is_complete
    == every id: MessageId { not is_behind(@history, :before_trace, id, command) }

  // The oldest is first, and none is listed twice.
  claim result.readings.is_sorted()
    and every id in result.readings { result.readings.count_of(id) == 1 }

  Search { readings, visited, steps } = find_readings(@history, @shortcuts, edit @seen, command)
  @chooser.record(visited, steps, readings.size)

  // The oldest go first, so each of these searches stops at the shortcuts before it.
  wanted = @chooser.take_wanted(@history, run => @shortcuts.has(run))
  for message in wanted { @add_shortcut(message) }

  Behind { readings: readings.sorted(), is_complete: not @has_unknown[command] }
}

fn Tracer.add_shortcut(edit self, message: MessageId) {
  require message < @history.messages.size

  :run(run) = @history.messages[message].source else return
  search = find_readings(@history, @shortcuts, edit @seen, message)
  @shortcuts[run] = search.readings
}

// The last two fields say what the search cost, and are only for the Chooser.
type Search {
  readings: List<MessageId>,
  visited: List<MessageId>,  // The messages that it went through, including the readings.
  steps: Int,                // Each time that it reached a message counts, even if that was known.
}

// Searches back from a message for all the readings behind it, and takes any shortcuts on the way.
fn find_readings(
  history: History,
  shortcuts: Shortcuts,
  edit seen: List<Bool>,
  message: MessageId,
) -> Search {
  require message < history.messages.size
  proved require are_true(history, shortcuts)
  proved require is_clear(history, seen)
  claim is_clear(history, seen)
  claim every id: MessageId {
    result.readings.has(id) == is_reading_of(history, id, message)
  }

  claim every id in result.readings { result.readings.count_of(id) == 1 }
  claim every id in result.visited {
    leads_to(history, id, message) and result.visited.count_of(id) == 1
  }

  var found: List<MessageId> = [message], done = 0, steps = 0, followed = RunMemo<()>.new()
  seen[message] = true
  while done < found.size {
    // The marks are just what's been found, which is why nothing is found twice.
    invariant every other, is_seen in seen { is_seen == found.has(other) }
    invariant every other in found { found.count_of(other) == 1 }
    invariant every other in found { leads_to(history, other, message) }
    invariant every other in found[..done] { is_followed_up(history, found, other) }
    invariant every run, _ in followed.answers { is_run_followed_up(history, found, run) }

    effect = found[done]
    if history.messages[effect].source is :run(run) {
      // What a run consumed only has to be added once, however many of its messages are found.
      followed.once(history, effect, _ => {
        causes = step_back(history, shortcuts, run)
        steps += causes.size
        for earlier in causes {
          proof leads_on(history, earlier, effect, message)
          if not seen[earlier] {
            seen[earlier] = true
            found.push(earlier)
          }
        }

        prove every earlier in causes { found.has(earlier) }
        prove is_run_followed_up(history, found, run)
      })
    }

    prove is_followed_up(history, found, effect)
    done += 1
  }

  prove every other: MessageId {
    if is_reading_of(history, other, message) { found.has(other) }
  } by {
    nothing_is_missed(history, found, other, message)
  }

  for at, cleared in found {
    invariant every other, is_seen in seen {
      if is_seen { found[at..].has(other) }
    }

    seen[cleared] = false
  }

  readings = found.filter(id => history.messages[id].source is :sensor(_))
  Search { readings, visited: found, steps }
}

// Returns a run's readings if it has a shortcut, and otherwise what it consumed.
fn step_back(history: History, shortcuts: Shortcuts, run: RunId) -> List<MessageId> {
  require run < history.runs.size
  proved require are_true(history, shortcuts)
  claim every id, message in history.messages {
    if message.source == :run(run) {
      every earlier in result { leads_to(history, earlier, id) }
    }
  }

  claim is_run_followed_up(history, result, run)

  shortcuts.get(run) else history.runs[run].reads.map(cause => cause.message)
}
