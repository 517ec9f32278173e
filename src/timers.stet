// Finds timers that tend to fire just before their input arrives.
import ./history { History }
import ./inbox { Inbox }
import ./robot { HandlerId, InputId, Robot }
import ./times { Elapsed, Nanos, Time }
import ./usage { Usage }

// With fewer messages than this, a pattern in their waits is likely to be chance.
const min_messages = 8

// Starting the timer this much earlier would cut the mean wait by `saving`.
pub data Shift { earlier_by: Nanos, saving: Nanos }

// A shift that's advised for one input would raise the mean wait at this one by `added`.
pub data Cost { input: InputId, added: Nanos }

pub data Advice { period: Nanos, shift: Shift, costs: List<Cost> }

// Returns none unless the input is a timer's, and its phase is unlucky.
pub fn advise(robot: Robot, history: History, input: InputId, runs: Usage) -> Advice? {
  if not input.handler.is_timer { return none }

  // If most messages wait behind others, the few that don't are no guide to the phase.
  if runs.backlogged > runs.phase_waits.size { return none }
  length = try period(history, input.handler)
  shift = try better_phase(robot, history, input, length, runs.phase_waits)
  Advice { period: length, shift, costs: costs(robot, history, input, length, shift) }
}

// The median time between starts, so that a few late or skipped ticks don't change it.
fn period(history: History, handler: HandlerId) -> Nanos? {
  var gaps = List<Elapsed>(), previous: Time? = none
  for run in history.runs {
    if run.handler != handler { continue }
    if previous is some(started) { gaps.push(times.elapsed(started, run.started)) }
    previous = run.started
  }

  Nanos((try times.spread(gaps)).median)
}

// A phase is unlucky if another would save at least a quarter of the period.
fn is_worthwhile(shift: Shift, period: Nanos) -> Bool { shift.saving >= period.ceil_div(4) }

// Returns a shift that's worthwhile when the input's traffic is played again with it. The estimate
// may make a few messages miss their tick, which a queue may never make up for, so this also tries
// the most that makes none miss.
fn better_phase(
  robot: Robot,
  history: History,
  input: InputId,
  period: Nanos,
  waits: [Nanos],
) -> Shift? {
  // It's another phase, it's printed with no rounding, and it saves a quarter of the period.
  claim if result is some(shift) {
    0 < shift.earlier_by < period and shift.earlier_by % 1000 == 0 and shift.saving * 4 >= period
  }

  bold = (try estimate(period, waits)).earlier_by
  cautious = try waits.min()
  moving = moving_runs(robot, history, input.handler)
  (policy, steps) = (input.policy, steps_at(robot, history, input, moving))
  before = try mean_wait(policy, steps)
  shifts = [cautious, bold].filter_map(length => {
    earlier_by = try printable_shift(length, period)
    Shift { earlier_by, saving: before - (try mean_wait(policy, moved(steps, earlier_by))) }
  })

  best = try shifts.max_by(shift => shift.saving)
  if is_worthwhile(best, period) { best } else { none }
}

// Returns the timer's other inputs whose mean wait would rise by a tenth of the period or more, in
// the description's order. One that has no mean wait, before or after the shift, is left out.
fn costs(
  robot: Robot,
  history: History,
  advised: InputId,
  period: Nanos,
  shift: Shift,
) -> List<Cost> {
  moving = moving_runs(robot, history, advised.handler)
  advised.handler.inputs.filter_map(input => {
    if input == advised { return none }
    steps = steps_at(robot, history, input, moving)
    before = try mean_wait(input.policy, steps)
    added = (try mean_wait(input.policy, moved(steps, shift.earlier_by))) - before
    if added >= period.ceil_div(10) { Cost { input, added } } else { none }
  })
}

// Rounds down to the microsecond that's printed, since any more would fire the timer ahead of its
// input. A whole period, or none, would leave the phase as it is.
fn printable_shift(length: Nanos, period: Nanos) -> Nanos? {
  micros = min(length / 1000, period / 1000 - 1)
  if micros > 0 { micros * 1000 } else { none }
}

// Returns the best shift, supposing that a message's wait doesn't depend on any other's.
fn estimate(period: Nanos, waits: [Nanos]) -> Shift? {
  if waits.size < min_messages or period == 0 { return none }

  // Any wait beyond a period comes from a late tick, which no phase would mend.
  sorted = waits.map(wait => min(wait, period)).sorted()

  // Starting earlier takes the same off every wait, but the messages that waited less than that now
  // miss their tick, and wait a period more. So the best shift is equal to one of the waits.
  shifts = List.filled_by(sorted.size, missed => {
    cost = Int(i128(period) * missed / sorted.size)
    Shift { earlier_by: sorted[missed], saving: sorted[missed] - cost }
  })

  best = try shifts.max_by(shift => shift.saving)
  if is_worthwhile(best, period) { best } else { none }
}

// A message's arrival at a timer's input, or a start of the timer. `moves` says whether a shift
// takes it along.
data Step { at: Int, is_start: Bool, moves: Bool }

// The steps are in the order that they happened.
fn steps_at(robot: Robot, history: History, input: InputId, moving: [Bool]) -> List<Step> {
  deliveries = history.inboxes[Int(input)].deliveries
  var steps = List<Step>(), arrived = 0
  for id, run in history.runs {
    if run.handler != input.handler { continue }
    while deliveries.get(arrived) is some(next) and next.message < run.next_message {
      message = history.messages[next.message]
      moves = message.source is :run(writer) and moving[writer]
      steps.push(Step { at: message.published, is_start: false, moves })
      arrived += 1
    }

    steps.push(Step { at: run.started, is_start: true, moves: moving[id] })
  }

  steps
}

// Says, for each run, whether it would move with a timer. The run that started the timer up stays
// put. A handler that's no timer is taken to be started by the latest new message that it got.
fn moving_runs(robot: Robot, history: History, timer: HandlerId) -> List<Bool> {
  first = history.runs.find_where(run => run.handler == timer)
  var moving = List<Bool>()
  for id, run in history.runs {
    moves = if run.handler.is_timer {
      run.handler == timer and id != first
    } else {
      run.reads.filter(got => got.first_by == id).max_by(got => got.message) is some(trigger)
        and history.messages[trigger.message].source is :run(writer)
        and moving[writer]
    }

    moving.push(moves)
  }

  moving
}

// A step that's moved to the time of one that stays put comes after it.
fn moved(steps: [Step], earlier_by: Nanos) -> List<Step> {
  steps
    .map(step => if step.moves { Step { ..step, at: step.at - earlier_by } } else { step })
    .sorted_by(step => (step.at, step.moves))
}

// How long the used messages went unread, leaving out any that waited for the timer to start up.
fn mean_wait(policy: inbox.Policy, steps: [Step]) -> Nanos? {
  var input = Inbox.new(policy), total: i128 = 0, count = 0, runs = 0
  for position, step in steps {
    if not step.is_start {
      input.deliver(position)
      continue
    }

    batch = input.consume(runs)
    runs += 1
    if runs == 1 { continue }
    for taken in batch.first..batch.end {
      total += step.at - steps[input.deliveries[taken].message].at
      count += 1
    }
  }

  if count == 0 { none } else { Int(total / count) }
}
