// Finds timers that tend to fire just before their input arrives.
import ./history { History }
import ./robot { HandlerId }
import ./times { Nanos, Time }

// With fewer messages than this, a pattern in their waits is likely to be chance.
const min_messages = 8

// Starting the timer this much earlier would cut the mean wait by `saving`.
pub data Shift { earlier_by: Nanos, saving: Nanos }

// The median time between starts, so that a few late or skipped ticks don't change it.
pub fn period(history: History, handler: HandlerId) -> Nanos? {
  var gaps = List<Nanos>(), previous: Time? = none
  for run in history.runs {
    if run.handler != handler { continue }
    if previous is some(started) { gaps.push(run.started - started) }
    previous = run.started
  }

  times.spread(gaps)?.median
}

// A phase is unlucky if another would save at least a quarter of the period. Returns the best one.
pub fn better_phase(period: Nanos, waits: [Nanos]) -> Shift? {
  if waits.size < min_messages or period == 0 { return none }

  // Any wait beyond a period comes from a late tick, which no phase would mend.
  sorted = waits.map(wait => min(wait, period)).sorted()

  // Starting earlier takes the same off every wait, but the messages that waited less than that now
  // miss their tick, and wait a period more. So the best shift is equal to one of the waits.
  shifts = List.filled_by(sorted.size, missed => {
    cost = Int(i128(period) * missed / sorted.size)
    Shift { earlier_by: sorted[missed], saving: sorted[missed] - cost }
  })

  best = try shifts.max_by(shift => shift.saving)
  if best.saving >= period.ceil_div(4) { best } else { none }
}
