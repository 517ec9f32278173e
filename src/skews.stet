// Measures how far apart in time the readings were that a handler's runs combined.
import ./history { History, Run }
import ./lineage { Span }
import ./robot { HandlerId, Robot, TopicId }
import ./times { Nanos, Spread }

pub data Skew {
  handler: HandlerId,
  limit: Nanos,
  run_count: Int,  // The runs that had readings from two sensors or more.
  over_count: Int,
  lengths: Spread,
  worst: Span,  // The two readings of the first run that has the greatest skew.
}

// Returns the figures of each handler that has a limit and a measured run, in the description's
// order.
pub fn all(robot: Robot, history: History) -> List<Skew> {
  if robot.handlers.all(handler => handler.skew_limit is none) { return [] }
  extents = extents_of_runs(robot, history)
  var skews = List<Skew>()
  for handler: HandlerId, _ in robot.handlers {
    limit = handler.skew_limit else continue
    if of_handler(history, extents, handler, limit) is some(skew) { skews.push(skew) }
  }

  skews
}

// A run's extent has the earliest and the latest of each sensor's newest reading behind it. It's
// none if the run has no reading, or its handler has no limit.
fn extents_of_runs(robot: Robot, history: History) -> List<Span?> {
  var extents: List<Span?> = List.filled(history.runs.size, none)
  for sensor in robot.sensors {
    spans = lineage.spans_from(history, :sensor(sensor))
    for id, run in history.runs {
      if run.handler.skew_limit is none { continue }
      reading = lineage.combined(spans, run.reads)?.newest else continue
      so_far = extents[id] else Span { oldest: reading, newest: reading }
      extents[id] = Span {
        oldest: min(so_far.oldest, reading),
        newest: max(so_far.newest, reading),
      }
    }
  }

  extents
}

fn of_handler(history: History, extents: [Span?], handler: HandlerId, limit: Nanos) -> Skew? {
  var measured = List<Span>()
  for id, run in history.runs {
    // With only one sensor, both ends are the same reading.
    if run.handler == handler and extents[id] is some(ends) and ends.oldest != ends.newest {
      measured.push(ends)
    }
  }

  lengths = measured.map(ends => history.age(ends.oldest, ends.newest))
  spread = try times.spread(lengths)
  Skew {
    handler,
    limit,
    run_count: measured.size,
    over_count: lengths.count(length => length > limit),
    lengths: spread,
    worst: measured[lengths.find(spread.max) else panic("some run has the greatest skew")],
  }
}
