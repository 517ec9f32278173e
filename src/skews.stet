// Measures how far apart in time the readings were that a handler's runs combined.
part proofs/skews

import ./ages { taken_at, when_taken }
import ./history { History, Run }
import ./inbox { MessageId }
import ./lineage { Span }
import ./robot { HandlerId, Robot, TopicId }
import ./times { Nanos, Spread }

// Two readings from different sensors, or one twice. Unlike a Span's ends, these go by when they
// were taken, and not by when they were published.
pub data Extent { earliest: MessageId, latest: MessageId }

pub data Skew {
  handler: HandlerId,
  limit: Nanos,
  run_count: Int,  // The runs that had readings from two sensors or more.
  over_count: Int,
  lengths: Spread,
  worst: Extent,  // The two readings of the first run that has the greatest skew.
}

spec fn has_reached(history: History, sensor: TopicId, reading: MessageId, run: Run) -> Bool {
  any got in run.reads {
    lineage.is_behind(history, :sensor(sensor), reading, got.message)
  }
}

spec fn is_newest(history: History, sensor: TopicId, reading: MessageId, run: Run) -> Bool {
  opaque
  has_reached(history, sensor, reading, run) and every other: MessageId {
    if has_reached(history, sensor, other, run) { other <= reading }
  }
}

// Readings go by when they were taken, and then by the trace's order.
spec fn is_no_later(robot: Robot, history: History, reading: MessageId, other: MessageId) -> Bool {
  gap = taken_at(robot, history, other) - taken_at(robot, history, reading)
  gap > 0 or (gap == 0 and reading <= other)
}

// Both ends really reached the run, and each is the newest from its sensor that did. No sensor's
// newest is outside them.
spec fn is_extent(
  robot: Robot,
  history: History,
  sensors: [TopicId],
  run: Run,
  extent: Extent?,
) -> Bool {
  opaque
  (if extent is some(ends) {
    (any sensor in sensors { is_newest(history, sensor, ends.earliest, run) })
      and any sensor in sensors { is_newest(history, sensor, ends.latest, run) }
  })
    and every sensor in sensors {
      every reading: MessageId {
        if is_newest(history, sensor, reading, run) {
          extent is some(ends)
            and is_no_later(robot, history, ends.earliest, reading)
            and is_no_later(robot, history, reading, ends.latest)
        }
      }
    }
}

spec fn limit_of(robot: Robot, handler: HandlerId) -> Nanos? {
  (try robot.handlers.get(Int(handler))).skew_limit
}

spec fn are_extents(
  robot: Robot,
  history: History,
  sensors: [TopicId],
  extents: [Extent?],
) -> Bool {
  extents.size == history.runs.size and every id, run in history.runs {
    if limit_of(robot, run.handler) is not none {
      is_extent(robot, history, sensors, run, extents[id])
    }
  }
}

// The extents of a handler's runs before `end` that had two sensors or more.
spec fn measured_in(
  history: History,
  extents: [Extent?],
  handler: HandlerId,
  end: Int,
) -> [Extent] {
  if end <= 0 { return [] }
  before = measured_in(history, extents, handler, end - 1)
  if history.runs.get(end - 1)?.handler == handler
      and extents.get(end - 1) is some(some(ends))
      and ends.earliest != ends.latest {
    before + [ends]
  } else {
    before
  }
}

spec fn length_of(robot: Robot, history: History, ends: Extent) -> Int {
  taken_at(robot, history, ends.latest) - taken_at(robot, history, ends.earliest)
}

spec fn has_true_figures(robot: Robot, history: History, extents: [Extent?], skew: Skew) -> Bool {
  opaque
  measured = measured_in(history, extents, skew.handler, history.runs.size)
  lengths = measured.map(ends => length_of(robot, history, ends))
  skew.run_count == measured.size
    and skew.over_count == lengths.count(length => length > skew.limit)
    and times.is_spread_of(lengths, skew.lengths)
    and lengths.find(skew.lengths.max) is some(worst)
    and measured[worst] == skew.worst
}

// Each row is true, and no handler before `end` that should have one is left out.
spec fn are_rows(
  robot: Robot,
  history: History,
  extents: [Extent?],
  skews: [Skew],
  end: Int,
) -> Bool {
  (every skew in skews {
    limit_of(robot, skew.handler) == skew.limit and has_true_figures(robot, history, extents, skew)
  })
    and every handler: HandlerId {
      if Int(handler) < end
          and limit_of(robot, handler) is not none
          and not measured_in(history, extents, handler, history.runs.size).is_empty() {
        any skew in skews { skew.handler == handler }
      }
    }
}

// Returns the figures of each handler that has a limit and a measured run, in the description's
// order.
pub fn all(robot: Robot, history: History) -> List<Skew> {
  claim if robot.handlers.all(handler => handler.skew_limit is none) {
    result.is_empty()
  } else {
    any extents: List<Extent?> {
      are_extents(robot, history, robot.sensors, extents)
        and are_rows(robot, history, extents, result, robot.handlers.size)
    }
  }

  if robot.handlers.all(handler => handler.skew_limit is none) { return [] }
  extents = extents_of_runs(robot, history)
  var skews = List<Skew>()
  for handler: HandlerId, _ in robot.handlers {
    invariant are_rows(robot, history, extents, skews, Int(handler))

    limit = handler.skew_limit else continue
    if of_handler(robot, history, extents, handler, limit) is some(skew) { skews.push(skew) }
  }

  skews
}

// A run's extent has the first and the last taken of each sensor's newest reading behind it. It's
// none if the run has no reading, or its handler has no limit.
fn extents_of_runs(robot: Robot, history: History) -> List<Extent?> {
  claim are_extents(robot, history, robot.sensors, result)

  var extents: List<Extent?> = List.filled(history.runs.size, none)
  for at, sensor in robot.sensors {
    invariant are_extents(robot, history, robot.sensors[..at], extents)

    spans = lineage.spans_from(history, :sensor(sensor))
    for id, run in history.runs {
      invariant every other, each in history.runs {
        if limit_of(robot, each.handler) is not none {
          if other < id {
            is_extent(robot, history, robot.sensors[..at + 1], each, extents[other])
          } else {
            is_extent(robot, history, robot.sensors[..at], each, extents[other])
          }
        }
      }

      if run.handler.skew_limit is none { continue }
      span = lineage.combined(spans, run.reads)
      proof finds_newest(history, sensor, spans, run, span)
      extents[id] = widened(robot, history, extents[id], span?.newest)
    }
  }

  extents
}

fn widened(robot: Robot, history: History, extent: Extent?, reading: MessageId?) -> Extent? {
  id = reading else return extent
  ends = extent else return Extent { earliest: id, latest: id }

  // Readings that were taken at the same time go by the trace's order.
  place = (when_taken(robot, history, id), id)
  if place > (when_taken(robot, history, ends.latest), ends.latest) {
    return Extent { ..ends, latest: id }
  }

  if place < (when_taken(robot, history, ends.earliest), ends.earliest) {
    return Extent { ..ends, earliest: id }
  }

  ends
}

fn of_handler(
  robot: Robot,
  history: History,
  extents: [Extent?],
  handler: HandlerId,
  limit: Nanos,
) -> Skew? {
  claim (result is none) == measured_in(history, extents, handler, history.runs.size).is_empty()
  claim if result is some(skew) {
    skew.handler == handler
      and skew.limit == limit
      and has_true_figures(robot, history, extents, skew)
  }

  var measured = List<Extent>()
  for id, run in history.runs {
    invariant measured == measured_in(history, extents, handler, id)

    // With only one sensor, both ends are the same reading.
    if run.handler == handler and extents[id] is some(ends) and ends.earliest != ends.latest {
      measured.push(ends)
    }
  }

  lengths = measured.map(ends => {
    times.elapsed(
      when_taken(robot, history, ends.earliest),
      when_taken(robot, history, ends.latest),
    )
  })

  prove lengths == measured.map(ends => length_of(robot, history, ends))
  spread = try times.spread(lengths)
  Skew {
    handler,
    limit,
    run_count: measured.size,
    over_count: lengths.count(length => length > limit),
    lengths: spread,
    worst: measured[lengths.find(spread.max) else panic("some run has the greatest skew")],
  }
}
