// Counts each motor's commands, and those that can't be traced to all their readings.
import ./history { History }
import ./lineage
import ./robot { Robot, TopicId }

pub data Commands {
  motor: TopicId,
  count: Int,
  incomplete: Int,  // Those that a run from before the trace led to.
  blind: Int,       // Those of the rest that have no reading behind them.
}

// Returns the counts in the description's order.
pub fn all(robot: Robot, history: History) -> List<Commands> {
  has_reading = lineage.descendants(history, source => source is :sensor(_))
  has_unknown = lineage.descendants(history, source => source is :before_trace)
  robot.motors.map(motor => {
    sent = history.published_on(motor)
    Commands {
      motor,
      count: sent.size,
      incomplete: sent.count(id => has_unknown[id]),
      blind: sent.count(id => not has_reading[id] and not has_unknown[id]),
    }
  })
}
