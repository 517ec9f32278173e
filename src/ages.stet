// When a sample was taken, and how old that makes it.
import ./history { History }
import ./inbox { MessageId }
import ./robot { Robot, lag_of }
import ./times { Elapsed }

pub spec fn taken_at(robot: Robot, history: History, sample: Int) -> Int {
  message = history.messages.get(sample) else return 0
  message.published - lag_of(robot, message.topic)
}

// Returns when a sample was taken, which may be before zero.
pub fn when_taken(robot: Robot, history: History, sample: MessageId) -> Int {
  claim result == taken_at(robot, history, sample)

  message = history.messages[sample]
  message.published - robot.topics[message.topic].lag()
}

// Returns how old a reading was when a later message was published.
pub fn age_of(robot: Robot, history: History, reading: MessageId, message: MessageId) -> Elapsed {
  times.elapsed(when_taken(robot, history, reading), history.messages[message].published)
}

// The time from one message's publishing to another's. For a reading, that's its age less its lag.
pub spec fn transit(history: History, first: Int, last: Int) -> Int {
  (history.messages.get(last)?.published else 0) - (history.messages.get(first)?.published else 0)
}
