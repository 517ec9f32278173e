// The lines of a trace.
import ./lines { Mistake }
import ./robot { HandlerId, Robot, TopicId }
import ./times { Time }

pub type Action =
  | sample(sensor: TopicId)
  | publish(topic: TopicId, writer: HandlerId)
  | start(HandlerId)
  | end(HandlerId)

pub data Event { line: Int, at: Time, action: Action }

const usage = "TIME publish TOPIC [HANDLER], TIME start HANDLER or TIME end HANDLER"

// Returns none for a line that's blank or only a comment.
pub fn parse_line(robot: Robot, line: Int, bytes: [u8]) -> Event? {
  words = lines.words(line, bytes)
  stamp = try words.first()
  at = times.parse_time(stamp) else fail Mistake {
    line,
    message: "expected a time in seconds, from 0 up and to at most 9 places, but got {stamp}",
  }

  action: Action = match words[1..] {
    ["publish", topic] => publication(robot, line, topic, none)
    ["publish", topic, writer] =>
      publication(robot, line, topic, handler_named(robot, line, writer))
    ["start", handler] => :start(handler_named(robot, line, handler))
    ["end", handler] => :end(handler_named(robot, line, handler))
    else => fail Mistake { line, message: "expected {usage}" }
  }

  Event { line, at, action }
}

fn handler_named(robot: Robot, line: Int, name: Str) -> HandlerId {
  robot.find_handler(name)
    else fail Mistake { line, message: "the description has no handler {name}" }
}

fn publication(robot: Robot, line: Int, name: Str, named_writer: HandlerId?) -> Action {
  topic = robot.find_topic(name)
    else fail Mistake { line, message: "the description has no topic {name}" }
  if named_writer is some(writer) {
    if topic.writers.has(writer) { return :publish(topic, writer) }
    fail Mistake { line, message: "the description doesn't say that {writer.name} writes {name}" }
  }

  if topic.role is :sensor(_, _) { return :sample(topic) }
  [writer] = topic.writers
    else fail Mistake { line, message: "several handlers write {name}, so name one after it" }
  :publish(topic, writer)
}
