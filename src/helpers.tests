import ./events { Event }
import ./history { History }
import ./lines { Mistake }
import ./replay
import ./robot { Robot }

pub const ms = 1_000_000

// Semicolons stand for line breaks, and the trace's times are in milliseconds.
pub fn played(description: Str, lines: Str) -> (Robot, History) {
  described = robot.parse(description.replace(";", "\n"))
  var parsed = List<Event>()
  for line in lines.replace("\n", ";").split(';') {
    (millis, some(rest)) = line.trim().cut(' ') else continue
    event = events.parse_line(described, parsed.size + 1, "{millis}e-3 {rest}")
    parsed.push(event else panic("the line isn't blank"))
  }

  (described, replay.replay(described, parsed))
}

// Returns the line and the message of the mistake that a call fails with, or "none".
pub fn mistake_in<T>(attempt: fn() -> T fails Mistake) -> Text {
  _ = attempt() catch e { return "{e.line else 0}: {e.message}" }
  "none"
}

// A sensor, one handler with this policy, and a motor.
pub fn reflex(policy: Str) -> Text {
  "sensor eye; motor leg; handler walk; reads eye {policy}; writes leg"
}

// The same robot, with its handler on a timer.
pub fn timed(policy: Str) -> Text { reflex(policy).replace("handler walk", "handler walk timer") }

// The lines of a run that takes a millisecond.
pub fn run(at: Int, handler: Str, topic: Str) -> Text {
  "{at} start {handler}; {at + 1} publish {topic}; {at + 1} end {handler};"
}
