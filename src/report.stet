// The summary of a whole trace.
import ./history { History }
import ./layout
import ./robot { InputId, Robot }
import ./usage

pub fn summary(robot: Robot, history: History) -> Text { inputs_section(robot, history) }

fn inputs_section(robot: Robot, history: History) -> Text {
  var rows: List<List<Text>> = [
    ["input", "delivered", "used", "overwritten", "dropped", "waiting", "reused", "empty"],
  ]
  for input: InputId, _ in robot.inputs {
    tally = history.tally(input)
    runs = usage.of(history, input)
    rows.push([
      robot.input_name(input),
      "{history.inboxes[Int(input)].deliveries.size}",
      "{tally.used}",
      "{tally.overwritten}",
      "{tally.dropped}",
      "{tally.waiting}",
      "{runs.reused}",
      "{runs.empty}",
    ])
  }

  layout.section("What became of each message (reused and empty count runs)", rows)
}
