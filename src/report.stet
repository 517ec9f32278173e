// The summary of a whole trace.
import ./history { History }
import ./layout
import ./robot { InputId, Robot }
import ./routes { Route }
import ./times { Spread }
import ./usage

pub fn summary(robot: Robot, history: History) -> Text {
  joined = routes.all(robot, history)
  var sections = List<Text>()
  if not joined.is_empty() {
    sections.push(reactions_section(robot, joined))
    sections.push(ages_section(robot, joined))
    for route in joined { sections.push(waits_section(robot, route)) }
  }

  sections.push(inputs_section(robot, history))
  sections.join("\n")
}

fn reactions_section(robot: Robot, joined: [Route]) -> Text {
  var rows: List<List<Text>> = [["route", "answered", "unanswered", "min", "median", "p95", "max"]]
  for route in joined {
    counts: List<Text> = [route.name(robot), "{route.answered_count}", "{route.unanswered_count}"]
    rows.push(counts + spread_cells(route.reactions))
  }

  layout.section("Reaction time, from a sample to the first command that reflects it (ms)", rows)
}

fn ages_section(robot: Robot, joined: [Route]) -> Text {
  var rows: List<List<Text>> = [["route", "commands", "stale", "min", "median", "p95", "max"]]
  for route in joined {
    stale = if route.sensor.role is :sensor(none) { "-" } else { "{route.stale_count}" }
    counts: List<Text> = [route.name(robot), "{route.command_count}", stale]
    rows.push(counts + spread_cells(route.ages))
  }

  layout.section("Age of the oldest reading behind each command (ms)", rows)
}

fn spread_cells(spread: Spread) -> List<Text> {
  [spread.min, spread.median, spread.p95, spread.max].map(times.millis)
}

fn waits_section(robot: Robot, route: Route) -> Text {
  layout.delays(
    "Where that age accumulated: {route.name(robot)} (mean ms)",
    route.stages.map(stage => (robot.input_name(stage.input), stage.mean)),
  )
}

fn inputs_section(robot: Robot, history: History) -> Text {
  var rows: List<List<Text>> = [
    ["input", "delivered", "used", "overwritten", "dropped", "waiting", "reused", "empty"],
  ]
  for input: InputId, _ in robot.inputs {
    tally = history.tally(input)
    runs = usage.of(history, input)
    rows.push([
      robot.input_name(input),
      "{history.inboxes[Int(input)].deliveries.size}",
      "{tally.used}",
      "{tally.overwritten}",
      "{tally.dropped}",
      "{tally.waiting}",
      "{runs.reused}",
      "{runs.empty}",
    ])
  }

  layout.section("What became of each message (reused and empty count runs)", rows)
}
