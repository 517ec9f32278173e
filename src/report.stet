// The summary of a whole trace.
import unicode/wrapping
import ./findings { Finding }
import ./history { History }
import ./layout
import ./robot { InputId, Robot }
import ./routes { Route }
import ./skews { Skew }
import ./times { Spread }
import ./usage
import ./wait_order

pub fn summary(robot: Robot, history: History) -> Text {
  joined = routes.all(robot, history)
  measured = skews.all(robot, history)
  var sections: List<Text> = [findings_section(findings.all(robot, history, joined, measured))]
  if not joined.is_empty() {
    sections.push(reactions_section(robot, joined))
    sections.push(ages_section(robot, history, joined))
    for route in joined { sections.push(waits_section(robot, route)) }
  }

  if not measured.is_empty() { sections.push(skews_section(robot, measured)) }
  sections.push(inputs_section(robot, history))
  sections.join("\n")
}

fn findings_section(found: [Finding]) -> Text {
  if found.is_empty() { return layout.indented("Findings", "none") }
  var body = ""
  for finding in found {
    for at, line in wrapping.at_spaces(finding.text, 66.0, word => F64(word.char_count())) {
      margin = if at == 0 { finding.kind.name } else { "" }
      body.add("{margin.pad_end(12)}{line}\n")
    }
  }

  layout.indented("Findings", body)
}

fn reactions_section(robot: Robot, joined: [Route]) -> Text {
  var rows: List<List<Text>> = [["route", "answered", "unanswered", "min", "median", "p95", "max"]]
  for route in joined {
    counts: List<Text> = [route.name(robot), "{route.answered_count}", "{route.unanswered_count}"]
    rows.push(counts + spread_cells(route.reactions))
  }

  layout.section("Reaction time, from a sample to the first command that reflects it (ms)", rows)
}

fn ages_section(robot: Robot, history: History, joined: [Route]) -> Text {
  var rows: List<List<Text>> = [
    ["route", "commands", "stale", "min", "median", "p95", "max", "worst"],
  ]
  for route in joined {
    stale = if route.sensor.role is :sensor(none, _) { "-" } else { "{route.stale_count}" }
    counts: List<Text> = [route.name(robot), "{route.command_count}", stale]
    rows.push(counts + spread_cells(route.ages) + ["#{history.messages[route.stalest].number}"])
  }

  layout.section("Age of the oldest reading behind each command (ms)", rows)
}

fn spread_cells(spread: Spread) -> List<Text> {
  [spread.min, spread.median, spread.p95, spread.max].map(times.millis)
}

fn waits_section(robot: Robot, route: Route) -> Text {
  layout.delays(
    "Where that age accumulated: {route.name(robot)} (mean ms)",
    robot.topics[route.sensor],
    wait_order.from_sensor(robot, route).map(stage => (robot.input_name(stage.input), stage.mean)),
  )
}

fn skews_section(robot: Robot, measured: [Skew]) -> Text {
  var rows: List<List<Text>> = [["handler", "runs", "over", "min", "median", "p95", "max"]]
  for skew in measured {
    counts: List<Text> = [skew.handler.name, "{skew.run_count}", "{skew.over_count}"]
    rows.push(counts + spread_cells(skew.lengths))
  }

  layout.section("Skew between the sensors that a run combined (ms)", rows)
}

fn inputs_section(robot: Robot, history: History) -> Text {
  var rows: List<List<Text>> = [
    ["input", "delivered", "used", "overwritten", "dropped", "waiting", "reused", "empty"],
  ]
  for input: InputId, _ in robot.inputs {
    tally = history.tally(input)
    runs = usage.of(history, input)
    rows.push([
      robot.input_name(input),
      "{tally.delivered()}",
      "{tally.used}",
      "{tally.overwritten}",
      "{tally.dropped}",
      "{tally.waiting}",
      "{runs.reused}",
      "{runs.empty}",
    ])
  }

  layout.section("What became of each message (reused and empty count runs)", rows)
}
