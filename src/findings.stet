// Picks out what a person should look at first, and says it in words.
import ./history { History }
import ./lineage
import ./robot { InputId, Robot }
import ./routes { Route }
import ./skews { Skew }
import ./starvation
import ./timers
import ./times { millis }
import ./usage { Usage }

pub type Kind =
  | stalled
  | stale
  | skew
  | starved
  | dropped
  | backlog
  | phase
  | idle
  | unused
  | silent
  | blind
  | incomplete

pub data Finding { kind: Kind, text: Text }

pub fn all(robot: Robot, history: History, joined: [Route], measured: [Skew]) -> List<Finding> {
  var found = joined.filter_map(route => stalled(robot, history, route))
  found.append(joined.filter_map(route => stale(robot, history, route)))
  found.append(measured.filter_map(skew => skewed(robot, history, skew)))
  for input: InputId, _ in robot.inputs {
    if starved(robot, history, input) is some(finding) { found.push(finding) }
  }

  for input: InputId, _ in robot.inputs { found.append(at_input(robot, history, input)) }

  for handler in history.idle(robot) {
    found.push(Finding { kind: :idle, text: "{handler.name}: it never ran." })
  }

  for sensor in robot.sensors {
    if joined.all(route => route.sensor != sensor) {
      found.push(Finding { kind: :unused, text: "{sensor.name}: no reading reached a motor." })
    }
  }

  found.append(at_motors(robot, history))
  found
}

fn stalled(robot: Robot, history: History, route: Route) -> Finding? {
  stall = try route.stall
  sample_count = route.answered_count + route.unanswered_count
  text =
    "{route.name(robot)}: {share(route.unanswered_count, sample_count, "sample")} got no answer. "
      + "The first is {route.sensor.name} #{history.messages[stall.sample].number}, "
      + "which had waited {millis(stall.waited)} ms when the trace ended."
  Finding { kind: :stalled, text }
}

fn stale(robot: Robot, history: History, route: Route) -> Finding? {
  limit = try robot.topics[route.sensor].stale_after()
  if route.stale_count == 0 { return none }
  text = "{route.name(robot)}: {share(route.stale_count, route.command_count, "command")} "
    + "used a reading over {millis(limit)} ms old. The worst is "
    + "{route.motor.name} #{history.messages[route.stalest].number}, at {millis(route.ages.max)} ms."
  Finding { kind: :stale, text }
}

fn skewed(robot: Robot, history: History, skew: Skew) -> Finding? {
  if skew.over_count == 0 { return none }
  (earliest, latest) = (history.messages[skew.worst.earliest], history.messages[skew.worst.latest])
  text = "{skew.handler.name}: {share(skew.over_count, skew.run_count, "run")} combined readings "
    + "over {millis(skew.limit)} ms apart. The worst had {earliest.topic.name} #{earliest.number} "
    + "and {latest.topic.name} #{latest.number}, {millis(skew.lengths.max)} ms apart."
  Finding { kind: :skew, text }
}

fn starved(robot: Robot, history: History, input: InputId) -> Finding? {
  lack = try starvation.of(history, input)
  reason = match lack.cause {
    :no_messages => "its topic had no messages"
    :too_old(limit) => "the held message was over {millis(limit)} ms old"
  }

  text = "{robot.input_name(input)}: {share(lack.starved_count, lack.run_count, "run")} "
    + "got nothing, as {reason}."
  Finding { kind: :starved, text }
}

fn at_input(robot: Robot, history: History, input: InputId) -> List<Finding> {
  name = robot.input_name(input)
  tally = history.tally(input)
  runs = usage.of(history, input)
  var found = List<Finding>()
  if tally.dropped > 0 {
    text = "{name}: {share(tally.dropped, tally.delivered(), "message")} fell out of a full queue."
    found.push(Finding { kind: :dropped, text })
  }

  if runs.backlogged > 0 {
    text = "{name}: {share(runs.backlogged, tally.used, "used message")} had to wait while a run took an older one."
    found.push(Finding { kind: :backlog, text })
  }

  if unlucky_phase(robot, history, input, runs) is some(finding) { found.push(finding) }
  found
}

fn unlucky_phase(robot: Robot, history: History, input: InputId, runs: Usage) -> Finding? {
  timers.Advice { period, shift, costs } = try timers.advise(robot, history, input, runs)
  var text = "{robot.input_name(input)}: messages arrive at a bad point in the timer's "
    + "{millis(period)} ms period. Firing it {millis(shift.earlier_by)} ms earlier would cut "
    + "their mean wait by about {millis(shift.saving)} ms."
  for cost in costs {
    text.add(" It would add about {millis(cost.added)} ms at {robot.input_name(cost.input)}.")
  }

  Finding { kind: :phase, text }
}

fn at_motors(robot: Robot, history: History) -> List<Finding> {
  has_reading = lineage.descendants(history, source => source is :sensor(_))
  has_unknown = lineage.descendants(history, source => source is :before_trace)
  var found = List<Finding>()
  for motor in robot.motors {
    commands = history.published_on(motor)
    if commands.is_empty() {
      found.push(Finding { kind: :silent, text: "{motor.name}: it got no commands." })
    }

    blind = commands.count(id => not has_reading[id] and not has_unknown[id])
    if blind > 0 {
      text = "{motor.name}: {share(blind, commands.size, "command")} used no reading at all."
      found.push(Finding { kind: :blind, text })
    }

    incomplete = commands.count(id => has_unknown[id])
    if incomplete > 0 {
      text = "{motor.name}: {share(incomplete, commands.size, "command")} may have used older "
        + "readings than are shown, by way of a run that began before the trace."
      found.push(Finding { kind: :incomplete, text })
    }
  }

  found
}

fn share(part: Int, whole: Int, noun: Str) -> Text {
  "{part.with_commas()} of {whole.with_noun(noun, "{noun}s")}"
}
