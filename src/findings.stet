// Picks out what a person should look at first, and says it in words.
import ./history { History }
import ./inbox { Tally }
import ./motors { Commands }
import ./robot { HandlerId, InputId, Robot, TopicId }
import ./routes { Route }
import ./skews { Skew }
import ./starvation
import ./timers
import ./times { millis }
import ./usage { Usage }

pub type Kind =
  | stalled
  | stale
  | skew
  | starved
  | dropped
  | backlog
  | phase
  | idle
  | unused
  | silent
  | blind
  | incomplete

pub data Finding { kind: Kind, text: Text }

// This gives the findings their order. Each kind has a function below, which words it, or returns
// none if there's nothing to say.
pub fn all(robot: Robot, history: History, joined: [Route], measured: [Skew]) -> List<Finding> {
  var found = List<Finding?>()
  for route in joined { found.push(stalled(robot, history, route)) }
  for route in joined { found.push(stale(robot, history, route)) }
  for skew in measured { found.push(skewed(robot, history, skew)) }
  for input: InputId, _ in robot.inputs { found.push(starved(robot, history, input)) }
  for input: InputId, _ in robot.inputs {
    (tally, runs) = (history.tally(input), usage.of(history, input))
    found.push(dropped(robot, input, tally))
    found.push(backlog(robot, input, tally, runs))
    found.push(phase(robot, history, input, runs))
  }

  for handler in history.idle(robot) { found.push(idle(robot, handler)) }
  for sensor in robot.sensors { found.push(unused(robot, sensor, joined)) }
  for commands in motors.all(robot, history) {
    found.push(silent(robot, commands))
    found.push(blind(robot, commands))
    found.push(incomplete(robot, commands))
  }

  found.filter_map(finding => finding)
}

fn stalled(robot: Robot, history: History, route: Route) -> Finding? {
  stall = try route.stall
  sample_count = route.answered_count + route.unanswered_count
  text =
    "{route.name(robot)}: {share(route.unanswered_count, sample_count, "sample")} got no answer. "
      + "The first is {route.sensor.name} #{history.messages[stall.sample].number}, "
      + "which had waited {millis(stall.waited)} ms when the trace ended."
  Finding { kind: :stalled, text }
}

fn stale(robot: Robot, history: History, route: Route) -> Finding? {
  limit = try robot.topics[route.sensor].stale_after()
  if route.stale_count == 0 { return none }
  text = "{route.name(robot)}: {share(route.stale_count, route.command_count, "command")} "
    + "used a reading over {millis(limit)} ms old. The worst is "
    + "{route.motor.name} #{history.messages[route.stalest].number}, at {millis(route.ages.max)} ms."
  Finding { kind: :stale, text }
}

fn skewed(robot: Robot, history: History, skew: Skew) -> Finding? {
  if skew.over_count == 0 { return none }
  (earliest, latest) = (history.messages[skew.worst.earliest], history.messages[skew.worst.latest])
  text = "{skew.handler.name}: {share(skew.over_count, skew.run_count, "run")} combined readings "
    + "over {millis(skew.limit)} ms apart. The worst had {earliest.topic.name} #{earliest.number} "
    + "and {latest.topic.name} #{latest.number}, {millis(skew.lengths.max)} ms apart."
  Finding { kind: :skew, text }
}

fn starved(robot: Robot, history: History, input: InputId) -> Finding? {
  lack = try starvation.of(history, input)
  reason = match lack.cause {
    :no_messages => "its topic had no messages"
    :too_old(limit) => "the held message was over {millis(limit)} ms old"
  }

  text = "{robot.input_name(input)}: {share(lack.starved_count, lack.run_count, "run")} "
    + "got nothing, as {reason}."
  Finding { kind: :starved, text }
}

fn dropped(robot: Robot, input: InputId, tally: Tally) -> Finding? {
  if tally.dropped == 0 { return none }
  text = "{robot.input_name(input)}: {share(tally.dropped, tally.delivered(), "message")} "
    + "fell out of a full queue."
  Finding { kind: :dropped, text }
}

fn backlog(robot: Robot, input: InputId, tally: Tally, runs: Usage) -> Finding? {
  if runs.backlogged == 0 { return none }
  text = "{robot.input_name(input)}: {share(runs.backlogged, tally.used, "used message")} "
    + "had to wait while a run took an older one."
  Finding { kind: :backlog, text }
}

fn phase(robot: Robot, history: History, input: InputId, runs: Usage) -> Finding? {
  timers.Advice { period, shift, costs } = try timers.advise(robot, history, input, runs)
  var text = "{robot.input_name(input)}: messages arrive at a bad point in the timer's "
    + "{millis(period)} ms period. Firing it {millis(shift.earlier_by)} ms earlier would cut "
    + "their mean wait by about {millis(shift.saving)} ms."
  for cost in costs {
    text.add(" It would add about {millis(cost.added)} ms at {robot.input_name(cost.input)}.")
  }

  Finding { kind: :phase, text }
}

fn idle(robot: Robot, handler: HandlerId) -> Finding {
  Finding { kind: :idle, text: "{handler.name}: it never ran." }
}

fn unused(robot: Robot, sensor: TopicId, joined: [Route]) -> Finding? {
  if joined.any(route => route.sensor == sensor) { return none }
  Finding { kind: :unused, text: "{sensor.name}: no reading reached a motor." }
}

fn silent(robot: Robot, commands: Commands) -> Finding? {
  if commands.count > 0 { return none }
  Finding { kind: :silent, text: "{commands.motor.name}: it got no commands." }
}

fn blind(robot: Robot, commands: Commands) -> Finding? {
  if commands.blind == 0 { return none }
  text = "{commands.motor.name}: {share(commands.blind, commands.count, "command")} "
    + "used no reading at all."
  Finding { kind: :blind, text }
}

fn incomplete(robot: Robot, commands: Commands) -> Finding? {
  if commands.incomplete == 0 { return none }
  text = "{commands.motor.name}: {share(commands.incomplete, commands.count, "command")} "
    + "may have used older readings than are shown, by way of a run that began before the trace."
  Finding { kind: :incomplete, text }
}

fn share(part: Int, whole: Int, noun: Str) -> Text {
  "{part.with_commas()} of {whole.with_noun(noun, "{noun}s")}"
}
