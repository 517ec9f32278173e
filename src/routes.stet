// Measures how each sensor's readings reach each motor.
part proofs/routes

import ./ages { age_of, taken_at, when_taken }
import ./history { History }
import ./inbox { MessageId }
import ./lineage { Span }
import ./robot { Robot, TopicId, lag_of }
import ./rules { ids_on }
import ./times { Elapsed, Spread }
import ./waits { Stage }

pub data Route {
  sensor: TopicId,
  motor: TopicId,
  command_count: Int,  // The motor's commands that have a reading from this sensor behind them.
  ages: Spread,  // Each is the age of the oldest such reading, when the command was published.
  stale_count: Int,
  stalest: MessageId,  // The first command that has the greatest age.
  answered_count: Int,
  unanswered_count: Int,
  reactions: Spread,
  stall: Stall?,
  stages: List<Stage>,
}

// A route's first unanswered sample, and how long it had waited when the trace ended.
pub data Stall { sample: MessageId, waited: Elapsed }

pub fn Route.name(self, robot: Robot) -> Text { "{@sensor.name} -> {@motor.name}" }

// The commands that a route's ages and waits are about.
spec fn commands_of(history: History, spans: [Span?], motor: TopicId) -> [Int] {
  with_readings(spans, ids_on(history.messages, motor))
}

// The age of a sensor's oldest reading behind a command.
spec fn oldest_age(
  robot: Robot,
  history: History,
  spans: [Span?],
  sensor: TopicId,
  command: Int,
) -> Int {
  lag_of(robot, sensor) + lineage.oldest_transit(history, spans, command)
}

spec fn has_true_ages(robot: Robot, history: History, spans: [Span?], route: Route) -> Bool {
  opaque
  commands = commands_of(history, spans, route.motor)
  ages = commands.map(command => oldest_age(robot, history, spans, route.sensor, command))
  route.command_count == commands.size
    and times.is_spread_of(ages, route.ages)
    and ages.find(route.ages.max) is some(worst)
    and commands[worst] == route.stalest
    and route.stale_count
      == if robot.topics.get(Int(route.sensor))?.role is some(:sensor(some(limit), _)) {
        ages.count(age => age > limit)
      } else {
        0
      }
}

spec fn has_true_reactions(robot: Robot, history: History, spans: [Span?], route: Route) -> Bool {
  opaque
  samples = ids_on(history.messages, route.sensor)
  any reactions: List<Elapsed> {
    are_reactions(robot, history, spans, samples, ids_on(history.messages, route.motor), reactions)
      and times.is_spread_of(reactions, route.reactions)
      and route.answered_count == reactions.size
      and route.unanswered_count == samples.size - reactions.size
  }
}

// A route is stalled if its first unanswered sample has waited over twice its greatest reaction.
spec fn has_true_stall(robot: Robot, history: History, route: Route) -> Bool {
  if ids_on(history.messages, route.sensor).get(route.answered_count) is some(first)
      and history.now - taken_at(robot, history, first) > 2 * route.reactions.max {
    route.stall is some(stall)
      and stall.sample == first
      and stall.waited == history.now - taken_at(robot, history, first)
  } else {
    route.stall is none
  }
}

spec fn has_true_figures(robot: Robot, history: History, spans: [Span?], route: Route) -> Bool {
  commands = commands_of(history, spans, route.motor)
  has_true_ages(robot, history, spans, route)
    and has_true_reactions(robot, history, spans, route)
    and has_true_stall(robot, history, route)
    and waits.are_means_of(history, spans, commands, route.stages)
    and waits.add_up_to_mean_transit(history, spans, commands, route.stages)
}

spec fn is_true_route(robot: Robot, history: History, route: Route) -> Bool {
  opaque
  any spans: List<Span?> {
    lineage.are_spans_of(history, :sensor(route.sensor), spans)
      and has_true_figures(robot, history, spans, route)
  }
}

// Whenever a sensor's reading led to a motor's command, there's a route between the two, and its
// greatest age is at least that reading's.
spec fn hides_no_reading(
  robot: Robot,
  history: History,
  sensor: TopicId,
  motor: TopicId,
  routes: [Route],
) -> Bool {
  every command, sent in history.messages {
    every reading, sampled in history.messages {
      if sent.topic == motor and lineage.is_behind(history, :sensor(sensor), reading, command) {
        any route in routes {
          route.sensor == sensor
            and route.motor == motor
            and route.ages.max >= sent.published - sampled.published + lag_of(robot, sensor)
        }
      }
    }
  }
}

// Returns a route for each pair that was joined at least once, sensor by sensor.
pub fn all(robot: Robot, history: History) -> List<Route> {
  claim every route in result { is_true_route(robot, history, route) }
  claim every sensor in robot.sensors {
    every motor in robot.motors { hides_no_reading(robot, history, sensor, motor, result) }
  }

  commands = robot.motors.map(motor => history.published_on(motor))
  var routes = List<Route>()
  for sensor in robot.sensors {
    spans = lineage.spans_from(history, :sensor(sensor))
    samples = history.published_on(sensor)
    spec before = routes
    for at, motor in robot.motors {
      invariant before.is_prefix_of(routes)
      invariant every earlier in robot.motors[..at] {
        hides_no_reading(robot, history, sensor, earlier, routes)
      }

      if between(robot, history, spans, sensor, samples, motor, commands[at]) is some(route) {
        proof covers_readings(robot, history, spans, route)
        routes.push(route)
      } else {
        proof has_no_readings(robot, history, spans, sensor, motor)
      }
    }
  }

  routes
}

// Returns none if no reading from the sensor led to any of the motor's commands.
fn between(
  robot: Robot,
  history: History,
  spans: [Span?],
  sensor: TopicId,
  samples: [MessageId],
  motor: TopicId,
  commands: [MessageId],
) -> Route? {
  proved require lineage.are_spans_of(history, :sensor(sensor), spans),
    lineage.is_traceable(history, spans)
  proved require samples.map(id => Int(id)) == ids_on(history.messages, sensor), samples.is_sorted()
  proved require commands.map(id => Int(id)) == ids_on(history.messages, motor)
  claim if result is some(route) {
    route.sensor == sensor
      and route.motor == motor
      and has_true_figures(robot, history, spans, route)
  }

  claim (result is none) == commands_of(history, spans, motor).is_empty()

  aged = command_ages(robot, history, spans, commands)
  stalest = try aged.max_by(each => each.age)
  reactions = reaction_times(robot, history, spans, samples, commands)
  reaction_spread = times.spread(reactions) else panic("the stalest command answered a sample")
  route = Route {
    sensor,
    motor,
    command_count: aged.size,
    ages: times.spread(aged.map(each => each.age)) else panic("there's a stalest command"),
    stale_count: aged.count(each => robot.topics[sensor].is_stale(each.age)),
    stalest: stalest.command,
    answered_count: reactions.size,
    unanswered_count: samples.size - reactions.size,
    reactions: reaction_spread,
    stall: find_stall(robot, history, samples[reactions.size..], reaction_spread.max),
    stages: waits.stages(history, spans, aged.map(each => each.command)),
  }

  proof ages_are_true(robot, history, spans, aged, stalest, route)
  proof reactions_are_true(robot, history, spans, samples, commands, reactions, route)
  route
}

fn find_stall(robot: Robot, history: History, unanswered: [MessageId], slowest: Elapsed) -> Stall? {
  sample = try unanswered.first()
  waited = times.elapsed(when_taken(robot, history, sample), history.now)
  if waited > i128(slowest) * 2 { Stall { sample, waited } } else { none }
}

data Aged { command: MessageId, age: Elapsed }

spec fn with_readings(spans: [Span?], commands: [Int]) -> [Int] {
  commands.filter(command => spans.get(command) is some(some(_)))
}

// Leaves out the commands that have no span.
fn command_ages(
  robot: Robot,
  history: History,
  spans: [Span?],
  commands: [MessageId],
) -> List<Aged> {
  proved require lineage.is_traceable(history, spans)
    and commands.all(command => command < spans.size)
  claim result.map(each => Int(each.command)) == with_readings(spans, commands)
  claim every sensor: TopicId {
    if lineage.are_spans_of(history, :sensor(sensor), spans) {
      every each in result {
        each.age == oldest_age(robot, history, spans, sensor, each.command)
      }
    }
  }

  commands.filter_map(command => Aged {
    command,
    age: age_of(robot, history, (try spans[command]).oldest, command),
  })
}

spec fn answers(spans: [Span?], command: Int, sample: Int) -> Bool {
  spans.get(command) is some(some(span)) and sample <= span.newest
}

// The samples that were answered come first, and each has the time until its answer.
spec fn are_reactions(
  robot: Robot,
  history: History,
  spans: [Span?],
  samples: [Int],
  commands: [Int],
  reactions: [Elapsed],
) -> Bool {
  reactions.size <= samples.size and every at, sample in samples {
    if commands.first_where(command => answers(spans, command, sample)) is some(answer) {
      0 <= sample < history.messages.size
        and history.messages.get(answer) is some(effect)
        and reactions.get(at) == effect.published - taken_at(robot, history, sample)
    } else {
      at >= reactions.size
    }
  }
}

// A sample is answered by the first command that has it, or a later one, behind it. So losing a
// sample makes its reaction slower, where counting only the survivors would hide the loss.
fn reaction_times(
  robot: Robot,
  history: History,
  spans: [Span?],
  samples: [MessageId],
  commands: [MessageId],
) -> List<Elapsed> {
  proved require samples.is_sorted()
  claim are_reactions(robot, history, spans, samples, commands, result)

  var reactions = List<Elapsed>()
  for at, command in commands {
    invariant are_reactions(robot, history, spans, samples, commands[..at], reactions)

    spec before = reactions
    span = spans[command] else continue
    while samples.get(reactions.size) is some(sample) and sample <= span.newest {
      invariant before.is_prefix_of(reactions) and reactions.size <= samples.size
      invariant every new in before.size..reactions.size {
        samples[new] <= span.newest
          and samples[new] < history.messages.size
          and command < history.messages.size
          and reactions[new]
            == history.messages[command].published - taken_at(robot, history, samples[new])
      }

      reactions.push(age_of(robot, history, sample, command))
    }
  }

  reactions
}
