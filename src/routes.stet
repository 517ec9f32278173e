// Measures how each sensor's readings reach each motor.
import ./history { History }
import ./inbox { MessageId }
import ./lineage { Span }
import ./robot { Robot, TopicId }
import ./times { Nanos, Spread }
import ./waits { Stage }

pub data Route {
  sensor: TopicId,
  motor: TopicId,
  command_count: Int,  // The motor's commands that have a reading from this sensor behind them.
  ages: Spread,  // Each is the age of the oldest such reading, when the command was published.
  stale_count: Int,
  stalest: MessageId,  // The first command that has the greatest age.
  answered_count: Int,
  unanswered_count: Int,
  reactions: Spread,
  stages: List<Stage>,
}

pub fn Route.name(self, robot: Robot) -> Text { "{@sensor.name} -> {@motor.name}" }

// Returns a route for each pair that was joined at least once, sensor by sensor.
pub fn all(robot: Robot, history: History) -> List<Route> {
  commands = robot.motors.map(motor => history.published_on(motor))
  var routes = List<Route>()
  for sensor in robot.sensors {
    spans = lineage.spans_from(history, :sensor(sensor))
    samples = history.published_on(sensor)
    for at, motor in robot.motors {
      aged = command_ages(history, spans, commands[at])
      stalest = aged.max_by(each => each.age) else continue
      reactions = reaction_times(history, spans, samples, commands[at])
      routes.push(Route {
        sensor,
        motor,
        command_count: aged.size,
        ages: times.spread(aged.map(each => each.age)) else panic("there's a stalest command"),
        stale_count: aged.count(each => robot.topics[sensor].is_stale(each.age)),
        stalest: stalest.command,
        answered_count: reactions.size,
        unanswered_count: samples.size - reactions.size,
        reactions: times.spread(reactions) else panic("the stalest command answered a sample"),
        stages: waits.stages(history, spans, aged.map(each => each.command)),
      })
    }
  }

  routes
}

pub data Aged { command: MessageId, age: Nanos }

// Leaves out the commands that have no span.
pub fn command_ages(history: History, spans: [Span?], commands: [MessageId]) -> List<Aged> {
  commands.filter_map(command => Aged {
    command,
    age: history.age((try spans[command]).oldest, command),
  })
}

// A sample is answered by the first command that has it, or a later one, behind it. So losing a
// sample makes its reaction slower, where counting only the survivors would hide the loss.
fn reaction_times(
  history: History,
  spans: [Span?],
  samples: [MessageId],
  commands: [MessageId],
) -> List<Nanos> {
  var reactions = List<Nanos>()
  for command in commands {
    span = spans[command] else continue
    while samples.get(reactions.size) is some(sample) and sample <= span.newest {
      reactions.push(history.age(sample, command))
    }
  }

  reactions
}
