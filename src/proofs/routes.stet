// Why a route's figures are the ones that its claims describe.
part of routes

proof fn ages_are_true(
  robot: Robot,
  history: History,
  spans: [Span?],
  aged: [Aged],
  stalest: Aged,
  route: Route,
) {
  require aged.map(each => Int(each.command)) == commands_of(history, spans, route.motor)
  require every each in aged {
    each.age == oldest_age(robot, history, spans, route.sensor, each.command)
  }

  require aged.max_by(each => each.age) == stalest, route.stalest == stalest.command
  require route.command_count == aged.size,
    times.is_spread_of(aged.map(each => each.age), route.ages)
  require Int(route.sensor) < robot.topics.size
  require route.stale_count == aged.count(each => robot.topics[route.sensor].is_stale(each.age))
  claim has_true_ages(robot, history, spans, route)

  spec ids = commands_of(history, spans, route.motor)
  spec ages = ids.map(command => oldest_age(robot, history, spans, route.sensor, command))
  prove aged.map(each => each.age) == ages
  prove stalest.age == route.ages.max
}

proof fn reactions_are_true(
  robot: Robot,
  history: History,
  spans: [Span?],
  samples: [MessageId],
  commands: [MessageId],
  reactions: List<Elapsed>,
  route: Route,
) {
  require samples.map(id => Int(id)) == ids_on(history.messages, route.sensor)
  require commands.map(id => Int(id)) == ids_on(history.messages, route.motor)
  require are_reactions(robot, history, spans, samples, commands, reactions)
  require times.is_spread_of(reactions, route.reactions)
  require route.answered_count == reactions.size,
    route.unanswered_count == samples.size - reactions.size
  claim has_true_reactions(robot, history, spans, route)
}

proof fn covers_readings(robot: Robot, history: History, spans: [Span?], route: Route) {
  require lineage.are_spans_of(history, :sensor(route.sensor), spans)
  require has_true_ages(robot, history, spans, route)
  claim hides_no_reading(robot, history, route.sensor, route.motor, [route])

  spec ids = commands_of(history, spans, route.motor)
  prove every command, sent in history.messages {
    if sent.topic == route.motor and spans[command] is not none {
      ids.has(command)
        and oldest_age(robot, history, spans, route.sensor, command) <= route.ages.max
    }
  }
}

proof fn has_no_readings(
  robot: Robot,
  history: History,
  spans: [Span?],
  sensor: TopicId,
  motor: TopicId,
) {
  require lineage.are_spans_of(history, :sensor(sensor), spans)
  require commands_of(history, spans, motor).is_empty()
  claim hides_no_reading(robot, history, sensor, motor, [])
}
