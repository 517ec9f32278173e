// The story of one motor command.
import ./ages { age_of }
import ./history { History }
import ./inbox { MessageId }
import ./layout
import ./lineage
import ./robot { Robot, TopicId }
import ./times
import ./tracer { Tracer }
import ./waits

pub data NoSuchCommand { message: Text }

pub fn find_command(robot: Robot, history: History, motor_name: Str, number: Int) -> MessageId {
  motor = robot.motors.first_where(motor => motor.name == motor_name)
    else fail NoSuchCommand { message: "the description has no motor {motor_name}" }
  commands = history.published_on(motor)
  if not 1 <= number <= commands.size {
    count = commands.size.with_noun("command", "commands")
    fail NoSuchCommand {
      message: "there's no {motor_name} #{number}: it got {count}, counted from 1",
    }
  }

  commands[number - 1]
}

pub fn story(robot: Robot, history: History, command: MessageId) -> Text {
  sent = times.seconds(history.messages[command].published)
  var sections: List<Text> = ["{label(robot, history, command)} was published at {sent} s.\n"]
  var tracer = Tracer.new(history)
  behind = tracer.readings_behind(command)
  if not behind.is_complete {
    sections.push("It rests on a run that began before the trace, whose readings are unknown.\n")
  }

  sections.push(readings_section(robot, history, behind.readings, command))
  for sensor in robot.sensors {
    if behind.readings.any(id => history.messages[id].source == :sensor(sensor)) {
      sections.push(path_section(robot, history, sensor, command))
    }
  }

  sections.join("\n")
}

fn label(robot: Robot, history: History, id: MessageId) -> Text {
  message = history.messages[id]
  "{message.topic.name} #{message.number}"
}

fn readings_section(
  robot: Robot,
  history: History,
  readings: [MessageId],
  command: MessageId,
) -> Text {
  if readings.is_empty() { return "No reading in the trace led to it.\n" }
  var rows: List<List<Text>> = [["reading", "published (s)", "age (ms)"]]
  for id in readings {
    reading = history.messages[id]
    age = age_of(robot, history, id, command)
    var row: List<Text> = [
      label(robot, history, id),
      times.seconds(reading.published),
      times.millis(age),
    ]
    if robot.topics[reading.topic].is_stale(age) { row.push("stale") }
    rows.push(row)
  }

  layout.section("The readings behind it", rows)
}

fn path_section(robot: Robot, history: History, sensor: TopicId, command: MessageId) -> Text {
  proved require any reading: MessageId {
    lineage.is_behind(history, :sensor(sensor), reading, command)
  }

  hops = waits.path(history, lineage.spans_from(history, :sensor(sensor)), command)
  layout.delays(
    "Where its oldest {sensor.name} reading aged (ms)",
    robot.topics[sensor],
    hops.map(
      hop => ("{label(robot, history, hop.message)} -> {hop.input.handler.name}", hop.delay)
    ),
  )
}
