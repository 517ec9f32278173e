// howold traces a robot's motor commands back to the sensor readings behind them. Only this module
// reads or writes anything.
import cli
import io
import system
import ./events { Event }
import ./explain { NoSuchCommand }
import ./export
import ./history { History }
import ./lines { Mistake }
import ./replay
import ./report
import ./robot { Robot }

// Traces a robot's motor commands back to the sensor readings behind them.
data Options { command: Command }

type Command =
  | report(robot: cli.File, trace: cli.FileOrDash)  // sum up ages, reaction times, waits and losses
  | explain(robot: cli.File, trace: cli.FileOrDash, motor: Text, number: Int)  // trace one command
  | readings(robot: cli.File, trace: cli.FileOrDash)  // list each command's readings, as CSV
  | deliveries(robot: cli.File, trace: cli.FileOrDash)  // list each message's fate, as CSV

Options is cli.Cli { command as "COMMAND" }

data BadFile { name: Text, mistake: Mistake }

fn BadFile.message(self) -> Text {
  place = if @mistake.line is some(line) { "{@name}:{line}" } else { @name }
  "{place}: {@mistake.message}"
}

fn load(robot_file: cli.File, trace_file: cli.FileOrDash) -> (Robot, History) {
  described = robot.parse(io.read(robot_file.path())) catch Mistake(mistake) {
    fail BadFile { name: robot_file.text(), mistake }
  }

  replayed = read_trace(described, trace_file) catch Mistake(mistake) {
    fail BadFile { name: trace_file.text(), mistake }
  }

  (described, replayed)
}

fn read_trace(robot: Robot, file: cli.FileOrDash) -> History {
  var parsed = List<Event>(), line = 0
  io.reader_or_stdin(file.path()).each_line(bytes => {
    line += 1
    if events.parse_line(robot, line, bytes) is some(event) { parsed.push(event) }
  })

  if parsed.is_empty() {
    fail Mistake { line: none, message: "the trace has no events" }
  }

  replay.replay(robot, parsed)
}

fn run(command: Command, write: fn([u8]) fails io.Error) {
  match command {
    :report(robot_file, trace_file) => {
      (robot, history) = load(robot_file, trace_file)
      write(report.summary(robot, history))
    }
    :explain(robot_file, trace_file, motor, number) => {
      (robot, history) = load(robot_file, trace_file)
      write(explain.story(robot, history, explain.find_command(robot, history, motor, number)))
    }
    :readings(robot_file, trace_file) => {
      (robot, history) = load(robot_file, trace_file)
      export.readings(robot, history, write)
    }
    :deliveries(robot_file, trace_file) => {
      (robot, history) = load(robot_file, trace_file)
      export.deliveries(robot, history, write)
    }
  }
}

// Prints the message on standard error, with any control characters escaped, and returns the code.
fn complain(exit_code: u8, message: Str) -> u8 {
  io.report(exit_code, "howold: {system.unquoted_line(message)}")
}

fn main() -> u8 {
  // A trace that can't have happened is refused, and gets no report of any kind.
  claim if replay.replay failed _ { result == 1 }
  claim before report.summary(_, _) { replay.replay returned _ }
  claim before explain.story(_, _, _) { replay.replay returned _ }
  claim before export.readings(_, _, _) { replay.replay returned _ }
  claim before export.deliveries(_, _, _) { replay.replay returned _ }

  options = cli.read<Options>("howold") catch e { return cli.report(e) }
  io.with_stdout(write => run(options.command, write)) catch e {
    return match e {
      BadFile(file) => complain(1, file.message())
      NoSuchCommand(asked) => complain(2, asked.message)
      io.Error(error) => complain(2, "{error}")
    }
  }

  0
}
