// These tests run the real main on a simulated machine. This file has the helpers, and a first test
// of each command. The rest are in scenarios/, by subject.
import server/scenarios { CommandResult, run_command, write_file }

pub const rover: Str = embed "../examples/rover.robot"

pub const rover_trace: Str = embed "../examples/rover.trace"

const rover_report: Str = embed "../examples/rover.report"

// The description is in the file `rover`, and its trace in `trace`.
pub fn with_rover(scene: fn()) {
  scenarios.run(main, autostart: false, files: [("rover", rover), ("trace", rover_trace)], scene)
}

// The description is in the file `bot`.
pub fn with_robot(description: Str, scene: fn()) {
  scenarios.run(main, autostart: false, files: [("bot", description)], scene)
}

// The files are `bot` and `trace`. In the trace, semicolons stand for line breaks.
pub fn expect_output(arguments: Str, description: Str, lines: Str, expected: Str) {
  with_robot(description, () => {
    write_file("trace", lines.replace(";", "\n"))
    expect run_command(arguments) == CommandResult { stdout: "{expected}\n" }
  })
}

// How a command ends when it refuses its input.
pub fn refusal(exit_code: u8, message: Str) -> CommandResult {
  CommandResult { exit_code, stderr: "howold: {message}\n" }
}

pub const driver =
  "sensor camera stale 100ms\nmotor wheels\nhandler drive\n  reads camera newest\n  writes wheels\n"

// A sample, and a run that answers it. Times are in milliseconds.
pub fn answered(sampled: Int, started: Int) -> Text {
  "{sampled}e-3 publish camera\n{started}e-3 start drive\n"
    + "{started + 4}e-3 publish wheels\n{started + 4}e-3 end drive\n"
}

// `words` ends the sensor's line, which is the second.
pub fn lone_camera(words: Str) -> Text {
  "motor wheels\nsensor camera {words}\nhandler drive\n  reads camera newest\n  writes wheels\n"
}

pub const one_frame =
  "1.000 publish camera; 1.001 start drive; 1.002 publish wheels; 1.002 end drive"

// The first command comes from a run that began before the trace.
const joined_late = """
  0.000 publish camera; 0.004 publish wheels; 0.004 end drive
  0.010 start drive; 0.014 publish wheels; 0.014 end drive
  """

test "the example's report, from a file or standard input" with scenarios {
  with_rover(() => {
    expect run_command("report rover trace") == CommandResult { stdout: rover_report }
    expect run_command("report rover -", input: rover_trace)
      == CommandResult { stdout: rover_report }
  })
}

test "a healthy robot's report says that there are no findings" with scenarios {
  with_robot("sensor eye\nmotor leg\nhandler walk\nreads eye queue\nwrites leg", () => {
    expect run_command("report bot -", input: "0 publish eye\n1 start walk\n2 publish leg").stdout
      .starts_with("Findings\n  none\n\nReaction time")
  })
}

test "explain takes a motor and the number of one of its commands" with scenarios {
  with_rover(() => {
    expect run_command("explain rover trace wheels 24").stdout
      .starts_with("wheels #24 was published at 0.588 s.")
    expect run_command("explain rover trace path 1")
      == refusal(2, "the description has no motor path")
    for number in [0, 25] {
      expect run_command("explain rover trace wheels {number}")
        == refusal(2, "there's no wheels #{number}: it got 24 commands, counted from 1")
    }
  })
}

test "explain says when a command's readings are unknown" with scenarios {
  expected = """
    wheels #1 was published at 0.004 s.

    It rests on a run that began before the trace, whose readings are unknown.

    No reading in the trace led to it.
    """

  expect_output("explain bot trace wheels 1", lone_camera(""), joined_late, expected)
}

test "explain counts a command from before the trace, and refuses one past the last"
    with scenarios {
  with_robot(lone_camera(""), () => {
    expect run_command("explain bot - wheels 3", input: joined_late.replace(";", "\n"))
      == refusal(2, "there's no wheels #3: it got 2 commands, counted from 1")
  })
}

test "the details come out as CSV" with scenarios {
  with_rover(() => {
    expect run_command("readings rover trace").stdout
      .lines()
      .has("wheels,18,0.438,camera,6,0.250,188.000000,true,true")
    expect run_command("deliveries rover trace").stdout
      .lines()
      .has("camera,7,0.300,detect,dropped,")
  })
}

test "the longest possible age doesn't overflow" with scenarios {
  end = "9223372036.854775807"
  input = "0 publish imu\n{end} start drive\n" + "{end} publish wheels\n".repeat(3)
  with_rover(() => {
    for arguments in ["report rover -", "explain rover - wheels 3"] {
      expect run_command(arguments, input: input).stdout
        .contains("9223372036854.776   0.000    0.000")
    }
  })
}
