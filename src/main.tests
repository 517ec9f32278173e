// These tests run the real main on a simulated machine. This file has the helpers, and a first test
// of each command. The rest are in scenarios/, by subject.
import server/scenarios { CommandResult, run_command, write_file }

pub const rover: Str = embed "../examples/rover.robot"

pub const rover_trace: Str = embed "../examples/rover.trace"

const rover_report: Str = embed "../examples/rover.report"

// The description is in the file `rover`, and its trace in `trace`.
pub fn with_rover(scene: fn()) {
  scenarios.run(main, autostart: false, files: [("rover", rover), ("trace", rover_trace)], scene)
}

// The description is in the file `bot`.
pub fn with_robot(description: Str, scene: fn()) {
  scenarios.run(main, autostart: false, files: [("bot", description)], scene)
}

// The files are `bot` and `trace`. In the trace, semicolons stand for line breaks.
pub fn expect_output(arguments: Str, description: Str, lines: Str, expected: Str) {
  with_robot(description, () => {
    write_file("trace", lines.replace(";", "\n"))
    expect run_command(arguments) == CommandResult { stdout: "{expected}\n" }
  })
}

// How a command ends when it refuses its input.
pub fn refusal(exit_code: u8, message: Str) -> CommandResult {
  CommandResult { exit_code, stderr: "howold: {message}\n" }
}

pub const driver =
  "sensor camera stale 100ms\nmotor wheels\nhandler drive\n  reads camera newest\n  writes wheels\n"

// A sample, and a run that answers it. Times are in milliseconds.
pub fn answered(sampled: Int, started: Int) -> Text {
  "{sampled}e-3 publish camera\n{started}e-3 start drive\n"
    + "{started + 4}e-3 publish wheels\n{started + 4}e-3 end drive\n"
}

// `words` ends the sensor's line, which is the second.
pub fn lone_camera(words: Str) -> Text {
  "motor wheels\nsensor camera {words}\nhandler drive\n  reads camera newest\n  writes wheels\n"
}

pub const one_frame =
  "1.000 publish camera; 1.001 start drive; 1.002 publish wheels; 1.002 end drive"

// The first command comes from a run that began before the trace.
const joined_late = """
  0.000 publish camera; 0.004 publish wheels; 0.004 end drive
  0.010 start drive; 0.014 publish wheels; 0.014 end drive
  """

test "the example's report, from a file or standard input" with scenarios {
  with_rover(() => {
    expect run_command("report rover trace") == CommandResult { stdout: rover_report }
    expect run_command("report rover -", input: rover_trace)
      == CommandResult { stdout: rover_report }
  })
}

test "a healthy robot's report says that there are no findings" with scenarios {
  with_robot("sensor eye\nmotor leg\nhandler walk\nreads eye queue\nwrites leg", () => {
    expect run_command("report bot -", input: "0 publish eye\n1 start walk\n2 publish leg").stdout
      .starts_with("Findings\n  none\n\nReaction time")
  })
}

test "a robot that has stopped reacting is reported" with scenarios {
  input = List
    .filled_by(110, n => {
      if n < 10 { answered(n * 100, n * 100 + 1) } else { "{n * 100}e-3 publish camera\n" }
    })
    .join("")

  expected = """
    Findings
      stalled     camera -> wheels: 100 of 110 samples got no answer. The first is
                  camera #11, which had waited 9900.000 ms when the trace ended.

    Reaction time, from a sample to the first command that reflects it (ms)
      route             answered  unanswered    min  median    p95    max
      camera -> wheels        10         100  5.000   5.000  5.000  5.000
    """

  with_robot(driver, () => {
    expect run_command("report bot -", input: input).stdout.starts_with(expected)
  })
}

test "a finding's counts have commas, and a table's have none" with scenarios {
  input = "0 publish s\n".repeat(1002) + "0.001 start h\n0.005 publish m\n0.005 end h\n"
  with_robot("sensor s\nmotor m\nhandler h\n  reads s queue 1\n  writes m\n", () => {
    printed = run_command("report bot -", input: input).stdout.lines()
    expect printed[1] == "  dropped     s -> h: 1,001 of 1,002 messages fell out of a full queue."
    expect printed.last()
      == "  s -> h       1002     1            0     1001        0       0      0"
  })
}

test "explain takes a motor and the number of one of its commands" with scenarios {
  with_rover(() => {
    expect run_command("explain rover trace wheels 24").stdout
      .starts_with("wheels #24 was published at 0.588 s.")
    expect run_command("explain rover trace path 1")
      == refusal(2, "the description has no motor path")
    for number in [0, 25] {
      expect run_command("explain rover trace wheels {number}")
        == refusal(2, "there's no wheels #{number}: it got 24 commands, counted from 1")
    }
  })
}

test "the details come out as CSV" with scenarios {
  with_rover(() => {
    expect run_command("readings rover trace").stdout
      .lines()
      .has("wheels,18,0.438,camera,6,0.250,188.000000,true,true")
    expect run_command("deliveries rover trace").stdout
      .lines()
      .has("camera,7,0.300,detect,dropped,")
  })
}

test "the longest possible age doesn't overflow" with scenarios {
  end = "9223372036.854775807"
  input = "0 publish imu\n{end} start drive\n" + "{end} publish wheels\n".repeat(3)
  with_rover(() => {
    for arguments in ["report rover -", "explain rover - wheels 3"] {
      expect run_command(arguments, input: input).stdout
        .contains("9223372036854.776   0.000    0.000")
    }
  })
}

test "a handler that's dead from the start is reported" with scenarios {
  description = """
    sensor camera
    sensor imu
    motor wheels
    motor head
    handler avoid
      reads camera newest
      writes brake
    handler look
      reads camera newest
      writes head
    handler log
      reads imu all
    handler drive
      reads imu newest
      reads brake newest
      writes wheels
    """

  lines = """
    0.000 end log
    0.000 publish camera; 0.001 publish imu
    0.002 start look; 0.004 publish head; 0.004 end look
    0.005 start drive; 0.007 publish wheels; 0.007 end drive
    """

  expected = """
    Findings
      starved     brake -> drive: 1 of 1 run got nothing, as its topic had no
                  messages.
      idle        avoid: it never ran.

    Reaction time, from a sample to the first command that reflects it (ms)
      route           answered  unanswered    min  median    p95    max
      camera -> head         1           0  4.000   4.000  4.000  4.000
      imu -> wheels          1           0  6.000   6.000  6.000  6.000

    Age of the oldest reading behind each command (ms)
      route           commands  stale    min  median    p95    max  worst
      camera -> head         1      -  4.000   4.000  4.000  4.000     #1
      imu -> wheels          1      -  6.000   6.000  6.000  6.000     #1

    Where that age accumulated: camera -> head (mean ms)
      input           unread  reused  running  total
      camera -> look   2.000   0.000    2.000  4.000

    Where that age accumulated: imu -> wheels (mean ms)
      input         unread  reused  running  total
      imu -> drive   4.000   0.000    2.000  6.000

    What became of each message (reused and empty count runs)
      input            delivered  used  overwritten  dropped  waiting  reused  empty
      camera -> avoid          1     0            0        0        1       0      0
      camera -> look           1     1            0        0        0       0      0
      imu -> log               1     0            0        0        1       0      0
      imu -> drive             1     1            0        0        0       0      0
      brake -> drive           0     0            0        0        0       0      1
    """

  expect_output("report bot trace", description, lines, expected)
}

test "timer advice counts each message of a batch, and no held one" with scenarios {
  description = """
    sensor imu
    sensor gps
    motor wheels
    handler fuse timer
      reads imu all
      reads gps queue hold
      writes wheels
    """

  lines = """
    0.000 start fuse; 0.001 publish wheels; 0.001 end fuse
    0.010 publish imu; 0.012 publish imu; 0.095 publish gps
    0.100 start fuse; 0.101 publish wheels; 0.101 end fuse
    0.110 publish imu; 0.112 publish imu
    0.200 start fuse; 0.201 publish wheels; 0.201 end fuse
    0.210 publish imu; 0.212 publish imu; 0.295 publish gps
    0.300 start fuse; 0.301 publish wheels; 0.301 end fuse
    0.310 publish imu; 0.312 publish imu
    0.400 start fuse; 0.401 publish wheels; 0.401 end fuse
    """

  expected = """
    Findings
      phase       imu -> fuse: messages arrive at a bad point in the timer's 100.000
                  ms period. Firing it 88.000 ms earlier would cut their mean wait
                  by about 88.000 ms. It would add about 12.000 ms at gps -> fuse.
      blind       wheels: 1 of 5 commands used no reading at all.

    Reaction time, from a sample to the first command that reflects it (ms)
      route          answered  unanswered     min  median     p95     max
      imu -> wheels         8           0  89.000  89.000  91.000  91.000
      gps -> wheels         2           0   6.000   6.000   6.000   6.000

    Age of the oldest reading behind each command (ms)
      route          commands  stale     min  median      p95      max  worst
      imu -> wheels         4      -  91.000  91.000   91.000   91.000     #2
      gps -> wheels         4      -   6.000   6.000  106.000  106.000     #3

    Where that age accumulated: imu -> wheels (mean ms)
      input        unread  reused  running   total
      imu -> fuse  90.000   0.000    1.000  91.000

    Where that age accumulated: gps -> wheels (mean ms)
      input        unread  reused  running   total
      gps -> fuse   5.000  50.000    1.000  56.000

    What became of each message (reused and empty count runs)
      input        delivered  used  overwritten  dropped  waiting  reused  empty
      imu -> fuse          8     8            0        0        0       0      1
      gps -> fuse          2     2            0        0        0       2      1
    """

  expect_output("report bot trace", description, lines, expected)
}

test "a loop that's fed by a run from before the trace has incomplete commands" with scenarios {
  description = """
    sensor goal
    motor wheels
    handler clock
      writes tick
    handler plan
      reads goal newest
      reads tick newest
      reads path newest
      writes path
      writes wheels
    """

  lines = """
    0.000 publish goal; 0.010 publish tick
    0.010 start plan; 0.010 publish path; 0.010 publish wheels; 0.010 end plan
    0.020 publish tick
    0.020 start plan; 0.020 publish path; 0.020 publish wheels; 0.020 end plan
    0.030 publish tick
    0.030 start plan; 0.030 publish path; 0.030 publish wheels; 0.030 end plan
    0.040 publish tick
    0.040 start plan; 0.040 publish path; 0.040 publish wheels; 0.040 end plan
    """

  expected = """
    motor,command,sent_s,sensor,sample,sampled_s,age_ms,stale,complete
    wheels,1,0.010,goal,1,0.000,10.000000,false,false
    wheels,2,0.020,goal,1,0.000,20.000000,false,false
    wheels,3,0.030,goal,1,0.000,30.000000,false,false
    wheels,4,0.040,goal,1,0.000,40.000000,false,false
    """

  expect_output("readings bot trace", description, lines, expected)
}

test "a planner that looks over its past commands lists each goal once" with scenarios {
  description = """
    sensor goal
    motor wheels
    handler plan
      reads goal newest
      reads wheels all
      writes path
    handler smooth
      reads path newest
      reads speed newest
      writes speed
    handler drive
      reads speed newest
      writes wheels
    """

  lines = """
    0.000 publish goal
    0.000 start plan; 0.000 publish path; 0.000 end plan
    0.000 start smooth; 0.000 publish speed; 0.000 end smooth
    0.000 start drive; 0.000 publish wheels; 0.000 end drive
    0.010 start smooth; 0.010 publish speed; 0.010 end smooth
    0.010 start drive; 0.010 publish wheels; 0.010 end drive
    0.020 start plan; 0.020 publish path; 0.020 end plan
    0.020 start smooth; 0.020 publish speed; 0.020 end smooth
    0.020 start drive; 0.020 publish wheels; 0.020 end drive
    0.030 start smooth; 0.030 publish speed; 0.030 end smooth
    0.030 start drive; 0.030 publish wheels; 0.030 end drive
    0.040 publish goal
    0.040 start plan; 0.040 publish path; 0.040 end plan
    0.040 start smooth; 0.040 publish speed; 0.040 end smooth
    0.040 start drive; 0.040 publish wheels; 0.040 end drive
    0.050 start smooth; 0.050 publish speed; 0.050 end smooth
    0.050 start drive; 0.050 publish wheels; 0.050 end drive
    """

  expected = """
    motor,command,sent_s,sensor,sample,sampled_s,age_ms,stale,complete
    wheels,1,0.000,goal,1,0.000,0.000000,false,true
    wheels,2,0.010,goal,1,0.000,10.000000,false,true
    wheels,3,0.020,goal,1,0.000,20.000000,false,true
    wheels,4,0.030,goal,1,0.000,30.000000,false,true
    wheels,5,0.040,goal,1,0.000,40.000000,false,true
    wheels,5,0.040,goal,2,0.040,0.000000,false,true
    wheels,6,0.050,goal,1,0.000,50.000000,false,true
    wheels,6,0.050,goal,2,0.040,10.000000,false,true
    """

  expect_output("readings bot trace", description, lines, expected)
}

test "a wait outside a loop is listed below the loop's wait that feeds it" with scenarios {
  description = """
    sensor imu
    motor wheels
    handler filter
      reads imu queue
      reads bias newest
      writes pose
    handler calibrate
      reads pose newest
      writes bias
    handler park
      reads pose newest
      writes wheels
    handler drive
      reads pose newest
      writes wheels
    """

  lines = """
    0.000 publish imu
    0.010 start filter; 0.011 publish pose; 0.011 end filter
    0.020 start calibrate; 0.021 publish bias; 0.021 end calibrate
    0.030 start filter; 0.031 publish pose; 0.031 end filter
    0.040 start park; 0.041 publish wheels park; 0.041 end park
    0.050 start calibrate; 0.051 publish bias; 0.051 end calibrate
    0.060 start filter; 0.061 publish pose; 0.061 end filter
    0.070 start drive; 0.071 publish wheels drive; 0.071 end drive
    """

  expected = """
    Findings
      none

    Reaction time, from a sample to the first command that reflects it (ms)
      route          answered  unanswered     min  median     p95     max
      imu -> wheels         1           0  41.000  41.000  41.000  41.000

    Age of the oldest reading behind each command (ms)
      route          commands  stale     min  median     p95     max  worst
      imu -> wheels         2      -  41.000  41.000  71.000  71.000     #2

    Where that age accumulated: imu -> wheels (mean ms)
      input              unread  reused  running   total
      imu -> filter      10.000   0.000    1.000  11.000
      pose -> calibrate  18.500   0.000    1.500  20.000
      bias -> filter     13.500   0.000    1.500  15.000
      pose -> park        4.500   0.000    0.500   5.000
      pose -> drive       4.500   0.000    0.500   5.000
      total              51.000   0.000    5.000  56.000

    What became of each message (reused and empty count runs)
      input              delivered  used  overwritten  dropped  waiting  reused  empty
      imu -> filter              1     1            0        0        0       0      2
      bias -> filter             2     2            0        0        0       0      1
      pose -> calibrate          3     2            0        0        1       0      0
      pose -> park               3     1            1        0        1       0      0
      pose -> drive              3     1            2        0        0       0      0
    """

  expect_output("report bot trace", description, lines, expected)
}

test "a report names the commands that are incomplete, and the motors that are silent"
    with scenarios {
  description = """
    sensor camera
    motor wheels
    motor horn
    handler locate
      writes map
    handler drive
      reads camera newest
      reads map queue
      writes wheels
      writes horn
    """

  lines = """
    0.000 publish map; 0.001 end locate
    0.002 publish camera
    0.005 start drive; 0.007 publish wheels; 0.007 end drive
    0.015 start drive; 0.017 publish wheels
    """

  expected = """
    Findings
      incomplete  wheels: 1 of 2 commands may have used older readings than are
                  shown, by way of a run that began before the trace.
      silent      horn: it got no commands.

    Reaction time, from a sample to the first command that reflects it (ms)
      route             answered  unanswered    min  median    p95    max
      camera -> wheels         1           0  5.000   5.000  5.000  5.000

    Age of the oldest reading behind each command (ms)
      route             commands  stale    min  median     p95     max  worst
      camera -> wheels         2      -  5.000   5.000  15.000  15.000     #2

    Where that age accumulated: camera -> wheels (mean ms)
      input            unread  reused  running   total
      camera -> drive   3.000   5.000    2.000  10.000

    What became of each message (reused and empty count runs)
      input            delivered  used  overwritten  dropped  waiting  reused  empty
      camera -> drive          1     1            0        0        0       1      0
      map -> drive             1     1            0        0        0       0      1
    """

  expect_output("report bot trace", description, lines, expected)
}

test "explain says when a command's readings are unknown" with scenarios {
  expected = """
    wheels #1 was published at 0.004 s.

    It rests on a run that began before the trace, whose readings are unknown.

    No reading in the trace led to it.
    """

  expect_output("explain bot trace wheels 1", lone_camera(""), joined_late, expected)
}

test "explain counts a command from before the trace, and refuses one past the last"
    with scenarios {
  with_robot(lone_camera(""), () => {
    expect run_command("explain bot - wheels 3", input: joined_late.replace(";", "\n"))
      == refusal(2, "there's no wheels #3: it got 2 commands, counted from 1")
  })
}
