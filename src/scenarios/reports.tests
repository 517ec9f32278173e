// How a report shows the findings that have no file of their own here.
import server/scenarios { run_command }
import /src/main { answered, driver, expect_output, with_robot }

test "a robot that has stopped reacting is reported" with scenarios {
  input = List
    .filled_by(110, n => {
      if n < 10 { answered(n * 100, n * 100 + 1) } else { "{n * 100}e-3 publish camera\n" }
    })
    .join("")

  expected = """
    Findings
      stalled     camera -> wheels: 100 of 110 samples got no answer. The first is
                  camera #11, which had waited 9900.000 ms when the trace ended.

    Reaction time, from a sample to the first command that reflects it (ms)
      route             answered  unanswered    min  median    p95    max
      camera -> wheels        10         100  5.000   5.000  5.000  5.000
    """

  with_robot(driver, () => {
    expect run_command("report bot -", input: input).stdout.starts_with(expected)
  })
}

test "timer advice counts each message of a batch, and no held one" with scenarios {
  description = """
    sensor imu
    sensor gps
    motor wheels
    handler fuse timer
      reads imu all
      reads gps queue hold
      writes wheels
    """

  lines = """
    0.000 start fuse; 0.001 publish wheels; 0.001 end fuse
    0.010 publish imu; 0.012 publish imu; 0.095 publish gps
    0.100 start fuse; 0.101 publish wheels; 0.101 end fuse
    0.110 publish imu; 0.112 publish imu
    0.200 start fuse; 0.201 publish wheels; 0.201 end fuse
    0.210 publish imu; 0.212 publish imu; 0.295 publish gps
    0.300 start fuse; 0.301 publish wheels; 0.301 end fuse
    0.310 publish imu; 0.312 publish imu
    0.400 start fuse; 0.401 publish wheels; 0.401 end fuse
    """

  expected = """
    Findings
      phase       imu -> fuse: messages arrive at a bad point in the timer's 100.000
                  ms period. Firing it 88.000 ms earlier would cut their mean wait
                  by about 88.000 ms. It would add about 12.000 ms at gps -> fuse.
      blind       wheels: 1 of 5 commands used no reading at all.

    Reaction time, from a sample to the first command that reflects it (ms)
      route          answered  unanswered     min  median     p95     max
      imu -> wheels         8           0  89.000  89.000  91.000  91.000
      gps -> wheels         2           0   6.000   6.000   6.000   6.000

    Age of the oldest reading behind each command (ms)
      route          commands  stale     min  median      p95      max  worst
      imu -> wheels         4      -  91.000  91.000   91.000   91.000     #2
      gps -> wheels         4      -   6.000   6.000  106.000  106.000     #3

    Where that age accumulated: imu -> wheels (mean ms)
      input        unread  reused  running   total
      imu -> fuse  90.000   0.000    1.000  91.000

    Where that age accumulated: gps -> wheels (mean ms)
      input        unread  reused  running   total
      gps -> fuse   5.000  50.000    1.000  56.000

    What became of each message (reused and empty count runs)
      input        delivered  used  overwritten  dropped  waiting  reused  empty
      imu -> fuse          8     8            0        0        0       0      1
      gps -> fuse          2     2            0        0        0       2      1
    """

  expect_output("report bot trace", description, lines, expected)
}

test "a handler that's dead from the start is reported" with scenarios {
  description = """
    sensor camera
    sensor imu
    motor wheels
    motor head
    handler avoid
      reads camera newest
      writes brake
    handler look
      reads camera newest
      writes head
    handler log
      reads imu all
    handler drive
      reads imu newest
      reads brake newest
      writes wheels
    """

  lines = """
    0.000 end log
    0.000 publish camera; 0.001 publish imu
    0.002 start look; 0.004 publish head; 0.004 end look
    0.005 start drive; 0.007 publish wheels; 0.007 end drive
    """

  expected = """
    Findings
      starved     brake -> drive: 1 of 1 run got nothing, as its topic had no
                  messages.
      idle        avoid: it never ran.

    Reaction time, from a sample to the first command that reflects it (ms)
      route           answered  unanswered    min  median    p95    max
      camera -> head         1           0  4.000   4.000  4.000  4.000
      imu -> wheels          1           0  6.000   6.000  6.000  6.000

    Age of the oldest reading behind each command (ms)
      route           commands  stale    min  median    p95    max  worst
      camera -> head         1      -  4.000   4.000  4.000  4.000     #1
      imu -> wheels          1      -  6.000   6.000  6.000  6.000     #1

    Where that age accumulated: camera -> head (mean ms)
      input           unread  reused  running  total
      camera -> look   2.000   0.000    2.000  4.000

    Where that age accumulated: imu -> wheels (mean ms)
      input         unread  reused  running  total
      imu -> drive   4.000   0.000    2.000  6.000

    What became of each message (reused and empty count runs)
      input            delivered  used  overwritten  dropped  waiting  reused  empty
      camera -> avoid          1     0            0        0        1       0      0
      camera -> look           1     1            0        0        0       0      0
      imu -> log               1     0            0        0        1       0      0
      imu -> drive             1     1            0        0        0       0      0
      brake -> drive           0     0            0        0        0       0      1
    """

  expect_output("report bot trace", description, lines, expected)
}

test "a report names the commands that are incomplete, and the motors that are silent"
    with scenarios {
  description = """
    sensor camera
    motor wheels
    motor horn
    handler locate
      writes map
    handler drive
      reads camera newest
      reads map queue
      writes wheels
      writes horn
    """

  lines = """
    0.000 publish map; 0.001 end locate
    0.002 publish camera
    0.005 start drive; 0.007 publish wheels; 0.007 end drive
    0.015 start drive; 0.017 publish wheels
    """

  expected = """
    Findings
      incomplete  wheels: 1 of 2 commands may have used older readings than are
                  shown, by way of a run that began before the trace.
      silent      horn: it got no commands.

    Reaction time, from a sample to the first command that reflects it (ms)
      route             answered  unanswered    min  median    p95    max
      camera -> wheels         1           0  5.000   5.000  5.000  5.000

    Age of the oldest reading behind each command (ms)
      route             commands  stale    min  median     p95     max  worst
      camera -> wheels         2      -  5.000   5.000  15.000  15.000     #2

    Where that age accumulated: camera -> wheels (mean ms)
      input            unread  reused  running   total
      camera -> drive   3.000   5.000    2.000  10.000

    What became of each message (reused and empty count runs)
      input            delivered  used  overwritten  dropped  waiting  reused  empty
      camera -> drive          1     1            0        0        0       1      0
      map -> drive             1     1            0        0        0       0      1
    """

  expect_output("report bot trace", description, lines, expected)
}

test "a finding's counts have commas, and a table's have none" with scenarios {
  input = "0 publish s\n".repeat(1002) + "0.001 start h\n0.005 publish m\n0.005 end h\n"
  with_robot("sensor s\nmotor m\nhandler h\n  reads s queue 1\n  writes m\n", () => {
    printed = run_command("report bot -", input: input).stdout.lines()
    expect printed[1] == "  dropped     s -> h: 1,001 of 1,002 messages fell out of a full queue."
    expect printed.last()
      == "  s -> h       1002     1            0     1001        0       0      0"
  })
}
