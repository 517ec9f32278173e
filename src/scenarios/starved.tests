// Which empty runs make an input starved.
import server/scenarios
import /src/main { expect_output }

test "runs that were refused a held message for its age are reported, even if messages resume"
    with scenarios {
  description = """
    sensor imu
    sensor gps stale 1s lag 100ms
    motor wheels
    handler fuse skew 1s
      reads imu all
      reads gps queue hold 500ms
      writes wheels
    """

  lines = """
    0.045 publish imu
    0.050 start fuse; 0.051 publish wheels; 0.051 end fuse
    0.100 publish gps; 0.145 publish imu
    0.150 start fuse; 0.151 publish wheels; 0.151 end fuse
    0.595 publish imu
    0.600 start fuse; 0.601 publish wheels; 0.601 end fuse
    0.605 publish imu
    0.610 start fuse; 0.611 publish wheels; 0.611 end fuse
    0.995 publish imu
    1.000 start fuse; 1.001 publish wheels; 1.001 end fuse
    1.300 publish gps; 1.345 publish imu
    1.350 start fuse; 1.351 publish wheels; 1.351 end fuse
    1.895 publish imu
    1.900 start fuse; 1.901 publish wheels; 1.901 end fuse
    """

  expected = """
    Findings
      starved     gps -> fuse: 3 of 7 runs got nothing, as the held message was over
                  500.000 ms old.

    Reaction time, from a sample to the first command that reflects it (ms)
      route          answered  unanswered      min   median      p95      max
      imu -> wheels         7           0    6.000    6.000    6.000    6.000
      gps -> wheels         2           0  151.000  151.000  151.000  151.000

    Age of the oldest reading behind each command (ms)
      route          commands  stale      min   median      p95      max  worst
      imu -> wheels         7      -    6.000    6.000    6.000    6.000     #1
      gps -> wheels         3      0  151.000  151.000  601.000  601.000     #3

    Where that age accumulated: imu -> wheels (mean ms)
      input        unread  reused  running  total
      imu -> fuse   5.000   0.000    1.000  6.000

    Where that age accumulated: gps -> wheels (mean ms)
      input        unread   reused  running    total
      gps lag           -        -        -  100.000
      gps -> fuse  50.000  150.000    1.000  201.000
      total        50.000  150.000    1.000  301.000

    Skew between the sensors that a run combined (ms)
      handler  runs  over      min   median      p95      max
      fuse        3     0  145.000  145.000  595.000  595.000

    What became of each message (reused and empty count runs)
      input        delivered  used  overwritten  dropped  waiting  reused  empty
      imu -> fuse          7     7            0        0        0       0      0
      gps -> fuse          2     2            0        0        0       1      4
    """

  expect_output("report bot trace", description, lines, expected)
}

test "a link that never worked is reported" with scenarios {
  description = """
    sensor lidar stale 200ms
    sensor odom
    motor wheels
    motor horn
    handler avoid
      reads lidar queue
      writes obstacles
    handler warn
      reads lidar newest
      writes horn
    handler drive
      reads odom newest
      reads obstacles newest
      writes wheels
    """

  lines = """
    0.000 publish lidar; 0.000 publish odom
    0.001 start avoid; 0.002 end avoid
    0.002 start warn; 0.003 publish horn; 0.003 end warn
    0.005 start drive; 0.006 publish wheels; 0.006 end drive
    0.100 publish lidar; 0.100 publish odom
    0.101 start avoid; 0.102 end avoid
    0.102 start warn; 0.103 publish horn; 0.103 end warn
    0.105 start drive; 0.106 publish wheels; 0.106 end drive
    0.200 publish lidar; 0.200 publish odom
    0.201 start avoid; 0.202 end avoid
    0.202 start warn; 0.203 publish horn; 0.203 end warn
    0.205 start drive; 0.206 publish wheels; 0.206 end drive
    """

  expected = """
    Findings
      starved     obstacles -> drive: 3 of 3 runs got nothing, as its topic had no
                  messages.

    Reaction time, from a sample to the first command that reflects it (ms)
      route           answered  unanswered    min  median    p95    max
      lidar -> horn          3           0  3.000   3.000  3.000  3.000
      odom -> wheels         3           0  6.000   6.000  6.000  6.000

    Age of the oldest reading behind each command (ms)
      route           commands  stale    min  median    p95    max  worst
      lidar -> horn          3      0  3.000   3.000  3.000  3.000     #1
      odom -> wheels         3      -  6.000   6.000  6.000  6.000     #1

    Where that age accumulated: lidar -> horn (mean ms)
      input          unread  reused  running  total
      lidar -> warn   2.000   0.000    1.000  3.000

    Where that age accumulated: odom -> wheels (mean ms)
      input          unread  reused  running  total
      odom -> drive   5.000   0.000    1.000  6.000

    What became of each message (reused and empty count runs)
      input               delivered  used  overwritten  dropped  waiting  reused  empty
      lidar -> avoid              3     3            0        0        0       0      0
      lidar -> warn               3     3            0        0        0       0      0
      odom -> drive               3     3            0        0        0       0      0
      obstacles -> drive          0     0            0        0        0       0      3
    """

  expect_output("report bot trace", description, lines, expected)
}

test "no other empty run is starved, and nor is a handler that never started" with scenarios {
  description = """
    sensor odom
    sensor map
    sensor gps
    sensor bump
    motor wheels
    handler drive
      reads odom queue
      reads map newest
      reads gps all hold
      reads bump queue
      writes wheels
    handler check
      writes fault
    handler alarm
      reads fault queue
    """

  lines = """
    0.098 publish odom
    0.100 start drive; 0.101 publish wheels; 0.101 end drive
    0.150 publish map; 0.150 publish gps; 0.150 publish bump; 0.198 publish odom
    0.200 start drive; 0.201 publish wheels; 0.201 end drive
    0.300 start check; 0.301 end check
    4.998 publish odom
    5.000 start drive; 5.001 publish wheels; 5.001 end drive
    """

  expected = """
    Findings
      idle        alarm: it never ran.

    Reaction time, from a sample to the first command that reflects it (ms)
      route           answered  unanswered     min  median     p95     max
      odom -> wheels         3           0   3.000   3.000   3.000   3.000
      map -> wheels          1           0  51.000  51.000  51.000  51.000
      gps -> wheels          1           0  51.000  51.000  51.000  51.000
      bump -> wheels         1           0  51.000  51.000  51.000  51.000

    Age of the oldest reading behind each command (ms)
      route           commands  stale     min  median       p95       max  worst
      odom -> wheels         3      -   3.000   3.000     3.000     3.000     #1
      map -> wheels          2      -  51.000  51.000  4851.000  4851.000     #3
      gps -> wheels          2      -  51.000  51.000  4851.000  4851.000     #3
      bump -> wheels         1      -  51.000  51.000    51.000    51.000     #2

    Where that age accumulated: odom -> wheels (mean ms)
      input          unread  reused  running  total
      odom -> drive   2.000   0.000    1.000  3.000

    Where that age accumulated: map -> wheels (mean ms)
      input         unread    reused  running     total
      map -> drive  50.000  2400.000    1.000  2451.000

    Where that age accumulated: gps -> wheels (mean ms)
      input         unread    reused  running     total
      gps -> drive  50.000  2400.000    1.000  2451.000

    Where that age accumulated: bump -> wheels (mean ms)
      input          unread  reused  running   total
      bump -> drive  50.000   0.000    1.000  51.000

    What became of each message (reused and empty count runs)
      input           delivered  used  overwritten  dropped  waiting  reused  empty
      odom -> drive           3     3            0        0        0       0      0
      map -> drive            1     1            0        0        0       1      1
      gps -> drive            1     1            0        0        0       1      1
      bump -> drive           1     1            0        0        0       0      2
      fault -> alarm          0     0            0        0        0       0      0
    """

  expect_output("report bot trace", description, lines, expected)
}

test "starved inputs come straight after the skews, in the description's order" with scenarios {
  description = """
    sensor camera
    sensor gps
    sensor bump
    motor wheels
    handler detect
      reads camera queue 1
      writes objects
    handler fuse skew 10ms
      reads objects newest
      reads gps all 5 hold 100ms
      writes wheels
    handler stop
      reads bump queue hold 1s
    """

  lines = """
    0.000 publish camera; 0.001 publish gps; 0.010 publish camera; 0.020 publish camera
    0.025 start detect; 0.026 publish objects; 0.026 end detect
    0.040 start fuse; 0.041 publish wheels; 0.041 end fuse
    0.190 publish camera
    0.195 start detect; 0.196 publish objects; 0.196 end detect
    0.200 start fuse; 0.201 publish wheels; 0.201 end fuse
    0.201 start stop; 0.202 end stop
    """

  expected = """
    Findings
      skew        fuse: 1 of 1 run combined readings over 10.000 ms apart. The worst
                  had gps #1 and camera #3, 19.000 ms apart.
      starved     gps -> fuse: 1 of 2 runs got nothing, as the held message was over
                  100.000 ms old.
      starved     bump -> stop: 1 of 1 run got nothing, as its topic had no
                  messages.
      dropped     camera -> detect: 2 of 4 messages fell out of a full queue.
      unused      bump: no reading reached a motor.

    Reaction time, from a sample to the first command that reflects it (ms)
      route             answered  unanswered     min  median     p95     max
      camera -> wheels         4           0  11.000  21.000  41.000  41.000
      gps -> wheels            1           0  40.000  40.000  40.000  40.000

    Age of the oldest reading behind each command (ms)
      route             commands  stale     min  median     p95     max  worst
      camera -> wheels         2      -  11.000  11.000  21.000  21.000     #1
      gps -> wheels            1      -  40.000  40.000  40.000  40.000     #1

    Where that age accumulated: camera -> wheels (mean ms)
      input             unread  reused  running   total
      camera -> detect   5.000   0.000    1.000   6.000
      objects -> fuse    9.000   0.000    1.000  10.000
      total             14.000   0.000    2.000  16.000

    Where that age accumulated: gps -> wheels (mean ms)
      input        unread  reused  running   total
      gps -> fuse  39.000   0.000    1.000  40.000

    Skew between the sensors that a run combined (ms)
      handler  runs  over     min  median     p95     max
      fuse        1     1  19.000  19.000  19.000  19.000

    What became of each message (reused and empty count runs)
      input             delivered  used  overwritten  dropped  waiting  reused  empty
      camera -> detect          4     2            0        2        0       0      0
      objects -> fuse           2     2            0        0        0       0      0
      gps -> fuse               1     1            0        0        0       0      1
      bump -> stop              0     0            0        0        0       0      1
    """

  expect_output("report bot trace", description, lines, expected)
}
