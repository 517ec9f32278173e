// How far apart the readings were that a run combined.
import server/scenarios
import /src/main { expect_output }

test "the skew between a run's sensors is reported" with scenarios {
  description = """
    sensor camera
    sensor imu
    motor wheels
    handler detect timer skew 1ms
      reads camera queue
      writes objects
    handler fuse skew 30ms
      reads objects newest
      reads imu all
      writes wheels
    """

  lines = """
    0.000 publish imu
    0.002 start fuse; 0.003 publish wheels; 0.003 end fuse
    0.005 publish camera
    0.006 start detect; 0.015 publish objects; 0.015 end detect
    0.015 publish imu
    0.020 start fuse; 0.021 publish wheels; 0.021 end fuse
    0.025 publish imu; 0.035 publish imu
    0.040 start fuse; 0.041 publish wheels; 0.041 end fuse
    0.045 publish imu; 0.055 publish imu
    0.058 start fuse; 0.059 publish wheels; 0.059 end fuse
    0.060 publish imu; 0.065 publish camera
    0.066 start detect; 0.075 publish objects; 0.075 end detect
    0.080 start fuse; 0.081 publish wheels; 0.081 end fuse
    0.100 start fuse; 0.101 publish wheels; 0.101 end fuse
    0.115 publish imu
    0.120 start fuse; 0.121 publish wheels; 0.121 end fuse
    """

  expected = """
    Findings
      skew        fuse: 2 of 5 runs combined readings over 30.000 ms apart. The
                  worst had camera #1 and imu #6, 50.000 ms apart.

    Reaction time, from a sample to the first command that reflects it (ms)
      route             answered  unanswered     min  median     p95     max
      camera -> wheels         2           0  16.000  16.000  16.000  16.000
      imu -> wheels            8           0   3.000   6.000  21.000  21.000

    Age of the oldest reading behind each command (ms)
      route             commands  stale     min  median     p95     max  worst
      camera -> wheels         6      -  16.000  36.000  56.000  56.000     #7
      imu -> wheels            6      -   3.000   6.000  21.000  21.000     #5

    Where that age accumulated: camera -> wheels (mean ms)
      input             unread  reused  running   total
      camera -> detect   1.000   0.000    9.000  10.000
      objects -> fuse    5.000  19.667    1.000  25.667
      total              6.000  19.667   10.000  35.667

    Where that age accumulated: imu -> wheels (mean ms)
      input        unread  reused  running   total
      imu -> fuse  10.000   0.000    1.000  11.000

    Skew between the sensors that a run combined (ms)
      handler  runs  over    min  median     p95     max
      fuse        5     2  5.000  30.000  50.000  50.000

    What became of each message (reused and empty count runs)
      input             delivered  used  overwritten  dropped  waiting  reused  empty
      camera -> detect          2     2            0        0        0       0      0
      objects -> fuse           2     2            0        0        0       4      1
      imu -> fuse               8     8            0        0        0       0      1
    """

  expect_output("report bot trace", description, lines, expected)
}

test "a skew is between when its readings were taken" with scenarios {
  description = """
    sensor camera lag 40ms
    sensor imu lag 0ms
    motor wheels
    handler map skew 30ms
      reads camera newest
      reads imu newest
    handler drive
      reads imu newest
      writes wheels
    """

  lines = """
    1.000 publish imu
    1.001 start drive; 1.002 publish wheels; 1.002 end drive
    1.040 publish camera
    1.041 start map; 1.045 end map
    1.100 publish imu
    1.101 start drive; 1.102 publish wheels; 1.102 end drive
    1.105 publish camera
    1.106 start map; 1.110 end map
    1.200 publish imu
    1.201 start drive; 1.202 publish wheels; 1.202 end drive
    1.270 publish camera
    1.271 start map; 1.275 end map
    """

  expected = """
    Findings
      skew        map: 1 of 3 runs combined readings over 30.000 ms apart. The worst
                  had camera #2 and imu #2, 35.000 ms apart.
      unused      camera: no reading reached a motor.
    
    Reaction time, from a sample to the first command that reflects it (ms)
      route          answered  unanswered    min  median    p95    max
      imu -> wheels         3           0  2.000   2.000  2.000  2.000
    
    Age of the oldest reading behind each command (ms)
      route          commands  stale    min  median    p95    max  worst
      imu -> wheels         3      -  2.000   2.000  2.000  2.000     #1
    
    Where that age accumulated: imu -> wheels (mean ms)
      input         unread  reused  running  total
      imu -> drive   1.000   0.000    1.000  2.000
    
    Skew between the sensors that a run combined (ms)
      handler  runs  over    min  median     p95     max
      map         3     1  0.000  30.000  35.000  35.000
    
    What became of each message (reused and empty count runs)
      input          delivered  used  overwritten  dropped  waiting  reused  empty
      camera -> map          3     3            0        0        0       0      0
      imu -> map             3     3            0        0        0       0      0
      imu -> drive           3     3            0        0        0       0      0
    """

  expect_output("report bot trace", description, lines, expected)
}
