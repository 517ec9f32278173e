// Robots with feedback loops.
import server/scenarios
import /src/main { expect_output }

test "a loop that's fed by a run from before the trace has incomplete commands" with scenarios {
  description = """
    sensor goal
    motor wheels
    handler clock
      writes tick
    handler plan
      reads goal newest
      reads tick newest
      reads path newest
      writes path
      writes wheels
    """

  lines = """
    0.000 publish goal; 0.010 publish tick
    0.010 start plan; 0.010 publish path; 0.010 publish wheels; 0.010 end plan
    0.020 publish tick
    0.020 start plan; 0.020 publish path; 0.020 publish wheels; 0.020 end plan
    0.030 publish tick
    0.030 start plan; 0.030 publish path; 0.030 publish wheels; 0.030 end plan
    0.040 publish tick
    0.040 start plan; 0.040 publish path; 0.040 publish wheels; 0.040 end plan
    """

  expected = """
    motor,command,sent_s,sensor,sample,sampled_s,age_ms,stale,complete
    wheels,1,0.010,goal,1,0.000,10.000000,false,false
    wheels,2,0.020,goal,1,0.000,20.000000,false,false
    wheels,3,0.030,goal,1,0.000,30.000000,false,false
    wheels,4,0.040,goal,1,0.000,40.000000,false,false
    """

  expect_output("readings bot trace", description, lines, expected)
}

test "a planner that looks over its past commands lists each goal once" with scenarios {
  description = """
    sensor goal
    motor wheels
    handler plan
      reads goal newest
      reads wheels all
      writes path
    handler smooth
      reads path newest
      reads speed newest
      writes speed
    handler drive
      reads speed newest
      writes wheels
    """

  lines = """
    0.000 publish goal
    0.000 start plan; 0.000 publish path; 0.000 end plan
    0.000 start smooth; 0.000 publish speed; 0.000 end smooth
    0.000 start drive; 0.000 publish wheels; 0.000 end drive
    0.010 start smooth; 0.010 publish speed; 0.010 end smooth
    0.010 start drive; 0.010 publish wheels; 0.010 end drive
    0.020 start plan; 0.020 publish path; 0.020 end plan
    0.020 start smooth; 0.020 publish speed; 0.020 end smooth
    0.020 start drive; 0.020 publish wheels; 0.020 end drive
    0.030 start smooth; 0.030 publish speed; 0.030 end smooth
    0.030 start drive; 0.030 publish wheels; 0.030 end drive
    0.040 publish goal
    0.040 start plan; 0.040 publish path; 0.040 end plan
    0.040 start smooth; 0.040 publish speed; 0.040 end smooth
    0.040 start drive; 0.040 publish wheels; 0.040 end drive
    0.050 start smooth; 0.050 publish speed; 0.050 end smooth
    0.050 start drive; 0.050 publish wheels; 0.050 end drive
    """

  expected = """
    motor,command,sent_s,sensor,sample,sampled_s,age_ms,stale,complete
    wheels,1,0.000,goal,1,0.000,0.000000,false,true
    wheels,2,0.010,goal,1,0.000,10.000000,false,true
    wheels,3,0.020,goal,1,0.000,20.000000,false,true
    wheels,4,0.030,goal,1,0.000,30.000000,false,true
    wheels,5,0.040,goal,1,0.000,40.000000,false,true
    wheels,5,0.040,goal,2,0.040,0.000000,false,true
    wheels,6,0.050,goal,1,0.000,50.000000,false,true
    wheels,6,0.050,goal,2,0.040,10.000000,false,true
    """

  expect_output("readings bot trace", description, lines, expected)
}

test "a wait outside a loop is listed below the loop's wait that feeds it" with scenarios {
  description = """
    sensor imu
    motor wheels
    handler filter
      reads imu queue
      reads bias newest
      writes pose
    handler calibrate
      reads pose newest
      writes bias
    handler park
      reads pose newest
      writes wheels
    handler drive
      reads pose newest
      writes wheels
    """

  lines = """
    0.000 publish imu
    0.010 start filter; 0.011 publish pose; 0.011 end filter
    0.020 start calibrate; 0.021 publish bias; 0.021 end calibrate
    0.030 start filter; 0.031 publish pose; 0.031 end filter
    0.040 start park; 0.041 publish wheels park; 0.041 end park
    0.050 start calibrate; 0.051 publish bias; 0.051 end calibrate
    0.060 start filter; 0.061 publish pose; 0.061 end filter
    0.070 start drive; 0.071 publish wheels drive; 0.071 end drive
    """

  expected = """
    Findings
      none

    Reaction time, from a sample to the first command that reflects it (ms)
      route          answered  unanswered     min  median     p95     max
      imu -> wheels         1           0  41.000  41.000  41.000  41.000

    Age of the oldest reading behind each command (ms)
      route          commands  stale     min  median     p95     max  worst
      imu -> wheels         2      -  41.000  41.000  71.000  71.000     #2

    Where that age accumulated: imu -> wheels (mean ms)
      input              unread  reused  running   total
      imu -> filter      10.000   0.000    1.000  11.000
      pose -> calibrate  18.500   0.000    1.500  20.000
      bias -> filter     13.500   0.000    1.500  15.000
      pose -> park        4.500   0.000    0.500   5.000
      pose -> drive       4.500   0.000    0.500   5.000
      total              51.000   0.000    5.000  56.000

    What became of each message (reused and empty count runs)
      input              delivered  used  overwritten  dropped  waiting  reused  empty
      imu -> filter              1     1            0        0        0       0      2
      bias -> filter             2     2            0        0        0       0      1
      pose -> calibrate          3     2            0        0        1       0      0
      pose -> park               3     1            1        0        1       0      0
      pose -> drive              3     1            2        0        0       0      0
    """

  expect_output("report bot trace", description, lines, expected)
}
