// What runs get from queues, batches and holds.
import server/scenarios
import /src/main { expect_output }

test "each input has its own fates, and a name with a comma is quoted" with scenarios {
  description = """
    sensor cam,left
    motor wheels
    handler drive
      reads cam,left newest
      writes wheels
    handler log
      reads cam,left queue 2
    """

  lines = """
    0.025 start drive; 0.026 publish wheels; 0.026 end drive
    0.030 start log; 0.031 end log
    0.000 publish cam,left; 0.010 publish cam,left; 0.020 publish cam,left
    0.030 publish cam,left
    """

  expected = """
    topic,message,published_s,handler,fate,unread_ms
    "cam,left",1,0.000,drive,overwritten,
    "cam,left",2,0.010,drive,overwritten,
    "cam,left",3,0.020,drive,used,5.000000
    "cam,left",4,0.030,drive,waiting,
    "cam,left",1,0.000,log,dropped,
    "cam,left",2,0.010,log,used,20.000000
    "cam,left",3,0.020,log,waiting,
    "cam,left",4,0.030,log,waiting,
    """

  expect_output("deliveries bot trace", description, lines, expected)
}

test "a handler that drains its queue uses every message in it" with scenarios {
  description = """
    sensor imu stale 16ms
    motor wheels
    handler fuse timer
      reads imu all 3
      writes wheels
    """

  lines = """
    0.000 publish imu; 0.005 publish imu; 0.010 publish imu; 0.015 publish imu
    0.020 start fuse; 0.020 publish imu; 0.022 publish wheels; 0.022 end fuse
    0.040 publish imu
    0.040 start fuse; 0.042 publish wheels; 0.042 end fuse
    0.060 start fuse; 0.061 publish imu; 0.062 publish wheels; 0.062 end fuse
    """

  expected = """
    Findings
      stale       imu -> wheels: 2 of 2 commands used a reading over 16.000 ms old.
                  The worst is wheels #2, at 22.000 ms.
      dropped     imu -> fuse: 1 of 7 messages fell out of a full queue.
      blind       wheels: 1 of 3 commands used no reading at all.

    Reaction time, from a sample to the first command that reflects it (ms)
      route          answered  unanswered    min  median     p95     max
      imu -> wheels         6           1  2.000  12.000  22.000  22.000

    Age of the oldest reading behind each command (ms)
      route          commands  stale     min  median     p95     max  worst
      imu -> wheels         2      2  17.000  17.000  22.000  22.000     #2

    Where that age accumulated: imu -> wheels (mean ms)
      input        unread  reused  running   total
      imu -> fuse  17.500   0.000    2.000  19.500

    What became of each message (reused and empty count runs)
      input        delivered  used  overwritten  dropped  waiting  reused  empty
      imu -> fuse          7     5            0        1        1       0      1
    """

  expect_output("report bot trace", description, lines, expected)
}

test "each message that a large batch's run publishes has the whole batch behind it"
    with scenarios {
  description = """
    sensor imu stale 23ms
    motor wheels
    handler split
      reads imu all
      writes motion
    handler drive
      reads motion queue
      writes wheels
    """

  lines = """
    0.000 publish imu; 0.001 publish imu; 0.002 publish imu; 0.003 publish imu
    0.004 publish imu; 0.005 publish imu; 0.006 publish imu; 0.007 publish imu
    0.008 publish imu; 0.009 publish imu; 0.010 publish imu; 0.011 publish imu
    0.012 publish imu; 0.013 publish imu; 0.014 publish imu; 0.015 publish imu
    0.016 publish imu; 0.017 publish imu; 0.018 publish imu; 0.019 publish imu
    0.020 start split; 0.021 publish motion; 0.022 publish motion; 0.022 end split
    0.022 start drive; 0.023 publish wheels; 0.023 end drive
    0.030 start drive; 0.031 publish wheels; 0.031 end drive
    """

  expected = """
    Findings
      stale       imu -> wheels: 1 of 2 commands used a reading over 23.000 ms old.
                  The worst is wheels #2, at 31.000 ms.
      backlog     motion -> drive: 1 of 2 used messages had to wait while a run took
                  an older one.

    Reaction time, from a sample to the first command that reflects it (ms)
      route          answered  unanswered    min  median     p95     max
      imu -> wheels        20           0  4.000  13.000  22.000  23.000

    Age of the oldest reading behind each command (ms)
      route          commands  stale     min  median     p95     max  worst
      imu -> wheels         2      1  23.000  23.000  31.000  31.000     #2

    Where that age accumulated: imu -> wheels (mean ms)
      input            unread  reused  running   total
      imu -> split     20.000   0.000    1.500  21.500
      motion -> drive   4.500   0.000    1.000   5.500
      total            24.500   0.000    2.500  27.000

    What became of each message (reused and empty count runs)
      input            delivered  used  overwritten  dropped  waiting  reused  empty
      imu -> split            20    20            0        0        0       0      0
      motion -> drive          2     2            0        0        0       0      0
    """

  expect_output("report bot trace", description, lines, expected)
}

test "a held message counts as reused until it's too old" with scenarios {
  description = """
    sensor gps
    motor wheels
    handler fuse
      reads gps queue 2 hold 50ms
      writes wheels
    """

  lines = """
    0.000 start fuse; 0.001 publish wheels; 0.001 end fuse
    0.010 publish gps
    0.020 start fuse; 0.021 publish wheels; 0.021 end fuse
    0.040 start fuse; 0.041 publish wheels; 0.041 end fuse
    0.045 publish gps; 0.050 publish gps
    0.060 start fuse; 0.061 publish wheels; 0.061 end fuse
    0.080 start fuse; 0.081 publish wheels; 0.081 end fuse
    0.100 start fuse; 0.101 publish wheels; 0.101 end fuse
    0.120 start fuse; 0.121 publish wheels; 0.121 end fuse
    """

  expected = """
    Findings
      starved     gps -> fuse: 1 of 7 runs got nothing, as the held message was over
                  50.000 ms old.
      backlog     gps -> fuse: 1 of 3 used messages had to wait while a run took an
                  older one.
      blind       wheels: 2 of 7 commands used no reading at all.

    Reaction time, from a sample to the first command that reflects it (ms)
      route          answered  unanswered     min  median     p95     max
      gps -> wheels         3           0  11.000  16.000  31.000  31.000

    Age of the oldest reading behind each command (ms)
      route          commands  stale     min  median     p95     max  worst
      gps -> wheels         5      -  11.000  31.000  51.000  51.000     #6

    Where that age accumulated: gps -> wheels (mean ms)
      input        unread  reused  running   total
      gps -> fuse  19.000   8.000    1.000  28.000

    What became of each message (reused and empty count runs)
      input        delivered  used  overwritten  dropped  waiting  reused  empty
      gps -> fuse          3     3            0        0        0       2      2
    """

  expect_output("report bot trace", description, lines, expected)
}

test "only the last reading of a batch is held" with scenarios {
  description = """
    sensor gps stale 50ms
    motor wheels
    handler fuse
      reads gps all 5 hold 50ms
      writes wheels
    """

  lines = """
    0.000 publish gps; 0.010 publish gps
    0.020 start fuse; 0.021 publish wheels; 0.021 end fuse
    0.060 start fuse; 0.061 publish wheels; 0.061 end fuse
    0.100 publish gps
    0.110 start fuse; 0.111 publish wheels; 0.111 end fuse
    0.150000001 start fuse; 0.151000001 publish wheels; 0.151000001 end fuse
    0.200 publish gps
    0.300 start fuse; 0.301 publish wheels; 0.301 end fuse
    0.310 start fuse; 0.311 publish wheels; 0.311 end fuse
    """

  expected = """
    motor,command,sent_s,sensor,sample,sampled_s,age_ms,stale,complete
    wheels,1,0.021,gps,1,0.000,21.000000,false,true
    wheels,1,0.021,gps,2,0.010,11.000000,false,true
    wheels,2,0.061,gps,2,0.010,51.000000,true,true
    wheels,3,0.111,gps,3,0.100,11.000000,false,true
    wheels,4,0.151000001,,,,,,true
    wheels,5,0.301,gps,4,0.200,101.000000,true,true
    wheels,6,0.311,,,,,,true
    """

  expect_output("readings bot trace", description, lines, expected)
}

test "a path follows a batch's last carrier, and splits a held message's delays" with scenarios {
  description = """
    sensor imu
    sensor gps stale 30ms
    motor wheels
    handler split
      reads imu queue
      writes motion
    handler fuse timer
      reads motion all
      reads gps all hold
      writes wheels
    """

  lines = """
    0.000 publish gps; 0.008 publish gps; 0.010 publish imu
    0.011 start split; 0.014 publish motion; 0.014 end split
    0.020 start fuse; 0.022 publish wheels; 0.022 end fuse
    0.025 publish imu
    0.026 start split; 0.027 publish motion; 0.029 publish motion; 0.029 end split
    0.032 publish imu
    0.033 start split; 0.036 publish motion; 0.036 end split
    0.040 start fuse; 0.042 publish wheels; 0.042 end fuse
    """

  expected = """
    wheels #2 was published at 0.042 s.

    The readings behind it
      reading  published (s)  age (ms)
      gps #2           0.008    34.000  stale
      imu #2           0.025    17.000
      imu #3           0.032    10.000

    Where its oldest imu reading aged (ms)
      input              unread  reused  running   total
      imu #2 -> split     1.000   0.000    3.000   4.000
      motion #3 -> fuse  11.000   0.000    2.000  13.000
      total              12.000   0.000    5.000  17.000

    Where its oldest gps reading aged (ms)
      input           unread  reused  running   total
      gps #2 -> fuse  12.000  20.000    2.000  34.000
    """

  expect_output("explain bot trace wheels 2", description, lines, expected)
}
