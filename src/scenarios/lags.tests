// Sensors that publish each sample some time after taking it.
import server/scenarios { run_command, write_file }
import /src/main { expect_output, lone_camera, one_frame, rover, with_robot, with_rover }

test "a lag makes its own sensor's readings older, and no other's" with scenarios {
  description = """
    sensor camera stale 60ms lag 40ms
    sensor imu stale 20ms
    motor wheels
    handler detect
      reads camera queue
      writes objects
    handler drive timer
      reads objects newest
      reads imu newest
      writes wheels
    """

  lines = """
    1.000 publish camera
    1.001 start detect; 1.008 publish objects; 1.008 end detect
    1.010 publish imu
    1.019 start drive; 1.020 publish wheels; 1.020 end drive
    1.029 start drive; 1.030 publish wheels; 1.030 end drive
    """

  expected = """
    motor,command,sent_s,sensor,sample,sampled_s,age_ms,stale,complete
    wheels,1,1.020,camera,1,0.960,60.000000,false,true
    wheels,1,1.020,imu,1,1.010,10.000000,false,true
    wheels,2,1.030,camera,1,0.960,70.000000,true,true
    wheels,2,1.030,imu,1,1.010,20.000000,false,true
    """

  expect_output("readings bot trace", description, lines, expected)
}

test "a reading's lag is added once, though it goes round a loop" with scenarios {
  description = """
    sensor imu stale 50ms lag 30ms
    motor wheels
    handler filter
      reads imu queue
      reads pose newest
      writes pose
    handler drive
      reads pose newest
      writes wheels
    """

  lines = """
    1.000 publish imu
    1.002 start filter; 1.003 publish pose; 1.003 end filter
    1.010 publish imu
    1.012 start filter; 1.013 publish pose; 1.013 end filter
    1.015 start drive; 1.016 publish wheels; 1.016 end drive
    1.025 start drive; 1.026 publish wheels; 1.026 end drive
    """

  expected = """
    wheels #2 was published at 1.026 s.

    The readings behind it
      reading  published (s)  age (ms)
      imu #1           1.000    56.000  stale
      imu #2           1.010    46.000

    Where its oldest imu reading aged (ms)
      input              unread  reused  running   total
      imu lag                 -       -        -  30.000
      imu #1 -> filter    2.000   0.000    1.000   3.000
      pose #1 -> filter   9.000   0.000    1.000  10.000
      pose #2 -> drive    2.000  10.000    1.000  13.000
      total              13.000  10.000    3.000  56.000
    """

  expect_output("explain bot trace wheels 2", description, lines, expected)
}

test "with a lag of 40 ms, 13 of the rover's commands used a stale frame" with scenarios {
  with_rover(() => {
    write_file("rover", rover.replace("stale 120ms", "stale 120ms lag 40ms"))
    expect run_command("report rover trace").stdout.contains("camera -> wheels: 13 of 22 commands")
  })
}

test "a sample may be taken before zero, and is listed by when it was published" with scenarios {
  description = """
    sensor imu lag 250us
    sensor camera lag 40ms
    sensor gps lag 1.5s
    motor wheels
    handler drive
      reads imu all
      reads camera newest
      reads gps newest
      writes wheels
    """

  lines = """
    0.000 publish imu; 0.005 publish imu; 0.010 publish camera; 0.012 publish gps
    0.015 start drive; 0.016 publish wheels; 0.016 end drive
    """

  expected = """
    motor,command,sent_s,sensor,sample,sampled_s,age_ms,stale,complete
    wheels,1,0.016,imu,1,-0.000250,16.250000,false,true
    wheels,1,0.016,imu,2,0.004750,11.250000,false,true
    wheels,1,0.016,camera,1,-0.030,46.000000,false,true
    wheels,1,0.016,gps,1,-1.488,1504.000000,false,true
    """

  expect_output("readings bot trace", description, lines, expected)
}

test "a hold and a delivery go by when a sample was published" with scenarios {
  description = """
    sensor gps stale 150ms lag 100ms
    motor wheels
    handler drive timer
      reads gps all hold 50ms
      writes wheels
    """

  lines = """
    1.000 publish gps
    1.010 start drive; 1.011 publish wheels; 1.011 end drive
    1.050 start drive; 1.051 publish wheels; 1.051 end drive
    1.090 start drive; 1.091 publish wheels; 1.091 end drive
    1.300 publish gps
    """

  expected = """
    motor,command,sent_s,sensor,sample,sampled_s,age_ms,stale,complete
    wheels,1,1.011,gps,1,0.900,111.000000,false,true
    wheels,2,1.051,gps,1,0.900,151.000000,true,true
    wheels,3,1.091,,,,,,true
    """

  expect_output("readings bot trace", description, lines, expected)

  delivered = """
    topic,message,published_s,handler,fate,unread_ms
    gps,1,1.000,drive,used,10.000000
    gps,2,1.300,drive,waiting,
    """

  expect_output("deliveries bot trace", description, lines, delivered)
}

test "a lag of zero is the same as none" with scenarios {
  arguments = each("report bot trace", "explain bot trace wheels 18", "readings bot trace")
  with_rover(() => {
    write_file("bot", rover.replace("stale 120ms", "stale 120ms lag 0s"))
    expect run_command(arguments) == run_command(arguments.replace("bot", "rover"))
  })
}

test "a lag may be an hour" with scenarios {
  expected = """
    motor,command,sent_s,sensor,sample,sampled_s,age_ms,stale,complete
    wheels,1,1.002,camera,1,-3599.000,3600002.000000,false,true
    """

  expect_output("readings bot trace", lone_camera("lag 3600s"), one_frame, expected)
}

test "the longest possible age doesn't overflow with the longest lag" with scenarios {
  end = "9223372036.854775807"
  input = "0 publish camera\n{end} start drive\n{end} publish wheels\n"
  with_robot(lone_camera("stale 1s lag 3600s"), () => {
    for arguments in ["report bot -", "explain bot - wheels 1"] {
      expect run_command(arguments, input: input).stdout.contains("9223375636854.776")
    }

    expect run_command("readings bot -", input: input).stdout
      .ends_with(",-3600.000,9223375636854.775807,true,true\n")
    stalled = "0 publish camera\n0 start drive\n0 publish wheels\n0 publish camera\n{end} end drive"
    expect run_command("report bot -", input: stalled).stdout.contains("9223375636854.776 ms when")
  })
}
