// What the commands refuse, and how they say so.
import server/scenarios { run_command, write_file }
import /src/main { lone_camera, one_frame, refusal, rover, rover_trace, with_robot, with_rover }

test "a mistake is reported with its file and line, and there's no report" with scenarios {
  with_rover(() => {
    write_file("typo", "sensor eye\nmotor")
    expect run_command("report typo trace") == refusal(1, "typo:2: expected motor TOPIC")
    expect run_command("report rover -", input: "\n1 end plan\n2 end plan")
      == refusal(1, "-:3: plan ends, but isn't running")
    expect run_command("report rover -", input: "# nothing\n")
      == refusal(1, "-: the trace has no events")
    expect run_command("report rover lost") == refusal(2, "\"lost\": no such file or folder")
  })
}

test "a misspelled topic is refused at the line that reads it" with scenarios {
  with_robot(lone_camera("").replace("reads camera", "reads camra"), () => {
    expect run_command("report bot -", input: "0.000 publish camera\n")
      == refusal(1, "bot:4: camra isn't a sensor, and no handler writes it")
  })
}

test "`newest` can't have a hold" with scenarios {
  description =
    "sensor gps\nmotor wheels\nhandler fuse skew 5ms\n  reads gps newest hold\n  writes wheels\n"
  with_robot(description, () => {
    expect run_command("report bot -", input: "0.000 publish gps\n") == refusal(
      1,
      "bot:4: expected reads TOPIC newest, or reads TOPIC queue|all [DEPTH] [hold [AGE]]",
    )
  })
}

test "a lag that's too long, or comes before `stale`, is refused with its line" with scenarios {
  (words, message) = each(
    ("lag 3600.000000001s", "expected a lag of at most 3600s, but got 3600.000000001s"),
    ("lag 40ms stale 120ms", "expected sensor TOPIC [stale AGE] [lag LENGTH]"),
  )
  with_robot(lone_camera(words), () => {
    expect run_command("report bot -", input: one_frame.replace(";", "\n"))
      == refusal(1, "bot:2: {message}")
  })
}

test "every command refuses a trace whose last event is impossible" with scenarios {
  arguments =
    each("report rover -", "explain rover - wheels 1", "readings rover -", "deliveries rover -")
  input = "10 start plan\n" + rover_trace + "9 start plan\n"
  with_rover(() => {
    expect run_command(arguments, input: input)
      == refusal(1, "-:1: plan starts, but its last run hasn't ended")
  })
}

test "of two impossible events, the earlier in time is refused" with scenarios {
  lines = "0.030 end drive; 0.031 end drive; 0.000 publish camera;"
    + "0.010 start drive; 0.020 start drive"
  with_robot(lone_camera(""), () => {
    write_file("trace", lines.replace(";", "\n"))
    expect run_command("deliveries bot trace")
      == refusal(1, "trace:5: drive starts, but its last run hasn't ended")
  })
}

// Changes one byte of either file, or cuts the file off there.
test "a damaged file gets an answer or a refusal, and never both" (
  in_trace: Bool,
  position: u16,
  new_byte: u8?,
) with scenarios {
  (name, whole) = if in_trace { ("trace", rover_trace) } else { ("rover", rover) }
  var damaged = copy whole.bytes
  at = Int(position) % damaged.size
  if new_byte is some(byte) { damaged[at] = byte } else { damaged.truncate(at) }
  with_rover(() => {
    write_file(name, damaged)
    ran = run_command("report rover trace")
    expect (ran.exit_code, ran.stdout.is_empty(), ran.stderr.is_empty()) is (0, false, true)
      | (1, true, false)
  })
}
