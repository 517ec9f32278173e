import ./helpers { mistake_in }

const rover = """
  handler detect
    reads camera queue 2  # It's declared below.
    writes objects

  handler drive timer
    reads objects newest
    reads bumper queue
    writes wheels

  sensor camera stale 80ms
  sensor bumper
  motor wheels
  """

// Semicolons stand for line breaks.
fn complaint(description: Str) -> Text { mistake_in(() => parse(description.replace(";", "\n"))) }

test "a description is read, in any order" {
  robot = parse(each(rover, "\u{feff}" + rover.replace("\n", "\r\n")))
  expect robot.sensors.map(id => robot.topics[id].name) == ["camera", "bumper"]
  expect robot.motors.map(id => robot.topics[id].name) == ["wheels"]
  expect robot.handlers.map(handler => handler.is_timer) == [false, true]
  expect robot.inputs.map(input => input.policy) == [
    Policy { kind: :queue, depth: 2, hold: :off },
    inbox.newest,
    Policy { kind: :queue, depth: none, hold: :off },
  ]
  expect robot.handlers[1].inputs.map(id => robot.input_name(id))
    == ["objects -> drive", "bumper -> drive"]
}

test "a reading is stale once it's past its sensor's limit, if there is one" {
  robot = parse(rover)
  (camera, bumper) = (robot.topics[robot.sensors[0]], robot.topics[robot.sensors[1]])
  expect not camera.is_stale(80_000_000) and camera.is_stale(80_000_001)
  expect not bumper.is_stale(Elapsed.max_value())
}

test "a line that's wrong is named" {
  expect complaint(";senser a") == "2: expected sensor, motor, handler, reads or writes"
  expect complaint("sensor") == "1: expected sensor TOPIC [stale AGE] [lag LENGTH]"
  expect complaint("sensor a stale 80") == "1: expected an age such as 80ms, but got 80"
  expect complaint("sensor a\u{1b}") == "1: the line has a control character"
  expect complaint("reads a newest") == "1: expected a handler above this line"
  expect complaint("handler h;reads a queue 0") == "2: expected a depth of 1 or more, but got 0"
  expect complaint("handler h;reads a")
    == "2: expected reads TOPIC newest, or reads TOPIC queue|all [DEPTH] [hold [AGE]]"
}

fn camera_with(words: Str) -> Role {
  robot = parse(rover.replace("stale 80ms", words))
  robot.topics[robot.sensors[0]].role
}

test "a sensor may have a lag of up to an hour, after `stale`" {
  expect camera_with("stale 120ms lag 40ms") == :sensor(120_000_000, 40_000_000)
  expect camera_with("lag 250us") == :sensor(none, 250_000)
  expect camera_with("lag 3600s") == :sensor(none, 3_600_000_000_000)
  expect camera_with("lag 0ms") == camera_with("")
}

test "any other form of a lag is refused" {
  for words in ["lag", "lag 1ms stale 2ms", "lag 1ms lag 1ms", "stale lag 1ms", "stale 2ms lag"] {
    expect complaint(";sensor a {words}") == "2: expected sensor TOPIC [stale AGE] [lag LENGTH]"
  }

  for lag in ["40", "-1ms", "1h", "0.0001us"] {
    expect complaint("sensor a lag {lag}") == "1: expected a lag such as 80ms, but got {lag}"
  }

  expect complaint("sensor a lag 3600.000000001s")
    == "1: expected a lag of at most 3600s, but got 3600.000000001s"
  expect complaint("motor m lag 1ms") == "1: expected motor TOPIC"
  expect complaint("handler h lag 1ms") == "1: expected handler NAME [timer] [skew LIMIT]"
  expect complaint("handler h;reads a newest lag 1ms").starts_with("2: expected reads TOPIC")
}

fn policy_of(words: Str) -> Policy { parse(rover.replace("queue 2", words)).inputs[0].policy }

test "a queue or a batch may have a depth, and then a hold" {
  expect policy_of("all") == Policy { kind: :all, depth: none, hold: :off }
  expect policy_of("all hold") == Policy { kind: :all, depth: none, hold: :forever }
  expect policy_of("all 5 hold 500ms") == Policy { kind: :all, depth: 5, hold: :up_to(500_000_000) }
  expect policy_of("queue hold 0s") == Policy { kind: :queue, depth: none, hold: :up_to(0) }
  expect policy_of("queue 1 hold") == Policy { kind: :queue, depth: 1, hold: :forever }
}

test "any other form of them is refused" {
  for words in [
    "newest hold", "hold", "hold all", "all 1 2", "all hold 1s 2", "queue hold 1s hold",
  ] {
    expect complaint("handler h;reads a {words}").starts_with("2: expected reads TOPIC")
  }

  expect complaint("handler h;reads a all 0 hold") == "2: expected a depth of 1 or more, but got 0"
  for age in ["5", "-1ms", "hold"] {
    expect complaint("handler h;reads a all hold {age}")
      == "2: expected an age such as 80ms, but got {age}"
  }
}

test "a handler may have a skew limit, after `timer`" {
  robot = parse(rover.replace("detect", "detect skew 0us").replace("timer", "timer skew 1.5ms"))
  expect robot.handlers.map(handler => handler.is_timer) == [false, true]
  expect robot.handlers.filter_map(handler => handler.skew_limit) == [0, 1_500_000]
  expect complaint("handler h skew 5") == "1: expected a limit such as 80ms, but got 5"
  for words in ["skew", "skew 1ms timer", "timer timer", "skew 1ms skew 1ms", "1ms"] {
    expect complaint("handler h {words}") == "1: expected handler NAME [timer] [skew LIMIT]"
  }
}

test "nothing may be said twice" {
  expect complaint("sensor a;motor a") == "2: a is already declared"
  expect complaint("handler h;handler h timer") == "2: h is already declared"
  expect complaint("handler h;reads a newest;reads a queue") == "3: h already reads a"
  expect complaint("handler h;writes a;writes a") == "3: h already writes a"
}

test "the wiring has to be whole" {
  expect complaint("sensor camera;handler h;reads camra newest")
    == "3: camra isn't a sensor, and no handler writes it"
  expect complaint("sensor a;motor m") == "2: m isn't a sensor, and no handler writes it"
  expect complaint("sensor a;handler h;writes a") == "1: a is a sensor, so h can't write it"
  expect complaint("") == "0: the description has no sensor"
  expect complaint("sensor a") == "0: the description has no motor"
}
