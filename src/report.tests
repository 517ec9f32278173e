import random
import ./helpers { played, run }

test "the waits are listed from the sensor to the motor, though the slower branch changes" {
  description = "sensor eye; motor leg; handler see; reads eye queue; writes map;"
    + "handler left; reads map newest; writes a; handler right; reads map newest; writes b;"
    + "handler mix; reads a queue; reads b queue; writes gait;"
    + "handler walk; reads gait queue; writes leg"
  var lines = ""
  for (at, branch, topic) in [(0, "left", "a"), (20, "right", "b")] {
    lines.add("{at} publish eye;" + run(at + 1, "see", "map") + run(at + 3, branch, topic))
    lines.add(run(at + 5, "mix", "gait") + run(at + 7, "walk", "leg"))
  }

  (described, past) = played(description, lines)
  printed = waits_section(described, routes.all(described, past)[0])
  expect printed.lines()[2..].filter_map(row => row.words().first())
    == ["eye", "map", "a", "map", "b", "gait", "total"]
}

// Handler n writes topic n + 1. Topic 0 is the sensor, and topic 6 is the motor.
test "each wait is listed below those that lead to it" (seed: u64, has_loops: Bool) {
  var rng = random.new(seed), description = "sensor t0; motor t6;", lines = ""
  for n in 0..6 {
    description.add("handler h{n}; writes t{n + 1};")
    for topic in 0..if has_loops { 7 } else { n + 1 } {
      if rng.below(2) == 0 {
        description.add("reads t{topic} {["newest", "queue"][rng.below(2)]};")
      }
    }
  }

  for at in 0..80 {
    n = rng.below(7)
    lines.add(if n == 6 { "{at} publish t0;" } else { run(at, "h{n}", "t{n + 1}") })
  }

  (described, past) = played(description, lines)
  route = routes.all(described, past).first() else return
  rows = waits_section(described, route).lines()[2..].filter_map(row => {
    [topic, "->", handler, ..] = row.words().list() else return none
    (try topic[1..].to_int(), (try handler[1..].to_int()) + 1)
  })

  expect rows.size == route.stages.size
  for at, (reads, _) in rows {
    expect reads == 0 or rows[..at].any(((_, writes)) => writes == reads)
    expect has_loops or rows[at..].all(((_, writes)) => writes != reads)
  }
}

// Each wait is the topic that it reads, and those that its handler writes.
type Wait = (Int, List<Int>)

fn is_in_loop(waits: [Wait], wait: Wait) -> Bool {
  var reached = Set.of(wait.1)
  for _ in waits {
    for (reads, writes) in waits {
      if reached.has(reads) { reached.extend(writes) }
    }
  }

  reached.has(wait.0)
}

// Topic 0 is the sensor, and topics 5 and 6 are motors. Any other may have several writers.
test "only a wait that's in a loop may be listed above one that feeds it" (seed: u64) {
  var rng = random.new(seed), description = "sensor t0; motor t5; motor t6;", lines = ""
  outputs = List.filled_by(6, n => Set.of([n + 1, 1 + rng.below(6)]).keys())
  for n, topics in outputs {
    description.add("handler h{n};")
    for topic in topics { description.add("writes t{topic};") }
    for topic in Set.of([rng.below(n + 1), rng.below(7)]) {
      description.add("reads t{topic} {["newest", "queue"][rng.below(2)]};")
    }
  }

  for at in 0..120 {
    n = rng.below(6)
    if at % 40 == 0 { lines.add("{at} publish t0;") }
    lines.add(run(at, "h{n}", "t{outputs[n][rng.below(outputs[n].size)]} h{n}"))
  }

  (described, past) = played(description, lines)
  for route in routes.all(described, past) {
    waits: List<Wait> = waits_section(described, route).lines()[2..].filter_map(row => {
      [topic, "->", handler, ..] = row.words().list() else return none
      (try topic[1..].to_int(), copy outputs[try handler[1..].to_int()])
    })

    expect waits.size == route.stages.size
    for at, wait in waits {
      expect wait.0 == 0 or waits[..at].any(((_, writes)) => writes.has(wait.0))
      expect is_in_loop(waits, wait) or waits[at..].all(((_, writes)) => not writes.has(wait.0))
    }
  }
}
