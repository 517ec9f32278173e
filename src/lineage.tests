import ./helpers { ms, played, reflex, run }

// For each command, the ages in ms of the first sensor's oldest and newest readings behind it.
fn ages(description: Str, lines: Str) -> List<(u64, u64)?> {
  (robot, past) = played(description, lines)
  spans = spans_from(past, :sensor(robot.sensors[0]))
  past.published_on(robot.motors[0]).map(id => {
    spans[id].map(
      span => (age_of(robot, past, span.oldest, id) / ms, age_of(robot, past, span.newest, id) / ms)
    )
  })
}

test "a reused reading goes on aging" {
  lines = run(0, "walk", "leg") + "5 publish eye;" + run(10, "walk", "leg") + run(20, "walk", "leg")
  expect ages(reflex("newest"), lines) == [none, (6, 6), (16, 16)]
}

const two_ways = reflex("newest") + "; reads map newest; handler chart; reads eye queue; writes map"

test "a fresh reading doesn't hide an old one that came another way" {
  lines = "0 publish eye;" + run(1, "chart", "map") + "48 publish eye;" + run(49, "walk", "leg")
  expect ages(two_ways, lines) == [(50, 2)]
}

const feedback = reflex("queue") + "; reads leg newest"

test "a feedback loop keeps its first reading" {
  lines = "0 publish eye;" + run(1, "walk", "leg") + "10 publish eye;" + run(11, "walk", "leg")
  expect ages(feedback, lines) == [(2, 2), (12, 2)]
}
