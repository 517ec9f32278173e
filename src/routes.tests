import ./helpers { ms, played, reflex, run }

fn routes_in(description: Str, lines: Str) -> List<Route> {
  (described, past) = played(description, lines)
  all(described, past)
}

test "an overwritten sample is answered with the one that replaced it" {
  lines = "0 publish eye; 10 publish eye;" + run(14, "walk", "leg") + "20 publish eye"
  route = routes_in(reflex("newest"), lines)[0]
  expect (route.answered_count, route.unanswered_count) == (2, 1)
  expect (route.reactions.min, route.reactions.max, route.ages.max) == (5 * ms, 15 * ms, 5 * ms)
}

test "reuse adds to the age, and not to the reaction time" {
  description = reflex("newest").replace("sensor eye", "sensor eye stale 11ms")
  lines = "0 publish eye;" + [0, 10, 20].map(at => run(at, "walk", "leg")).join("")
  route = routes_in(description, lines)[0]
  expect (route.reactions.max, route.ages.max) == (1 * ms, 21 * ms)
  expect (route.command_count, route.stale_count, route.stalest) == (3, 1, 3)
}

test "a sensor that never reached a motor has no route" {
  expect routes_in(reflex("queue"), run(0, "walk", "leg") + "5 publish eye").is_empty()
}
