import ./helpers { ms, played, reflex, run }

fn in_ms(delay: Delay) -> (Int, Int, Int) {
  (delay.unread / ms, delay.reused / ms, delay.running / ms)
}

// The path of the last command, and the stages of them all.
fn delays(description: Str, lines: Str) -> (List<Text>, List<Text>) {
  (described, past) = played(description, lines)
  spans = lineage.spans_from(past, :sensor(described.sensors[0]))
  commands = past.published_on(described.motors[0])
  hops = path(past, spans, commands[commands.size - 1])
  means = stages(past, spans, commands)
  (
    hops.map(hop => "{described.input_name(hop.input)} {in_ms(hop.delay)}"),
    means.map(stage => "{described.input_name(stage.input)} {in_ms(stage.mean)}"),
  )
}

test "an age is split into time unread, reused and running" {
  lines = "0 publish eye;" + run(4, "walk", "leg") + run(14, "walk", "leg")
  (last, mean) = delays(reflex("newest"), lines)
  expect last == ["eye -> walk (4, 10, 1)"]
  expect mean == ["eye -> walk (4, 5, 1)"]
}

test "a reading that came two ways is followed along the slower" {
  description = reflex("newest") + "; reads map newest; handler chart; reads eye queue; writes map"
  lines = "0 publish eye;" + run(6, "chart", "map") + run(9, "walk", "leg")
  (last, mean) = delays(description, lines)
  expect last == ["eye -> chart (6, 0, 1)", "map -> walk (2, 0, 1)"]
  expect mean == last
}

test "each time around a loop adds to the same stage" {
  lines = "0 publish eye;" + [0, 10, 20].map(at => run(at, "walk", "leg")).join("")
  (last, mean) = delays(reflex("queue") + "; reads leg newest", lines)
  expect last == ["eye -> walk (0, 0, 1)", "leg -> walk (9, 0, 1)", "leg -> walk (9, 0, 1)"]
  expect mean == ["eye -> walk (0, 0, 1)", "leg -> walk (9, 0, 1)"]
}
