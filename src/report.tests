import ./helpers { played, run }

test "the waits are listed from the sensor to the motor, though the slower branch changes" {
  description = "sensor eye; motor leg; handler see; reads eye queue; writes map;"
    + "handler left; reads map newest; writes a; handler right; reads map newest; writes b;"
    + "handler mix; reads a queue; reads b queue; writes gait;"
    + "handler walk; reads gait queue; writes leg"
  var lines = ""
  for (at, branch, topic) in [(0, "left", "a"), (20, "right", "b")] {
    lines.add("{at} publish eye;" + run(at + 1, "see", "map") + run(at + 3, branch, topic))
    lines.add(run(at + 5, "mix", "gait") + run(at + 7, "walk", "leg"))
  }

  (described, past) = played(description, lines)
  printed = waits_section(described, routes.all(described, past)[0])
  expect printed.lines()[2..].filter_map(row => row.words().first())
    == ["eye", "map", "a", "map", "b", "gait", "total"]
}
