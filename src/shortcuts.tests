import ./helpers { played, reflex, run }

fn chosen(description: Str, lines: Str, fair_steps: Int) -> List<Text> {
  (robot, past) = played(description, lines)
  choose(past, List.filled_by(past.messages.size, id => MessageId(id)).reversed(), fair_steps)
    .map(id => "{robot.topics[past.messages[id].topic].name} {past.messages[id].number}")
}

test "a loop gets shortcuts at even intervals" {
  lines = "0 publish eye;" + List.filled_by(20, n => run(n, "walk", "leg")).join("")
  expect chosen(reflex("queue") + "; reads leg newest", lines, 6) == ["leg 6", "leg 12", "leg 18"]
}

test "loops that run side by side each get shortcuts, and closer together" {
  description = reflex("queue")
    + "; reads leg newest;"
    + "handler chart; reads eye queue; reads map newest; writes map"
  lines = List.filled_by(10, n => run(n, "walk", "leg") + run(n, "chart", "map")).join("")
  expect chosen(description, "0 publish eye;" + lines, 9) == ["leg 5", "map 5", "leg 10", "map 10"]
}

test "a batch's run is chosen once, and the runs that filled it aren't" {
  description = "sensor eye; motor leg; handler chart; reads eye newest; writes map;"
    + "handler walk; reads map all; writes leg"
  lines = List.filled_by(20, n => run(n, "chart", "map")).join("")
    + "30 start walk; 30 publish leg; 30 publish leg"
  expect chosen(description, "0 publish eye;" + lines, 16) == ["leg 1"]
}
