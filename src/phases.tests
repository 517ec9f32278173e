// Examples of the `phase` finding, which is the advice on timers. advice.tests checks that advice
// by taking it, and timers.tests checks the steps that lead to it.
import ./findings { said }
import ./helpers { reflex, run, timed }

fn advised(description: Str, lines: Str) -> List<Text> {
  said(description, lines).filter_map(text => "{try text.cut_text("Firing it ").1}")
}

// Forty runs of a 50 ms timer.
fn ticks(first: Int) -> Text {
  List.filled_by(40, n => run(first + n * 50, "walk", "leg")).join("")
}

// Twelve periods of a 100 ms timer that fires at `phase`. Each sample is a sensor and its offset.
fn planning(phase: Int, samples: [(Str, Str)]) -> Text {
  List
    .filled_by(12, n => {
      samples.map(((sensor, offset)) => "{n}{offset} publish {sensor};").join("")
        + run(n * 100 + phase, "plan", "wheels")
    })
    .join("")
}

const planner = "sensor camera; sensor lidar; motor wheels;"
  + "handler plan timer; reads camera newest; reads lidar newest; writes wheels"

const camera_advice = "40.000 ms earlier would cut their mean wait by about 40.000 ms."

// When advice is given

test "only a timer has a phase, and not while it's behind" {
  lines = "0 publish eye;"
    + List.filled_by(10, n => run(n * 10, "walk", "leg") + "{n * 10 + 2} publish eye;").join("")
  expect said(reflex("queue"), lines).is_empty()
  expect said(timed("queue"), lines) == [
    "phase eye -> walk: messages arrive at a bad point in the timer's 10.000 ms period. "
      + "Firing it 8.000 ms earlier would cut their mean wait by about 8.000 ms.",
  ]
  expect said(timed("queue"), "0 publish eye;" + lines)
    == ["backlog eye -> walk: 9 of 10 used messages had to wait while a run took an older one."]
}

test "a timer gets advice unless most of its messages were backlogged" {
  backlog = each(1, 8, 9)
  lines = "0 publish eye;".repeat(backlog + 1)
    + List.filled_by(backlog + 9, n => run(n * 10, "walk", "leg")).join("")
    + List.filled_by(8, n => "{(backlog + n) * 10 + 2} publish eye;").join("")
  expect said(timed("queue"), lines).any(text => text.starts_with("phase")) == (backlog <= 8)
}

test "each message of a batch counts towards the eight that advice needs" {
  count = each(7, 8)
  expect advised(timed("all"), "60 publish eye;".repeat(count) + ticks(0)).size == count - 7
}

test "a held message sets no handler off, and doesn't count towards the eight" {
  description =
    "sensor eye; motor leg; handler walk timer; reads map queue hold; writes leg; writes goal;"
      + "handler chart; reads goal all hold; writes map"

  // Only the first of chart's runs is a reply, so the other maps stay put when the timer moves.
  count = each(7, 8)
  maps = List.filled_by(count, n => run(59 + n * 100, "chart", "map")).join("")
  advice = advised(description, ticks(0) + "50.5 publish goal;" + maps)
  expect advice
    == List.filled(count - 7, "40.000 ms earlier would cut their mean wait by about 35.000 ms.")
}

test "a queue that's always full has the same wait at every phase" {
  samples = List.filled_by(300, n => "{n * 7} publish eye;").join("")
  expect advised(timed("queue 5"), samples + ticks(each(30, 58))).is_empty()
}

test "a timer isn't told to move closer to its own output" {
  description = timed("newest") + "; reads leg newest"
  expect advised(description, "0 publish eye;" + ticks(0)).is_empty()
}

test "nor to the reply that it asks for" {
  description = timed("newest") + "; reads map newest; handler chart; reads leg queue; writes map"
  replies = List.filled_by(40, n => run(2 + n * 50, "chart", "map")).join("")
  expect advised(description, "0 publish eye;" + ticks(0) + replies).is_empty()
}

// How far the timer is moved

test "a timer isn't moved past a late message that would leave its queue behind for good" {
  samples = List.filled_by(39, n => "{n * 50 + if n == 3 { 80 } else { 60 }} publish eye;").join("")
  expect advised(timed("queue"), samples + ticks(50))
    == ["20.000 ms earlier would cut their mean wait by about 20.000 ms."]
}

test "a timer that loses a tie with its input isn't moved by a whole period" {
  samples = List.filled_by(40, n => "{n * 50} publish eye;").join("")
  expect advised(timed("newest"), ticks(0) + samples)
    == ["49.999 ms earlier would cut their mean wait by about 49.999 ms."]
}

test "rounding doesn't put a timer just ahead of its input" {
  samples = List.filled_by(40, n => "{n * 50 + 1}.9994 publish eye;").join("")
  expect advised(timed("newest"), samples + ticks(0))
    == ["48.000 ms earlier would cut their mean wait by about 48.000 ms."]
}

// What it costs at the timer's other inputs

test "advice names what it would cost at the timer's other input" {
  expect advised(planner, planning(50, [("camera", "10"), ("lidar", "45")]))
    == [camera_advice + " It would add about 60.000 ms at lidar -> plan."]
}

test "each cost of a tenth of the period is named, in the description's order" {
  description = "sensor camera; sensor lidar; sensor sonar; sensor imu; sensor gps; motor wheels;"
    + "handler plan timer; reads sonar newest; reads camera newest; reads imu newest;"
    + "reads gps newest; reads lidar queue 2; writes wheels"

  // The imu's wait would rise by just under 10 ms, even where that's printed as 10.000.
  lines = planning(60, [
    ("sonar", "05"),
    ("imu", each("05.001", "05.000001")),
    ("camera", "20"),
    ("lidar", "40"),
    ("sonar", "55"),
    ("imu", "55"),
  ])
  expect advised(description, lines) == [
    camera_advice
      + " It would add about 10.000 ms at sonar -> plan."
      + " It would add about 60.000 ms at lidar -> plan.",
  ]

  expect said(description, lines)[0]
    == "starved gps -> plan: 12 of 12 runs got nothing, as its topic had no messages."
}

test "one message is enough for a cost, unless no run would get it after the shift" {
  lines = planning(50, [("camera", "10")])
  expect advised(planner, lines + "1045 publish lidar")
    == [camera_advice + " It would add about 60.000 ms at lidar -> plan."]
  expect advised(planner, lines + "1145 publish lidar") == [camera_advice]
}

test "a timer's own output moves with it, so reading that costs nothing" {
  expect advised(planner + "; reads wheels newest", planning(50, [("camera", "10")]))
    == [camera_advice]
}
