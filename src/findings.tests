import ./helpers { played, reflex, run }

fn said(description: Str, lines: Str) -> List<Text> {
  (described, past) = played(description, lines)
  all(described, past, routes.all(described, past), skews.all(described, past))
    .map(found => "{found.kind.name} {found.text}")
}

test "a healthy robot has no findings, even if it skips samples" {
  expect said(reflex("newest"), "0 publish eye; 1 publish eye;" + run(2, "walk", "leg")).is_empty()
}

test "stale readings name the worst command" {
  description = reflex("newest").replace("sensor eye", "sensor eye stale 5ms")
  expect said(description, "0 publish eye;" + run(1, "walk", "leg") + run(8, "walk", "leg")) == [
    "stale eye -> leg: 1 of 2 commands used a reading over 5.000 ms old. "
      + "The worst is leg #2, at 9.000 ms.",
  ]
}

test "a queue that falls behind drops some messages and delays others" {
  lines = "0 publish eye;".repeat(3) + run(1, "walk", "leg") + run(3, "walk", "leg")
  expect said(reflex("queue 2"), lines) == [
    "dropped eye -> walk: 1 of 3 messages fell out of a full queue.",
    "backlog eye -> walk: 1 of 2 used messages had to wait while a run took an older one.",
  ]
}

test "only a timer has a phase, and not while it's behind" {
  timer = reflex("queue").replace("handler walk", "handler walk timer")
  lines = "0 publish eye;"
    + List.filled_by(10, n => run(n * 10, "walk", "leg") + "{n * 10 + 2} publish eye;").join("")
  expect said(reflex("queue"), lines).is_empty()
  expect said(timer, lines) == [
    "phase eye -> walk: messages arrive at a bad point in the timer's 10.000 ms period. "
      + "Firing it 8.000 ms earlier would cut their mean wait by about 8.000 ms.",
  ]
  expect said(timer, "0 publish eye;" + lines)
    == ["backlog eye -> walk: 9 of 10 used messages had to wait while a run took an older one."]
}

test "a timer gets advice unless most of its messages were backlogged" {
  timer = reflex("queue").replace("handler walk", "handler walk timer")
  backlog = each(1, 8, 9)
  lines = "0 publish eye;".repeat(backlog + 1)
    + List.filled_by(backlog + 9, n => run(n * 10, "walk", "leg")).join("")
    + List.filled_by(8, n => "{(backlog + n) * 10 + 2} publish eye;").join("")
  expect said(timer, lines).any(text => text.starts_with("phase")) == (backlog <= 8)
}

test "a sensor that's never used is pointed out, even if another is" {
  lines = "0 publish eye; 0 publish ear;" + run(1, "walk", "leg")
  expect said("sensor ear;" + reflex("newest"), lines)
    == ["unused ear: no reading reached a motor."]
}

test "gaps in the chain are pointed out" {
  unused: Text = "unused eye: no reading reached a motor."
  expect said(reflex("newest"), "0 publish eye")
    == ["idle walk: it never ran.", unused, "silent leg: it got no commands."]
  expect said(reflex("newest"), run(0, "walk", "leg")) == [
    "starved eye -> walk: 1 of 1 run got nothing, as its topic had no messages.",
    unused,
    "blind leg: 1 of 1 command used no reading at all.",
  ]
}

test "a fresh reading doesn't hide a value of unknown age" {
  description = reflex("newest") + "; reads map newest; handler chart; reads eye queue; writes map"
  expect said(description, "0 publish map; 5 publish eye;" + run(6, "walk", "leg")) == [
    "incomplete leg: 1 of 1 command may have used older readings than are shown, "
      + "by way of a run that began before the trace.",
  ]
}

fn timed(policy: Str) -> Text { reflex(policy).replace("handler walk", "handler walk timer") }

fn advised(description: Str, lines: Str) -> List<Text> {
  said(description, lines).filter_map(text => "{try text.cut_text("Firing it ").1}")
}

// Forty runs of a 50 ms timer.
fn ticks(first: Int) -> Text {
  List.filled_by(40, n => run(first + n * 50, "walk", "leg")).join("")
}

test "a queue that's always full has the same wait at every phase" {
  samples = List.filled_by(300, n => "{n * 7} publish eye;").join("")
  expect advised(timed("queue 5"), samples + ticks(each(30, 58))).is_empty()
}

test "a timer isn't moved past a late message that would leave its queue behind for good" {
  samples = List.filled_by(39, n => "{n * 50 + if n == 3 { 80 } else { 60 }} publish eye;").join("")
  expect advised(timed("queue"), samples + ticks(50))
    == ["20.000 ms earlier would cut their mean wait by about 20.000 ms."]
}

test "a timer isn't told to move closer to its own output" {
  description = timed("newest") + "; reads leg newest"
  expect advised(description, "0 publish eye;" + ticks(0)).is_empty()
}

test "nor to the reply that it asks for" {
  description = timed("newest") + "; reads map newest; handler chart; reads leg queue; writes map"
  replies = List.filled_by(40, n => run(2 + n * 50, "chart", "map")).join("")
  expect advised(description, "0 publish eye;" + ticks(0) + replies).is_empty()
}

test "a timer that loses a tie with its input isn't moved by a whole period" {
  samples = List.filled_by(40, n => "{n * 50} publish eye;").join("")
  expect advised(timed("newest"), ticks(0) + samples)
    == ["49.999 ms earlier would cut their mean wait by about 49.999 ms."]
}

test "rounding doesn't put a timer just ahead of its input" {
  samples = List.filled_by(40, n => "{n * 50 + 1}.9994 publish eye;").join("")
  expect advised(timed("newest"), samples + ticks(0))
    == ["48.000 ms earlier would cut their mean wait by about 48.000 ms."]
}

// One sample that's answered in 2 ms, and one at 10 ms that never is.
fn answered_once() -> Text { "0 publish eye;" + run(1, "walk", "leg") + "10 publish eye;" }

test "a route is stalled once a sample has waited over twice its slowest reaction" {
  expect said(reflex("newest"), answered_once() + "14 start walk").is_empty()
  expect said(reflex("newest"), answered_once() + "14.000001 start walk") == [
    "stalled eye -> leg: 1 of 2 samples got no answer. "
      + "The first is eye #2, which had waited 4.000 ms when the trace ended.",
  ]
}

test "the trace ends with its latest event, of any kind and on any line" {
  description = reflex("newest") + "; handler chart; writes map"
  last = each("15 end chart;", "15 start chart;", "15 publish map;")
  expect said(description, each(last + answered_once(), answered_once() + last)) == [
    "stalled eye -> leg: 1 of 2 samples got no answer. "
      + "The first is eye #2, which had waited 5.000 ms when the trace ended.",
  ]
}

test "a route that answered every sample isn't stalled, however long the trace goes on" {
  lines = "0 publish eye;" + run(1, "walk", "leg") + "9000 start walk"
  expect said(reflex("newest"), lines).is_empty()
}

test "twice the slowest reaction may be too long for the clock" {
  lines = "0 publish eye; 0 start walk; 1 publish eye; 9223372036854 publish leg"
  expect said(reflex("newest"), lines).is_empty()
}

test "a lag counts towards a stalled sample's wait, and towards the slowest reaction" {
  description = reflex("newest").replace("sensor eye", "sensor eye lag 30ms")
  expect said(description, answered_once() + "44 start walk").is_empty()
  expect said(description, answered_once() + "44.001 start walk") == [
    "stalled eye -> leg: 1 of 2 samples got no answer. "
      + "The first is eye #2, which had waited 64.001 ms when the trace ended.",
  ]
}

test "stalled routes come before other findings, in the order of the routes" {
  description = "sensor camera stale 3ms; sensor lidar; motor wheels; motor arm;"
    + "handler drive; reads camera newest; reads lidar newest; writes wheels;"
    + "handler reach; reads camera newest; writes arm"
  lines = "30.001 start reach; 0 publish camera; 0 publish lidar;"
    + "1 start drive; 5 publish wheels; 5 end drive; 6 start reach; 8 publish arm; 8 end reach;"
    + "15 publish camera; 20 publish lidar"
  expect said(description, lines) == [
    "stalled camera -> wheels: 1 of 2 samples got no answer. "
      + "The first is camera #2, which had waited 15.001 ms when the trace ended.",
    "stalled lidar -> wheels: 1 of 2 samples got no answer. "
      + "The first is lidar #2, which had waited 10.001 ms when the trace ended.",
    "stale camera -> wheels: 1 of 1 command used a reading over 3.000 ms old. "
      + "The worst is wheels #1, at 5.000 ms.",
    "stale camera -> arm: 1 of 1 command used a reading over 3.000 ms old. "
      + "The worst is arm #1, at 8.000 ms.",
  ]
}

// Twelve periods of a 100 ms timer that fires at `phase`. Each sample is a sensor and its offset.
fn planning(phase: Int, samples: [(Str, Str)]) -> Text {
  List
    .filled_by(12, n => {
      samples.map(((sensor, offset)) => "{n}{offset} publish {sensor};").join("")
        + run(n * 100 + phase, "plan", "wheels")
    })
    .join("")
}

const planner = "sensor camera; sensor lidar; motor wheels;"
  + "handler plan timer; reads camera newest; reads lidar newest; writes wheels"

const camera_advice = "40.000 ms earlier would cut their mean wait by about 40.000 ms."

test "advice names what it would cost at the timer's other input" {
  expect advised(planner, planning(50, [("camera", "10"), ("lidar", "45")]))
    == [camera_advice + " It would add about 60.000 ms at lidar -> plan."]
}

test "each cost of a tenth of the period is named, in the description's order" {
  description = "sensor camera; sensor lidar; sensor sonar; sensor imu; sensor gps; motor wheels;"
    + "handler plan timer; reads sonar newest; reads camera newest; reads imu newest;"
    + "reads gps newest; reads lidar queue 2; writes wheels"

  // The imu's wait would rise by just under 10 ms, even where that's printed as 10.000.
  lines = planning(60, [
    ("sonar", "05"),
    ("imu", each("05.001", "05.000001")),
    ("camera", "20"),
    ("lidar", "40"),
    ("sonar", "55"),
    ("imu", "55"),
  ])
  expect advised(description, lines) == [
    camera_advice
      + " It would add about 10.000 ms at sonar -> plan."
      + " It would add about 60.000 ms at lidar -> plan.",
  ]

  expect said(description, lines)[0]
    == "starved gps -> plan: 12 of 12 runs got nothing, as its topic had no messages."
}

test "one message is enough for a cost, unless no run would get it after the shift" {
  lines = planning(50, [("camera", "10")])
  expect advised(planner, lines + "1045 publish lidar")
    == [camera_advice + " It would add about 60.000 ms at lidar -> plan."]
  expect advised(planner, lines + "1145 publish lidar") == [camera_advice]
}

test "a timer's own output moves with it, so reading that costs nothing" {
  expect advised(planner + "; reads wheels newest", planning(50, [("camera", "10")]))
    == [camera_advice]
}

test "both of a finding's counts have commas, and numbers and lengths have none" {
  description = reflex("queue 1200").replace("sensor eye", "sensor eye stale 1000ms")
  lines = "0 publish leg;".repeat(1100)
    + "0 end walk; 0 start walk;"
    + "0 publish leg;".repeat(1300)
    + "0 end walk;"
    + "0 publish eye;".repeat(2600)
    + List.filled_by(1200, n => run(n + 2000, "walk", "leg")).join("")
    + "4000 publish eye;".repeat(1000)
    + "14000 start walk"
  expect said(description, lines) == [
    "stalled eye -> leg: 1,000 of 3,600 samples got no answer. "
      + "The first is eye #2601, which had waited 10000.000 ms when the trace ended.",
    "stale eye -> leg: 1,200 of 1,200 commands used a reading over 1000.000 ms old. "
      + "The worst is leg #3600, at 3200.000 ms.",
    "dropped eye -> walk: 1,400 of 3,600 messages fell out of a full queue.",
    "backlog eye -> walk: 1,199 of 1,201 used messages had to wait while a run took an older one.",
    "blind leg: 1,300 of 3,600 commands used no reading at all.",
    "incomplete leg: 1,100 of 3,600 commands may have used older readings than are shown, "
      + "by way of a run that began before the trace.",
  ]
}

test "idle handlers come in the description's order, between the inputs and the unused sensors" {
  description = "sensor ear; handler wave;" + reflex("queue 1") + "; handler chart; writes map"
  expect said(description, "0 publish eye; 0 publish eye;" + run(1, "walk", "leg")) == [
    "dropped eye -> walk: 1 of 2 messages fell out of a full queue.",
    "idle wave: it never ran.",
    "idle chart: it never ran.",
    "unused ear: no reading reached a motor.",
  ]
}

test "any one event of its own keeps a handler from being idle" {
  description = reflex("newest") + "; handler chart; writes map; handler sketch; writes map"
  event = each("0 start chart;", "0 publish map chart;", "0 end chart;")
  expect said(description, event + "0 publish eye;" + run(1, "walk", "leg"))
    == ["idle sketch: it never ran."]
}

test "each message of a batch counts towards the eight that advice needs" {
  count = each(7, 8)
  expect advised(timed("all"), "60 publish eye;".repeat(count) + ticks(0)).size == count - 7
}

test "a held message sets no handler off, and doesn't count towards the eight" {
  description =
    "sensor eye; motor leg; handler walk timer; reads map queue hold; writes leg; writes goal;"
      + "handler chart; reads goal all hold; writes map"

  // Only the first of chart's runs is a reply, so the other maps stay put when the timer moves.
  count = each(7, 8)
  maps = List.filled_by(count, n => run(59 + n * 100, "chart", "map")).join("")
  advice = advised(description, ticks(0) + "50.5 publish goal;" + maps)
  expect advice
    == List.filled(count - 7, "40.000 ms earlier would cut their mean wait by about 35.000 ms.")
}

fn fusing(limit: Str) -> Text { planner.replace("plan timer", "plan skew {limit}") }

test "a skew is compared with its limit before it's rounded" {
  (at, count) = each(("5", 0), ("5.000001", 1))
  lines = "0 publish lidar; {at} publish camera;" + run(6, "plan", "wheels")
  finding: Text = "skew plan: 1 of 1 run combined readings over 5.000 ms apart. "
    + "The worst had lidar #1 and camera #1, 5.000 ms apart."
  expect said(fusing("5ms"), lines) == List.filled(count, finding)
}

test "the worst skew is the first, and readings with equal times go by the trace's order" {
  description = "sensor imu; sensor gps;" + fusing("0ms") + "; reads imu all; reads gps all"
  lines = List.filled_by(2, n => {
    "{n}0 publish gps; {n}0 publish imu; {n}3 publish lidar; {n}3 publish camera;"
      + run(n * 10 + 4, "plan", "wheels")
  })

  expect said(description, lines.join("")) == [
    "skew plan: 2 of 2 runs combined readings over 0.000 ms apart. "
      + "The worst had gps #1 and camera #1, 3.000 ms apart.",
  ]
}

fn lagging(gps: Str, camera: Str) -> Text {
  "sensor gps lag {gps};"
    + fusing("0ms").replace("sensor camera", "sensor camera lag {camera}")
    + "; reads gps all"
}

test "a skew's ends are the readings taken first and last, and ties go by the trace's order" {
  (gps, camera, worst) = each(
    ("0ms", "30ms", "camera #1 and lidar #1, 20.000"),
    ("1ms", "15ms", "gps #1 and lidar #1, 11.000"),
    ("0ms", "20ms", "gps #1 and lidar #1, 10.000"),
    ("0ms", "10ms", "gps #1 and camera #1, 10.000"),
  )
  lines = "0 publish gps; 10 publish lidar; 20 publish camera;" + run(21, "plan", "wheels")
  expect said(lagging(gps, camera), lines) == [
    "skew plan: 1 of 1 run combined readings over 0.000 ms apart. The worst had {worst} ms apart.",
  ]
}

test "a skew may be too long for the clock" {
  lines = "0 publish gps; 9223372036854 publish lidar; 9223372036854 start plan"
  expect said(lagging("3600s", "0s"), lines)[0].ends_with("9223375636854.000 ms apart.")
}

test "a sensor that dies behind a hold starves the runs that come after its age" {
  description = reflex("all") + "; reads gps queue hold 500ms; sensor gps"
  lines = List.filled_by(600, n => "{n * 100} publish eye;" + run(n * 100 + 50, "walk", "leg"))
  expect said(description, "0 publish gps; 500 publish gps; 1000 publish gps;" + lines.join(""))
    == [
      "starved gps -> walk: 585 of 600 runs got nothing, as the held message was over 500.000 ms old.",
    ]
}

test "any kind of input is starved by a topic with no messages, even a sensor or a motor" {
  topic = each("ear", "map", "arm")
  policy = each("newest", "queue", "all 2", "queue hold", "all hold 1ms")
  description = reflex("newest")
    + "; reads {topic} {policy};"
    + "sensor ear; motor arm; handler chart; writes map; writes arm"

  // The run that began before the trace isn't counted.
  lines = "0 end walk; 0 publish eye;" + List.filled_by(1001, n => run(n, "walk", "leg")).join("")
  expect said(description, lines) == [
    "starved {topic} -> walk: 1,001 of 1,001 runs got nothing, as its topic had no messages.",
    "idle chart: it never ran.",
    "unused ear: no reading reached a motor.",
    "silent arm: it got no commands.",
  ]
}

test "an input isn't starved if its topic's only message comes after the last run" {
  description = reflex("newest") + "; reads leg {each("newest", "queue", "all hold 0ms")}"
  expect said(description, "0 publish eye;" + run(1, "walk", "leg")).is_empty()
}

test "a handler whose only run began before the trace isn't starved" {
  description = reflex("newest") + "; handler chart; reads map newest; writes map"
  expect said(description, "0 end chart; 0 publish eye;" + run(1, "walk", "leg")).is_empty()
}
