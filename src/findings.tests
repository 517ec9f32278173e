// The tests of each kind of finding are in the report's order. Those of `phase` are in
// phases.tests.
import ./helpers { played, reflex, run }

// Each finding's kind and text.
pub fn said(description: Str, lines: Str) -> List<Text> {
  (described, past) = played(description, lines)
  all(described, past, routes.all(described, past), skews.all(described, past))
    .map(found => "{found.kind.name} {found.text}")
}

// One sample that's answered in 2 ms, and one at 10 ms that never is.
fn answered_once() -> Text { "0 publish eye;" + run(1, "walk", "leg") + "10 publish eye;" }

fn fusing(limit: Str) -> Text {
  "sensor camera; sensor lidar; motor wheels;"
    + "handler plan skew {limit}; reads camera newest; reads lidar newest; writes wheels"
}

fn lagging(gps: Str, camera: Str) -> Text {
  "sensor gps lag {gps};"
    + fusing("0ms").replace("sensor camera", "sensor camera lag {camera}")
    + "; reads gps all"
}

// Any kind

test "a healthy robot has no findings, even if it skips samples" {
  expect said(reflex("newest"), "0 publish eye; 1 publish eye;" + run(2, "walk", "leg")).is_empty()
}

test "both of a finding's counts have commas, and numbers and lengths have none" {
  description = reflex("queue 1200").replace("sensor eye", "sensor eye stale 1000ms")
  lines = "0 publish leg;".repeat(1100)
    + "0 end walk; 0 start walk;"
    + "0 publish leg;".repeat(1300)
    + "0 end walk;"
    + "0 publish eye;".repeat(2600)
    + List.filled_by(1200, n => run(n + 2000, "walk", "leg")).join("")
    + "4000 publish eye;".repeat(1000)
    + "14000 start walk"
  expect said(description, lines) == [
    "stalled eye -> leg: 1,000 of 3,600 samples got no answer. "
      + "The first is eye #2601, which had waited 10000.000 ms when the trace ended.",
    "stale eye -> leg: 1,200 of 1,200 commands used a reading over 1000.000 ms old. "
      + "The worst is leg #3600, at 3200.000 ms.",
    "dropped eye -> walk: 1,400 of 3,600 messages fell out of a full queue.",
    "backlog eye -> walk: 1,199 of 1,201 used messages had to wait while a run took an older one.",
    "blind leg: 1,300 of 3,600 commands used no reading at all.",
    "incomplete leg: 1,100 of 3,600 commands may have used older readings than are shown, "
      + "by way of a run that began before the trace.",
  ]
}

// Stalled and stale routes

test "a route is stalled once a sample has waited over twice its slowest reaction" {
  expect said(reflex("newest"), answered_once() + "14 start walk").is_empty()
  expect said(reflex("newest"), answered_once() + "14.000001 start walk") == [
    "stalled eye -> leg: 1 of 2 samples got no answer. "
      + "The first is eye #2, which had waited 4.000 ms when the trace ended.",
  ]
}

test "the trace ends with its latest event, of any kind and on any line" {
  description = reflex("newest") + "; handler chart; writes map"
  last = each("15 end chart;", "15 start chart;", "15 publish map;")
  expect said(description, each(last + answered_once(), answered_once() + last)) == [
    "stalled eye -> leg: 1 of 2 samples got no answer. "
      + "The first is eye #2, which had waited 5.000 ms when the trace ended.",
  ]
}

test "a route that answered every sample isn't stalled, however long the trace goes on" {
  lines = "0 publish eye;" + run(1, "walk", "leg") + "9000 start walk"
  expect said(reflex("newest"), lines).is_empty()
}

test "twice the slowest reaction may be too long for the clock" {
  lines = "0 publish eye; 0 start walk; 1 publish eye; 9223372036854 publish leg"
  expect said(reflex("newest"), lines).is_empty()
}

test "a lag counts towards a stalled sample's wait, and towards the slowest reaction" {
  description = reflex("newest").replace("sensor eye", "sensor eye lag 30ms")
  expect said(description, answered_once() + "44 start walk").is_empty()
  expect said(description, answered_once() + "44.001 start walk") == [
    "stalled eye -> leg: 1 of 2 samples got no answer. "
      + "The first is eye #2, which had waited 64.001 ms when the trace ended.",
  ]
}

test "stalled routes come before other findings, in the order of the routes" {
  description = "sensor camera stale 3ms; sensor lidar; motor wheels; motor arm;"
    + "handler drive; reads camera newest; reads lidar newest; writes wheels;"
    + "handler reach; reads camera newest; writes arm"
  lines = "30.001 start reach; 0 publish camera; 0 publish lidar;"
    + "1 start drive; 5 publish wheels; 5 end drive; 6 start reach; 8 publish arm; 8 end reach;"
    + "15 publish camera; 20 publish lidar"
  expect said(description, lines) == [
    "stalled camera -> wheels: 1 of 2 samples got no answer. "
      + "The first is camera #2, which had waited 15.001 ms when the trace ended.",
    "stalled lidar -> wheels: 1 of 2 samples got no answer. "
      + "The first is lidar #2, which had waited 10.001 ms when the trace ended.",
    "stale camera -> wheels: 1 of 1 command used a reading over 3.000 ms old. "
      + "The worst is wheels #1, at 5.000 ms.",
    "stale camera -> arm: 1 of 1 command used a reading over 3.000 ms old. "
      + "The worst is arm #1, at 8.000 ms.",
  ]
}

test "stale readings name the worst command" {
  description = reflex("newest").replace("sensor eye", "sensor eye stale 5ms")
  expect said(description, "0 publish eye;" + run(1, "walk", "leg") + run(8, "walk", "leg")) == [
    "stale eye -> leg: 1 of 2 commands used a reading over 5.000 ms old. "
      + "The worst is leg #2, at 9.000 ms.",
  ]
}

// Skews

test "a skew is compared with its limit before it's rounded" {
  (at, count) = each(("5", 0), ("5.000001", 1))
  lines = "0 publish lidar; {at} publish camera;" + run(6, "plan", "wheels")
  finding: Text = "skew plan: 1 of 1 run combined readings over 5.000 ms apart. "
    + "The worst had lidar #1 and camera #1, 5.000 ms apart."
  expect said(fusing("5ms"), lines) == List.filled(count, finding)
}

test "the worst skew is the first, and readings with equal times go by the trace's order" {
  description = "sensor imu; sensor gps;" + fusing("0ms") + "; reads imu all; reads gps all"
  lines = List.filled_by(2, n => {
    "{n}0 publish gps; {n}0 publish imu; {n}3 publish lidar; {n}3 publish camera;"
      + run(n * 10 + 4, "plan", "wheels")
  })

  expect said(description, lines.join("")) == [
    "skew plan: 2 of 2 runs combined readings over 0.000 ms apart. "
      + "The worst had gps #1 and camera #1, 3.000 ms apart.",
  ]
}

test "a skew's ends are the readings taken first and last, and ties go by the trace's order" {
  (gps, camera, worst) = each(
    ("0ms", "30ms", "camera #1 and lidar #1, 20.000"),
    ("1ms", "15ms", "gps #1 and lidar #1, 11.000"),
    ("0ms", "20ms", "gps #1 and lidar #1, 10.000"),
    ("0ms", "10ms", "gps #1 and camera #1, 10.000"),
  )
  lines = "0 publish gps; 10 publish lidar; 20 publish camera;" + run(21, "plan", "wheels")
  expect said(lagging(gps, camera), lines) == [
    "skew plan: 1 of 1 run combined readings over 0.000 ms apart. The worst had {worst} ms apart.",
  ]
}

test "a skew may be too long for the clock" {
  lines = "0 publish gps; 9223372036854 publish lidar; 9223372036854 start plan"
  expect said(lagging("3600s", "0s"), lines)[0].ends_with("9223375636854.000 ms apart.")
}

// Starved inputs

test "a sensor that dies behind a hold starves the runs that come after its age" {
  description = reflex("all") + "; reads gps queue hold 500ms; sensor gps"
  lines = List.filled_by(600, n => "{n * 100} publish eye;" + run(n * 100 + 50, "walk", "leg"))
  expect said(description, "0 publish gps; 500 publish gps; 1000 publish gps;" + lines.join(""))
    == [
      "starved gps -> walk: 585 of 600 runs got nothing, as the held message was over 500.000 ms old.",
    ]
}

test "any kind of input is starved by a topic with no messages, even a sensor or a motor" {
  topic = each("ear", "map", "arm")
  policy = each("newest", "queue", "all 2", "queue hold", "all hold 1ms")
  description = reflex("newest")
    + "; reads {topic} {policy};"
    + "sensor ear; motor arm; handler chart; writes map; writes arm"

  // The run that began before the trace isn't counted.
  lines = "0 end walk; 0 publish eye;" + List.filled_by(1001, n => run(n, "walk", "leg")).join("")
  expect said(description, lines) == [
    "starved {topic} -> walk: 1,001 of 1,001 runs got nothing, as its topic had no messages.",
    "idle chart: it never ran.",
    "unused ear: no reading reached a motor.",
    "silent arm: it got no commands.",
  ]
}

test "an input isn't starved if its topic's only message comes after the last run" {
  description = reflex("newest") + "; reads leg {each("newest", "queue", "all hold 0ms")}"
  expect said(description, "0 publish eye;" + run(1, "walk", "leg")).is_empty()
}

test "a handler whose only run began before the trace isn't starved" {
  description = reflex("newest") + "; handler chart; reads map newest; writes map"
  expect said(description, "0 end chart; 0 publish eye;" + run(1, "walk", "leg")).is_empty()
}

// Dropped messages and backlogs

test "a queue that falls behind drops some messages and delays others" {
  lines = "0 publish eye;".repeat(3) + run(1, "walk", "leg") + run(3, "walk", "leg")
  expect said(reflex("queue 2"), lines) == [
    "dropped eye -> walk: 1 of 3 messages fell out of a full queue.",
    "backlog eye -> walk: 1 of 2 used messages had to wait while a run took an older one.",
  ]
}

// Idle handlers, unused sensors, and silent, blind or incomplete motors

test "idle handlers come in the description's order, between the inputs and the unused sensors" {
  description = "sensor ear; handler wave;" + reflex("queue 1") + "; handler chart; writes map"
  expect said(description, "0 publish eye; 0 publish eye;" + run(1, "walk", "leg")) == [
    "dropped eye -> walk: 1 of 2 messages fell out of a full queue.",
    "idle wave: it never ran.",
    "idle chart: it never ran.",
    "unused ear: no reading reached a motor.",
  ]
}

test "any one event of its own keeps a handler from being idle" {
  description = reflex("newest") + "; handler chart; writes map; handler sketch; writes map"
  event = each("0 start chart;", "0 publish map chart;", "0 end chart;")
  expect said(description, event + "0 publish eye;" + run(1, "walk", "leg"))
    == ["idle sketch: it never ran."]
}

test "a sensor that's never used is pointed out, even if another is" {
  lines = "0 publish eye; 0 publish ear;" + run(1, "walk", "leg")
  expect said("sensor ear;" + reflex("newest"), lines)
    == ["unused ear: no reading reached a motor."]
}

test "gaps in the chain are pointed out" {
  unused: Text = "unused eye: no reading reached a motor."
  expect said(reflex("newest"), "0 publish eye")
    == ["idle walk: it never ran.", unused, "silent leg: it got no commands."]
  expect said(reflex("newest"), run(0, "walk", "leg")) == [
    "starved eye -> walk: 1 of 1 run got nothing, as its topic had no messages.",
    unused,
    "blind leg: 1 of 1 command used no reading at all.",
  ]
}

test "a fresh reading doesn't hide a value of unknown age" {
  description = reflex("newest") + "; reads map newest; handler chart; reads eye queue; writes map"
  expect said(description, "0 publish map; 5 publish eye;" + run(6, "walk", "leg")) == [
    "incomplete leg: 1 of 1 command may have used older readings than are shown, "
      + "by way of a run that began before the trace.",
  ]
}
