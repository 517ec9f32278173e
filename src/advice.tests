// Checks the advice on timers by taking it: a robot is run, and then run again with its timer moved
// by as much as the report printed.
import random
import ./findings
import ./helpers { ms, played }
import ./routes
import ./times

const us = 1000
const period = 50 * ms

// Where the messages at the timer's input come from.
type Feed =
  | sensor
  | relay        // A handler that each sample starts, and that also reads the timer's output.
  | other_timer  // The same handler, on a timer of its own.
  | memory       // The timer itself.
  | reply        // Two handlers in a row, which the timer's output starts.
  | mixed        // Both the relay and the reply.

// Another input of the timer. It has samples only if it's a sensor of its own.
data Side { topic: Text, policy: Text, samples: List<Int> = [] }

// A sensor, and a timer whose first input is the feed. Times are in nanoseconds.
data Rig {
  feed: Feed,
  policy: Text,
  samples: List<Int>,
  ticks: List<Int>,
  sides: List<Side> = [],
  lag: Int = 0,
}

fn beats(edit rng: random.Rng, first: Int, gap: Int) -> List<Int> {
  jitter = [1, us, 200 * us, 4 * ms][rng.below(4)]
  List.filled_by(30 * period / gap, n => first + n * gap + rng.below(jitter))
}

fn drawn_policy(edit rng: random.Rng) -> Text {
  if rng.below(5) == 0 { return "newest" }
  kind = ["queue", "all"][rng.below(2)]
  depth = ["", "1", "2", "5"][rng.below(4)]
  hold = ["", "", "hold", "hold 60ms"][rng.below(4)]
  "{kind} {depth} {hold}"
}

fn drawn_samples(edit rng: random.Rng) -> List<Int> {
  sensor_period = [7, 10, 25, 50, 50, 50, 71, 100][rng.below(8)] * ms
  var samples = beats(edit rng, rng.below(100) * ms, sensor_period)
  if rng.below(3) == 0 { samples[rng.below(samples.size)] += rng.below(40) * ms }
  samples
}

fn drawn_rig(feed: Feed, seed: u64) -> Rig {
  var rng = random.new(seed)
  policy = drawn_policy(edit rng)
  samples = drawn_samples(edit rng)
  first_tick = rng.below(50) * ms
  ticks = [first_tick] + beats(edit rng, first_tick + period + 5 * ms, period)
  Rig { feed, policy, samples, ticks }
}

// Two steady sensors, one that's sampled once at most, and what the timer's output sets off.
fn drawn_sides(seed: u64) -> List<Side> {
  var rng = random.new(seed)
  once = List.filled(rng.below(2), rng.below(32 * period))
  var sides: List<Side> = [
    Side { topic: "ear", policy: drawn_policy(edit rng), samples: drawn_samples(edit rng) },
    Side { topic: "nose", policy: drawn_policy(edit rng), samples: drawn_samples(edit rng) },
    Side { topic: "skin", policy: drawn_policy(edit rng), samples: once },
    Side { topic: "plan", policy: drawn_policy(edit rng) },
  ]
  rng.shuffle(edit sides)
  sides
}

// What happened at one of the timer's inputs. `waits` leaves out the run that started the timer up.
data Outcome { name: Text, waits: List<Int>, is_orderly: Bool, advice: Text? }

fn Rig.description(self) -> Text {
  topic = match @feed {
    :sensor => "eye"
    :memory => "leg"
    else => "map"
  }

  sides = @sides.map(side => "reads {side.topic} {side.policy};").join("")
  """
    sensor eye lag {@lag}ms; sensor ear lag {@lag / 2}ms; sensor nose; sensor skin; motor leg;
    handler walk timer; reads {topic} {@policy}; {sides} writes leg;
    handler see {if @feed is :other_timer { "timer" } else { "" }};
    reads eye queue; reads leg newest; writes map;
    handler ask; reads leg queue; writes plan; handler chart; reads plan queue; writes map
    """
}

// The lines of a run that takes no time.
fn run_at(at: Int, handler: Str, topic: Str) -> Text {
  stamp = times.exact_millis(at)
  "{stamp} start {handler}; {stamp} publish {topic} {handler}; {stamp} end {handler};"
}

// Runs the robot, with each tick but the first this much earlier. Each of the timer's inputs has an
// outcome.
fn Rig.run(self, earlier_by: Int) -> List<Outcome> {
  var lines = ""
  for side in @sides {
    for at in side.samples { lines.add("{times.exact_millis(at)} publish {side.topic};") }
  }

  for at in @samples {
    if @feed is not :other_timer { lines.add("{times.exact_millis(at)} publish eye;") }
    if @feed is :relay | :other_timer | :mixed { lines.add(run_at(at, "see", "map")) }
  }

  for n, tick in @ticks {
    at = if n == 0 { tick } else { tick - earlier_by }
    lines.add(run_at(at, "walk", "leg"))
    if @feed is :reply | :mixed {
      lines.add(run_at(at + ms, "ask", "plan") + run_at(at + 2 * ms, "chart", "map"))
    }
  }

  (robot, history) = played(@description(), lines)
  found = findings.all(robot, history, routes.all(robot, history), [])
  start_up = history.runs.find_where(run => run.handler == history.inputs[0].handler)
  robot.handlers[0].inputs.map(input => {
    name = robot.input_name(input)
    here = found.filter(finding => finding.text.starts_with("{name}:"))
    waits = history.inboxes[Int(input)].deliveries.filter_map(delivery => {
      :used(run) = delivery.fate else return none
      if run == start_up { return none }
      history.runs[run].started - history.messages[delivery.message].published
    })

    Outcome {
      name,
      waits,
      is_orderly: here.all(finding => finding.kind is not :backlog | :dropped),
      advice: here.first_where(finding => finding.kind is :phase)?.text,
    }
  })
}

fn Outcome.mean_wait(self) -> Int { @waits.sum() / @waits.size }

// The lengths in a finding, as they were printed.
fn lengths_in(text: Str) -> List<Int> {
  text.words().filter_map(word => times.parse_length("{word}ms"))
}

test "moving a timer as advised saves what was promised" (feed: Feed, seed: u64) {
  rig = drawn_rig(feed, seed)
  before = rig.run(0)[0]
  [shown_period, earlier_by, promised] =
    lengths_in(before.advice else return) else panic("advice has three lengths")
  saved = before.mean_wait() - rig.run(earlier_by)[0].mean_wait()
  expect times.millis(saved) == times.millis(promised)
  expect 0 < earlier_by < shown_period
  expect saved * 4 >= shown_period - us
}

test "moving a timer as advised costs what was named, and little elsewhere" (
  feed: Feed,
  seed: u64,
) {
  rig = Rig { ..drawn_rig(feed, seed), sides: drawn_sides(~seed) }
  before = rig.run(0)
  gaps = List.filled_by(rig.ticks.size - 1, n => rig.ticks[n + 1] - rig.ticks[n]).sorted()
  median_gap = gaps[(gaps.size - 1) / 2]
  for advised in before {
    advice = advised.advice else continue
    [_, earlier_by, promised, ..] = lengths_in(advice) else panic("advice has three lengths")
    var ending = "their mean wait by about {times.millis(promised)} ms."
    for at, after in rig.run(earlier_by) {
      if before[at].waits.is_empty() or after.waits.is_empty() { continue }
      added = after.mean_wait() - before[at].mean_wait()
      if added * 10 >= median_gap {
        ending.add(" It would add about {times.millis(added)} ms at {after.name}.")
      }
    }

    expect advice.ends_with(ending)
  }
}

test "a timer that keeps up, but makes every message wait, gets advice" (seed: u64) {
  outcome = drawn_rig(each(:sensor, :relay, :other_timer), seed).run(0)[0]
  if outcome.is_orderly and outcome.waits.all(wait => wait >= period / 3) {
    expect outcome.advice is not none
  }
}

test "a lag changes no advice" (feed: Feed, seed: u64, lag: u16) {
  rig = Rig { ..drawn_rig(feed, seed), sides: drawn_sides(~seed) }
  expect Rig { ..rig, lag }.run(0) == rig.run(0)
}
