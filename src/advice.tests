// Checks the advice on timers by taking it: a robot is run, and then run again with its timer moved
// by as much as the report printed.
import random
import ./findings
import ./helpers { ms, played }
import ./routes
import ./times

const us = 1000
const period = 50 * ms

// Where the messages at the timer's input come from.
type Feed =
  | sensor
  | relay        // A handler that each sample starts, and that also reads the timer's output.
  | other_timer  // The same handler, on a timer of its own.
  | memory       // The timer itself.
  | reply        // Two handlers in a row, which the timer's output starts.
  | mixed        // Both the relay and the reply.

// A sensor, and a timer with one input. Times are in nanoseconds.
data Rig { feed: Feed, policy: Text, samples: List<Int>, ticks: List<Int> }

fn beats(edit rng: random.Rng, first: Int, gap: Int) -> List<Int> {
  jitter = [1, us, 200 * us, 4 * ms][rng.below(4)]
  List.filled_by(30 * period / gap, n => first + n * gap + rng.below(jitter))
}

fn drawn_rig(feed: Feed, seed: u64) -> Rig {
  var rng = random.new(seed)
  policy = ["newest", "queue", "queue 1", "queue 2", "queue 5"][rng.below(5)]
  sensor_period = [7, 10, 25, 50, 50, 50, 71, 100][rng.below(8)] * ms
  var samples = beats(edit rng, rng.below(100) * ms, sensor_period)
  if rng.below(3) == 0 { samples[rng.below(samples.size)] += rng.below(40) * ms }
  first_tick = rng.below(50) * ms
  ticks = [first_tick] + beats(edit rng, first_tick + period + 5 * ms, period)
  Rig { feed, policy, samples, ticks }
}

// What happened at the timer's input. `waits` leaves out the run that started the timer up.
data Outcome { waits: List<Int>, is_orderly: Bool, advice: Text? }

fn Rig.description(self) -> Text {
  topic = match @feed {
    :sensor => "eye"
    :memory => "leg"
    else => "map"
  }

  """
    sensor eye; motor leg; handler walk timer; reads {topic} {@policy}; writes leg;
    handler see {if @feed is :other_timer { "timer" } else { "" }};
    reads eye queue; reads leg newest; writes map;
    handler ask; reads leg queue; writes plan; handler chart; reads plan queue; writes map
    """
}

// The lines of a run that takes no time.
fn run_at(at: Int, handler: Str, topic: Str) -> Text {
  stamp = times.exact_millis(at)
  "{stamp} start {handler}; {stamp} publish {topic} {handler}; {stamp} end {handler};"
}

// Runs the robot, with each tick but the first this much earlier.
fn Rig.run(self, earlier_by: Int) -> Outcome {
  var lines = ""
  for at in @samples {
    if @feed is not :other_timer { lines.add("{times.exact_millis(at)} publish eye;") }
    if @feed is :relay | :other_timer | :mixed { lines.add(run_at(at, "see", "map")) }
  }

  for n, tick in @ticks {
    at = if n == 0 { tick } else { tick - earlier_by }
    lines.add(run_at(at, "walk", "leg"))
    if @feed is :reply | :mixed {
      lines.add(run_at(at + ms, "ask", "plan") + run_at(at + 2 * ms, "chart", "map"))
    }
  }

  (robot, history) = played(@description(), lines)
  found = findings.all(robot, history, routes.all(robot, history))
    .filter(finding => finding.text.contains("-> walk:"))
  start_up = history.runs.find_where(run => run.handler == history.inputs[0].handler)
  waits = history.inboxes[0].deliveries.filter_map(delivery => {
    :used(run) = delivery.fate else return none
    if run == start_up { return none }
    history.runs[run].started - history.messages[delivery.message].published
  })

  Outcome {
    waits,
    is_orderly: found.all(finding => finding.kind is not :backlog | :dropped),
    advice: found.first_where(finding => finding.kind is :phase)?.text,
  }
}

fn Outcome.mean_wait(self) -> Int { @waits.sum() / @waits.size }

// The lengths in a finding, as they were printed.
fn lengths_in(text: Str) -> List<Int> {
  text.words().filter_map(word => times.parse_length("{word}ms"))
}

test "moving a timer as advised saves what was promised" (feed: Feed, seed: u64) {
  rig = drawn_rig(feed, seed)
  before = rig.run(0)
  [shown_period, earlier_by, promised] =
    lengths_in(before.advice else return) else panic("advice has three lengths")
  saved = before.mean_wait() - rig.run(earlier_by).mean_wait()
  expect times.millis(saved) == times.millis(promised)
  expect 0 < earlier_by < shown_period
  expect saved * 4 >= shown_period - us
}

test "a timer that keeps up, but makes every message wait, gets advice" (seed: u64) {
  outcome = drawn_rig(each(:sensor, :relay, :other_timer), seed).run(0)
  if outcome.is_orderly and outcome.waits.all(wait => wait >= period / 3) {
    expect outcome.advice is not none
  }
}
