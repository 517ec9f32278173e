import ./helpers { ms, played, reflex, run, timed }

// Two seconds of a sensor that starts at 10 ms, and a 50 ms timer that starts at `phase`.
fn ticking(policy: Str, sensor_period: Int, phase: Int) -> (Robot, History) {
  var lines = ""
  for n in 0..2000 / sensor_period { lines.add("{10 + n * sensor_period} publish eye;") }
  for n in 0..40 { lines.add(run(phase + n * 50, "walk", "leg")) }
  played(timed(policy), lines)
}

fn waits_in(session: (Robot, History)) -> List<Nanos> {
  usage.of(session.1, InputId(0)).phase_waits
}

fn advice(session: (Robot, History)) -> Shift? {
  (described, past) = session
  better_phase(described, past, InputId(0), try period(past, HandlerId(0)), waits_in(session))
}

test "a timer that just misses its input is found, and moving it saves what was promised" {
  (policy, sensor_period) = (each("newest", "queue"), each(50, 100))
  unlucky = ticking(policy, sensor_period, 58)
  expect advice(unlucky) == Shift { earlier_by: 48 * ms, saving: 48 * ms }
  expect waits_in(unlucky).min() == 48 * ms
  expect waits_in(ticking(policy, sensor_period, 58 - 48)).max() == 0
}

test "a timer that follows its input closely is left alone" {
  expect advice(ticking("newest", 50, each(10, 22))) is none
  expect advice(ticking("newest", 50, 23)) is not none
}

test "no phase is unlucky if the rates are unrelated" {
  expect advice(ticking("newest", each(7, 33, 71), each(0..50))) is none
}

test "one lucky message doesn't hide the rest, and a few prove nothing" {
  expect estimate(100, [90, 5, 92, 91, 90, 95, 93, 90, 90, 400])
    == Shift { earlier_by: 90, saving: 80 }
  expect estimate(100, [90; 7]) is none
  expect estimate(0, [0; 8]) is none
}

test "no other shift saves more" (drawn: [u8; 8]) {
  waits = drawn.map(wait => Int(wait))
  savings =
    List.filled_by(256, shift => waits.sum(wait => wait - (wait - shift).floor_mod(256)) / 8)
  match estimate(256, waits) {
    some(best) => expect best.saving == savings.max() and best.saving == savings[best.earlier_by]
    none => expect savings.all(saving => saving < 64)
  }
}

test "a skipped tick doesn't change the period, and one tick has none" {
  lines = [0, 10, 20, 50, 60].map(at => run(at, "walk", "leg")).join("")
  expect period(played(reflex("newest"), lines).1, HandlerId(0)) == 10 * ms
  expect period(played(reflex("newest"), "0 start walk").1, HandlerId(0)) is none
}
