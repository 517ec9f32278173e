// Checks the program against a robot that's really run. Its messages carry their readings along
// with them, so it knows what the program has to infer. It shares no code with the program.
import random
import ./explain
import ./export
import ./helpers { mistake_in, ms, played }
import ./report
import ./routes

const sensors: List<Text> = ["eye", "ear"]
const motors: List<Text> = ["leg", "arm"]
const outputs: List<Text> = ["map", "leg", "arm"]
const pairs: List<(Text, Text)> = [("eye", "leg"), ("eye", "arm"), ("ear", "leg"), ("ear", "arm")]
const handlers: List<Text> = ["see", "think", "walk"]

data Reading { order: Int, sensor: Text, number: Int, taken: Int, published: Int }

// The time that a sensor's oldest reading has spent at an input.
data Spent { sensor: Text, input: Text, hop: Text, unread: Int, reused: Int, running: Int }

data Cargo { readings: List<Reading> = [], spent: List<Spent> = [], is_complete: Bool = true }

data Packet {
  order: Int,
  topic: Text,
  number: Int,
  at: Int,
  cargo: Cargo,
  first_read: Int? = none,
  was_left: Bool = false,
}

type Kind = newest | queue | all

data Slot {
  handler: Text,
  topic: Text,
  kind: Kind,
  room: Int?,  // It's none if there's no limit.
  holds: Bool,
  hold_limit: Int?,
  held: Packet? = none,
  packets: List<Packet> = [],
  fates: List<Text> = [],
  reused: Int = 0,
  empty: Int = 0,
  refused: Int = 0,  // The runs that found the held packet too old.
  backlogged: Int = 0,
}

fn Slot.count(self, kind: Str) -> Int { @fates.count(fate => fate.starts_with(kind)) }

data Job { started: Int, got: List<Packet> = [], is_traced: Bool = true }

data Line { at: Int, handler: Text?, text: Text }

// A run that had both sensors' readings, and the newest from each.
data Fusion { handler: Text, earliest: Reading, latest: Reading }

fn Fusion.skew(self) -> Int { @latest.taken - @earliest.taken }

data World {
  lags: Map<Text, Int> = Map(),
  skew_limits: Map<Text, Int> = Map(),
  fusions: List<Fusion> = [],
  slots: List<Slot> = [],
  jobs: Map<Text, Job> = Map(),
  sent: List<Packet> = [],
  now: Int = 0,
  description: Text = "motor leg; motor arm;",
  lines: List<Line> = [],
}

fn World.wire(edit self, edit rng: random.Rng) {
  for (sensor, limit) in [("eye", "stale 9ms"), ("ear", "")] {
    has_lag = rng.below(2) == 0
    @lags[sensor] = if has_lag { rng.below(12) } else { 0 }
    lag = if has_lag { "lag {@lags[sensor]}ms" } else { "" }
    @description.add("sensor {sensor} {limit} {lag};")
  }

  for handler in handlers {
    @description.add("handler {handler}")
    if rng.below(4) > 0 {
      @skew_limits[handler] = rng.below(12)
      @description.add(" skew {@skew_limits[handler]}ms")
    }

    @description.add("; writes map; writes leg; writes arm;")
    if rng.below(4) == 0 { @jobs[handler] = Job { started: 0, is_traced: false } }
    for topic in sensors + outputs {
      if rng.below(2) == 0 { continue }
      kind = [Kind.newest, :queue, :all][rng.below(3)]
      room: Int? = if kind is :newest {
        1
      } else if rng.below(4) == 0 {
        none
      } else {
        1 + rng.below(3)
      }

      var policy = "{kind.name}"
      if kind is not :newest and room is some(depth) { policy.add(" {depth}") }
      holds = kind is not :newest and rng.below(2) == 0
      hold_limit: Int? = if holds and rng.below(3) > 0 { rng.below(25) } else { none }
      if holds { policy.add(" hold") }
      if hold_limit is some(limit) { policy.add(" {limit}ms") }
      @description.add("reads {topic} {policy};")
      @slots.push(Slot { handler, topic, kind, room, holds, hold_limit })
    }
  }
}

fn World.send(edit self, topic: Str, take cargo: Cargo) {
  (order, number) = (@sent.size, @sent.count(packet => packet.topic == topic) + 1)
  if sensors.has(topic) {
    taken = @now - @lags[topic]
    cargo.readings.push(Reading { order, sensor: topic, number, taken, published: @now })
  }

  packet = Packet { order, topic, number, at: @now, cargo }
  for edit slot in @slots {
    if slot.topic != topic { continue }
    slot.packets.push(copy packet)
    slot.fates.push("waiting,")
    room = slot.room else continue
    if slot.packets.size <= room { continue }
    lost = slot.packets.remove(0)
    if lost.first_read is none {
      slot.fates[lost.number - 1] = if slot.kind is :newest { "overwritten," } else { "dropped," }
    }
  }

  @sent.push(packet)
}

fn World.start(edit self, handler: Str) {
  var job = Job { started: @now }
  for edit slot in @slots {
    if slot.handler != handler { continue }
    if slot.packets.is_empty() {
      if slot.held is some(packet)
          and not (slot.hold_limit is some(limit) and @now > packet.at + limit) {
        slot.reused += 1
        job.got.push(copy packet)
      } else {
        slot.empty += 1
        if slot.held is not none { slot.refused += 1 }
      }

      continue
    }

    count = if slot.kind is :all { slot.packets.size } else { 1 }
    for edit packet in slot.packets[..count] {
      if packet.was_left { slot.backlogged += 1 }
      if packet.first_read is none {
        packet.first_read = @now
        slot.fates[packet.number - 1] = "used,{@now - packet.at}.000000"
      } else {
        slot.reused += 1
      }

      job.got.push(copy packet)
    }

    if slot.kind is not :newest {
      if slot.holds { slot.held = copy slot.packets[count - 1] }
      slot.packets.remove_range(0, count)
      for edit left in slot.packets { left.was_left = true }
    }
  }

  readings = job.got.flat_map(packet => packet.cargo.readings)
  newest = sensors.filter_map(
    sensor => readings.filter(each => each.sensor == sensor).max_by(each => each.number)
  )
  if newest.sorted_by(each => (each.taken, each.order)) is [earliest, latest] {
    @fusions.push(Fusion { handler, earliest, latest })
  }

  @jobs[handler] = job
}

fn Job.output(self, handler: Str, now: Int) -> Cargo {
  var cargo = Cargo { is_complete: @is_traced and @got.all(packet => packet.cargo.is_complete) }
  cargo.readings = @got.flat_map(packet => packet.cargo.readings).sorted_by(each => each.order)
  cargo.readings.dedup()
  for sensor in sensors {
    oldest = cargo.readings.first_where(reading => reading.sensor == sensor) else continue
    carriers = @got.filter(packet => packet.cargo.readings.has(oldest))
    packet = carriers.max_by(each => each.order) else panic("one brought it")
    first_read = packet.first_read else panic("it was read")
    cargo.spent.append(packet.cargo.spent.filter(spent => spent.sensor == sensor))
    cargo.spent.push(Spent {
      sensor,
      input: "{packet.topic} -> {handler}",
      hop: "{packet.topic} #{packet.number} -> {handler}",
      unread: first_read - packet.at,
      reused: @started - first_read,
      running: now - @started,
    })
  }

  cargo
}

fn World.log(edit self, handler: Text?, text: Str) { @lines.push(Line { at: @now, handler, text }) }

fn World.sample(edit self, sensor: Str) {
  @log(none, "publish {sensor}")
  @send(sensor, Cargo {})
}

fn World.step(edit self, edit rng: random.Rng) {
  @now += rng.below(3)  // A third of the events tie with the one before.
  handler = handlers[rng.below(3)]
  if rng.below(4) == 0 {
    @sample(sensors[rng.below(2)])
  } else if not @jobs.has(handler) {
    @log(handler, "start {handler}")
    @start(handler)
  } else if rng.below(2) == 0 {
    topic = outputs[rng.below(3)]
    @log(handler, "publish {topic} {handler}")
    @send(topic, @jobs[handler].output(handler, @now))
  } else {
    @log(handler, "end {handler}")
    @jobs.swap_remove(handler)
  }
}

fn lived(seed: u64, steps: u8) -> World {
  var world = World {}, rng = random.new(seed)
  world.wire(edit rng)
  burst_at = rng.below(600)
  for at in 0..Int(steps) + 30 {
    world.step(edit rng)

    // Some sessions have a burst of samples, which can make a large batch.
    for _ in 0..if at == burst_at { 20 } else { 0 } { world.sample(sensors[at % 2]) }
  }

  if rng.below(2) == 0 { world.shuffle_lines(edit rng) }
  world
}

// Lines with the same time stay in order, since nothing else says which came first.
fn World.shuffle_lines(edit self, edit rng: random.Rng) {
  var times = @lines.map(line => line.at), left = copy @lines
  rng.shuffle(edit times)
  @lines =
    times.map(at => left.remove(left.find_where(line => line.at == at) else panic("it's left")))
}

fn World.trace(self) -> Text { @lines.map(line => "{line.at} {line.text}").join(";") }

fn stamp(millis: Int) -> Text {
  if millis < 0 { "-{stamp(-millis)}" } else { "{millis / 1000}.{(millis % 1000).zero_pad(3)}" }
}

test "each message's fate is inferred" (seed: u64, steps: u8) {
  world = lived(seed, steps)
  var expected = List<Text>(), written = ""
  for slot in world.slots {
    for at, packet in world.sent.filter(each => each.topic == slot.topic) {
      expected.push("{slot.topic},{at + 1},{stamp(packet.at)},{slot.handler},{slot.fates[at]}")
    }
  }

  (robot, history) = played(world.description, world.trace())
  export.deliveries(robot, history, bytes => written.add(bytes.utf8_lossy()))
  expect written.lines()[1..].join("\n") == expected.join("\n")
}

test "each command's readings are inferred" (seed: u64, steps: u8) {
  world = lived(seed, steps)
  var expected = List<Text>(), written = ""
  for command in world.sent.filter(packet => motors.has(packet.topic)) {
    (sent, complete) =
      ("{command.topic},{command.number},{stamp(command.at)}", command.cargo.is_complete)
    if command.cargo.readings.is_empty() { expected.push("{sent},,,,,,{complete}") }
    for reading in command.cargo.readings {
      age = command.at - reading.taken
      sampled = "{reading.sensor},{reading.number},{stamp(reading.taken)}"
      expected.push(
        "{sent},{sampled},{age}.000000,{reading.sensor == "eye" and age > 9},{complete}"
      )
    }
  }

  (robot, history) = played(world.description, world.trace())
  export.readings(robot, history, bytes => written.add(bytes.utf8_lossy()))
  expect written.lines()[1..].join("\n") == expected.join("\n")
}

// The least length that this share of them don't exceed, in nanoseconds.
fn ranked(lengths: [Int], percent: Int) -> Int? {
  enough = lengths.filter(top => lengths.count(n => n <= top) * 100 >= lengths.size * percent)
  (try enough.min()) * ms
}

// What really happened between one sensor and one motor. `worst` is a command's number.
data Truth {
  ages: List<Int>,
  worst: Int?,
  reactions: List<Int>,
  sample_count: Int,
  spent: List<Spent>,
}

fn Packet.age_of(self, sensor: Str) -> Int? {
  @cargo.readings.filter(each => each.sensor == sensor).map(each => @at - each.taken).max()
}

fn World.samples(self, sensor: Str) -> List<Reading> {
  @sent.filter(packet => packet.topic == sensor).map(packet => packet.cargo.readings[0])
}

fn World.truth(self, sensor: Str, motor: Str) -> Truth {
  commands = @sent.filter(packet => packet.topic == motor)
  samples = @samples(sensor)
  ages = commands.filter_map(command => command.age_of(sensor))
  reactions = samples.filter_map(sample => {
    answer = try commands.first_where(command => {
      command.cargo.readings.any(each => each.sensor == sensor and each.number >= sample.number)
    })

    answer.at - sample.taken
  })

  Truth {
    worst: commands.first_where(command => command.age_of(sensor) == ages.max())?.number,
    ages,
    reactions,
    sample_count: samples.size,
    spent: commands.flat_map(command => command.cargo.spent).filter(each => each.sensor == sensor),
  }
}

test "each route's ages, reactions and waits are inferred" (seed: u64, steps: u8) {
  world = lived(seed, steps)
  (robot, history) = played(world.description, world.trace())
  found = routes.all(robot, history)
  for (sensor, motor) in pairs {
    Truth { ages, reactions, sample_count, spent, .. } = world.truth(sensor, motor)
    expect found.count(route => route.name(robot) == "{sensor} -> {motor}") == min(ages.size, 1)
    route = found.first_where(each => each.name(robot) == "{sensor} -> {motor}") else continue
    for (spread, lengths) in [(route.ages, ages[..]), (route.reactions, reactions[..])] {
      expect [0, 50, 95, 100].filter_map(percent => ranked(lengths, percent))
        == [spread.min, spread.median, spread.p95, spread.max].map(length => Int(length))
    }

    expect route.command_count == ages.size
    expect route.stale_count == ages.count(age => sensor == "eye" and age > 9)
    expect route.answered_count == reactions.size
    expect route.unanswered_count == sample_count - reactions.size

    expect spent.sum(each => each.unread + each.reused + each.running)
      == ages.sum(age => age - world.lags[sensor])
    expect route.stages.map(stage => robot.input_name(stage.input)).sorted()
      == Set.of(spent.map(each => each.input)).keys().sorted()
    for stage in route.stages {
      here = spent.filter(each => each.input == robot.input_name(stage.input))
      expect stage.mean.unread == here.sum(each => each.unread) * ms / ages.size
      expect stage.mean.reused == here.sum(each => each.reused) * ms / ages.size
      expect stage.mean.running == here.sum(each => each.running) * ms / ages.size
    }
  }
}

fn lines_under(printed: Str, title: Str) -> List<Str> {
  section = printed.split_text("\n\n").first_where(each => each.starts_with(title)) else return []
  copy section.lines()[1..]
}

fn squeezed(text: Str) -> Text { text.words().list().join(" ") }

// A table's rows below its heading, without the spaces that line up its columns.
fn body(printed: Str, title: Str) -> List<Text> {
  lines = lines_under(printed, title)
  if lines.is_empty() { [] } else { lines[1..].map(squeezed) }
}

// Each finding is joined into one line, which begins with its kind.
fn all_findings(printed: Str) -> List<Text> {
  lines_under(printed, "Findings").join("\n").replace("\n   ", " ").lines().map(squeezed)
}

fn findings(printed: Str, kind: Str) -> List<Text> {
  all_findings(printed).filter_map(line => "{try line.strip_prefix("{kind} ")}")
}

fn shown(nanos: Int) -> Text { stamp((nanos + 500) / 1000) }

fn shown_ranks(lengths: [Int]) -> Text {
  [0, 50, 95, 100].filter_map(percent => ranked(lengths, percent)).map(shown).join(" ")
}

// A table of delays in nanoseconds, below its heading.
fn World.delay_rows(self, sensor: Str, parts: [(Text, List<Int>)]) -> List<Text> {
  var rows =
    parts.map(((name, lengths)) => "{name} {lengths.map(shown).join(" ")} {shown(lengths.sum())}")
  lag = @lags[sensor] * ms
  if lag > 0 and not rows.is_empty() { rows.insert(0, "{sensor} lag - - - {shown(lag)}") }
  if rows.size > 1 {
    sums = [0, 1, 2].map(n => parts.sum(part => part.1[n]))
    rows.push("total {sums.map(shown).join(" ")} {shown(lag + sums.sum())}")
  }

  rows
}

test "explain prints a command's readings, and the path of each sensor's oldest" (
  seed: u64,
  steps: u8,
) {
  world = lived(seed, steps)
  (robot, history) = played(world.description, world.trace())
  for command in world.sent.filter(packet => motors.has(packet.topic)) {
    id = explain.find_command(robot, history, command.topic, command.number)
    printed = explain.story(robot, history, id)
    expect printed.starts_with(
      "{command.topic} #{command.number} was published at {stamp(command.at)} s."
    )
    expect printed.contains("began before the trace") == not command.cargo.is_complete
    expect body(printed, "The readings behind it") == command.cargo.readings.map(reading => {
      age = command.at - reading.taken
      flag = if reading.sensor == "eye" and age > 9 { " stale" } else { "" }
      "{reading.sensor} #{reading.number} {stamp(reading.published)} {age}.000{flag}"
    })

    for sensor in sensors {
      path = command.cargo.spent.filter(each => each.sensor == sensor)
      rows = body(printed, "Where its oldest {sensor} reading aged")
      expect rows == world.delay_rows(
        sensor,
        path.map(each => (each.hop, [each.unread * ms, each.reused * ms, each.running * ms])),
      )

      // The table ends with the reading's whole age.
      age = command.age_of(sensor) else continue
      expect rows[rows.size - 1].ends_with(" {age}.000")
    }
  }
}

test "the report prints each route's reactions, ages, worst command and waits" (
  seed: u64,
  steps: u8,
) {
  world = lived(seed, steps)
  (robot, history) = played(world.description, world.trace())
  printed = report.summary(robot, history)
  var reaction_rows = List<Text>(), age_rows = List<Text>(), stale_findings = List<Text>()
  for (sensor, motor) in pairs {
    name = "{sensor} -> {motor}"
    Truth { ages, worst, reactions, sample_count, spent } = world.truth(sensor, motor)
    means = Set.of(spent.map(each => each.input)).keys().map(input => {
      here = spent.filter(each => each.input == input)
      sums = [
        here.sum(each => each.unread),
        here.sum(each => each.reused),
        here.sum(each => each.running),
      ]
      (input, sums.map(sum => sum * ms / ages.size))
    })

    expect body(printed, "Where that age accumulated: {name}").sorted()
      == world.delay_rows(sensor, means).sorted()
    (some(greatest), some(number)) = (ages.max(), worst) else continue
    stale = ages.count(age => age > 9)
    stale_cell = if sensor == "eye" { "{stale}" } else { "-" }
    age_rows.push("{name} {ages.size} {stale_cell} {shown_ranks(ages)} #{number}")
    reaction_rows.push(
      "{name} {reactions.size} {sample_count - reactions.size} {shown_ranks(reactions)}"
    )
    if sensor == "eye" and stale > 0 {
      stale_findings.push(
        "{name}: {stale} of {ages.size.with_noun("command", "commands")} used a reading over "
          + "9.000 ms old. The worst is {motor} #{number}, at {greatest}.000 ms."
      )
    }
  }

  expect body(printed, "Reaction time") == reaction_rows
  expect body(printed, "Age of the oldest reading") == age_rows
  expect findings(printed, "stale") == stale_findings
}

test "the report begins with just the routes that are stalled" (
  seed: u64,
  steps: u8,
  is_cut_off: Bool,
) {
  var world = lived(seed, steps), stalls = List<Text>()

  // The handlers stop for good, while the sensors may go on.
  for n in 0..if is_cut_off { Int(seed % 100) } else { 0 } {
    world.now += 1
    world.sample(sensors[n % 2])
  }

  for (sensor, motor) in pairs {
    Truth { reactions, sample_count, .. } = world.truth(sensor, motor)
    slowest = reactions.max() else continue
    first = world.samples(sensor).get(reactions.size) else continue
    if world.now - first.taken <= 2 * slowest { continue }
    stalls.push(
      "{sensor} -> {motor}: {sample_count - reactions.size} of {sample_count} samples got no "
        + "answer. The first is {sensor} #{first.number}, which had waited "
        + "{world.now - first.taken}.000 ms when the trace ended."
    )
  }

  (robot, history) = played(world.description, world.trace())
  printed = report.summary(robot, history)
  expect findings(printed, "stalled") == stalls
  expect all_findings(printed)[..stalls.size].all(line => line.starts_with("stalled "))
}

test "the report prints each input's counts, losses and backlog" (seed: u64, steps: u8) {
  world = lived(seed, steps)
  (robot, history) = played(world.description, world.trace())
  printed = report.summary(robot, history)
  var counts = List<Text>(), losses = List<Text>(), backlogs = List<Text>()
  for slot in world.slots {
    name = "{slot.topic} -> {slot.handler}"
    (used, overwritten) = (slot.count("used"), slot.count("overwritten"))
    (dropped, waiting) = (slot.count("dropped"), slot.count("waiting"))
    counts.push(
      "{name} {slot.fates.size} {used} {overwritten} {dropped} {waiting} {slot.reused} {slot.empty}"
    )
    if dropped > 0 {
      losses.push("{name}: {dropped} of {slot.fates.size} messages fell out of a full queue.")
    }

    if slot.backlogged > 0 {
      backlogs.push(
        "{name}: {slot.backlogged} of {used} used messages had to wait while a run took an older one."
      )
    }
  }

  expect body(printed, "What became of each message") == counts
  expect findings(printed, "dropped") == losses
  expect findings(printed, "backlog") == backlogs
}

test "just the inputs that were starved are reported, straight after the skews" (
  seed: u64,
  steps: u8,
  is_brief: Bool,
) {
  var world = lived(seed, steps), starved = List<Text>()

  // In a brief session, many topics have no messages, and some handlers never start.
  if is_brief {
    var rng = random.new(seed)
    world = World {}
    world.wire(edit rng)
    for _ in 0..=steps % 16 { world.step(edit rng) }
  }

  (robot, history) = played(world.description, world.trace())
  printed = report.summary(robot, history)
  for slot in world.slots {
    name = "{slot.topic} -> {slot.handler}"
    starts = world.lines.count(line => line.text == "start {slot.handler}")
    runs = starts.with_noun("run", "runs")
    if starts > 0 and world.sent.all(packet => packet.topic != slot.topic) {
      starved.push("{name}: {starts} of {runs} got nothing, as its topic had no messages.")
    }

    if slot.refused > 0 and slot.hold_limit is some(limit) {
      starved.push(
        "{name}: {slot.refused} of {runs} got nothing, as the held message was over {limit}.000 ms old."
      )
    }
  }

  expect findings(printed, "starved") == starved
  ahead = ["stalled", "stale", "skew"].sum(kind => findings(printed, kind).size)
  expect all_findings(printed)[ahead..ahead + starved.size]
    .all(line => line.starts_with("starved "))
}

test "the report counts the commands that are blind or incomplete" (seed: u64, steps: u8) {
  world = lived(seed, steps)
  (robot, history) = played(world.description, world.trace())
  printed = report.summary(robot, history)
  var blind = List<Text>(), incomplete = List<Text>()
  for motor in motors {
    cargoes = world.sent.filter(packet => packet.topic == motor).map(packet => packet.cargo)
    whole = cargoes.size.with_noun("command", "commands")
    blind_count = cargoes.count(cargo => cargo.is_complete and cargo.readings.is_empty())
    incomplete_count = cargoes.count(cargo => not cargo.is_complete)
    if blind_count > 0 {
      blind.push("{motor}: {blind_count} of {whole} used no reading at all.")
    }

    if incomplete_count > 0 {
      incomplete.push(
        "{motor}: {incomplete_count} of {whole} may have used older readings than are shown, "
          + "by way of a run that began before the trace."
      )
    }
  }

  expect findings(printed, "blind") == blind
  expect findings(printed, "incomplete") == incomplete
}

test "the report prints each handler's skews" (seed: u64, steps: u8) {
  world = lived(seed, steps)
  (robot, history) = played(world.description, world.trace())
  printed = report.summary(robot, history)
  var rows = List<Text>(), skewed = List<Text>()
  for handler, limit in world.skew_limits {
    runs = world.fusions.filter(run => run.handler == handler)
    skews = runs.map(run => run.skew())
    worst = runs.first_where(run => run.skew() == skews.max()) else continue
    over = skews.count(skew => skew > limit)
    rows.push("{handler} {runs.size} {over} {shown_ranks(skews)}")
    if over == 0 { continue }
    skewed.push(
      "{handler}: {over} of {runs.size.with_noun("run", "runs")} combined readings over "
        + "{limit}.000 ms apart. The worst had {worst.earliest.sensor} #{worst.earliest.number} "
        + "and {worst.latest.sensor} #{worst.latest.number}, {worst.skew()}.000 ms apart."
    )
  }

  expect printed.contains("Skew between") == not rows.is_empty()
  expect body(printed, "Skew between") == rows
  expect findings(printed, "skew") == skewed
  ahead = findings(printed, "stalled").size + findings(printed, "stale").size
  expect all_findings(printed)[ahead..ahead + skewed.size].all(line => line.starts_with("skew "))
}

// Logs an event that can't happen now, and returns what's wrong with it. Nothing is impossible for
// a handler that the trace hasn't shown yet.
fn World.lie(edit self, edit rng: random.Rng) -> Text? {
  handler = handlers[rng.below(3)]
  if not @lines.any(line => line.handler == handler) { return none }
  if @jobs.has(handler) {
    @log(handler, "start {handler}")
    "{handler} starts, but its last run hasn't ended"
  } else if rng.below(2) == 0 {
    @log(handler, "publish leg {handler}")
    "{handler} publishes leg, but isn't running"
  } else {
    @log(handler, "end {handler}")
    "{handler} ends, but isn't running"
  }
}

test "the earliest impossible event is refused, with its line" (seed: u64, steps: u8) {
  var world = World {}, rng = random.new(seed), complaints = List<Text>()
  world.wire(edit rng)
  for _ in 0..steps { world.step(edit rng) }
  while complaints.size < 2 {
    world.step(edit rng)
    if world.lie(edit rng) is some(message) {
      world.lines[world.lines.size - 1].text.add(" # lie {complaints.size}")
      complaints.push(message)
    }
  }

  if rng.below(2) == 0 { world.shuffle_lines(edit rng) }
  first = world.lines.find_where(line => line.text.ends_with("# lie 0")) else panic("it was logged")
  expect mistake_in(() => played(world.description, world.trace()))
    == "{first + 1}: {complaints[0]}"
}
