// The robot's description: its sensors, handlers and motors, and the topics that join them.
import ./inbox { Depth, Hold, Policy }
import ./lines { Mistake }
import ./times { Elapsed, Nanos }

pub type TopicId = index of Robot.topics
pub type HandlerId = index of Robot.handlers
pub type InputId = index of Robot.inputs

// How long before it's published each of a sensor's samples is taken. It's an hour at most.
pub type Lag = Nanos where 0 <= it <= 3_600_000_000_000

pub type Role = sensor(stale_after: Nanos?, lag: Lag) | motor | between

// `line` is where the description first names it.
pub data Topic { name: Text, line: Int, role: Role = :between, writers: List<HandlerId> = [] }
pub data Handler { name: Text, is_timer: Bool, skew_limit: Nanos?, inputs: List<InputId> = [] }
pub data Input { handler: HandlerId, topic: TopicId, policy: Policy }

pub type Robot {
  pub readonly topics: List<Topic> = [],
  pub readonly handlers: List<Handler> = [],
  pub readonly inputs: List<Input> = [],
  pub readonly sensors: List<TopicId> = [],
  pub readonly motors: List<TopicId> = [],
  topic_ids: Map<Text, TopicId> = Map(),
  handler_ids: Map<Text, HandlerId> = Map(),
}

pub fn Robot.find_topic(self, name: Str) -> TopicId? { @topic_ids.get(name) }
pub fn Robot.find_handler(self, name: Str) -> HandlerId? { @handler_ids.get(name) }

pub fn Robot.input_name(self, input: InputId) -> Text {
  "{input.topic.name} -> {input.handler.name}"
}

pub fn Topic.stale_after(self) -> Nanos? {
  if @role is :sensor(limit, _) { limit } else { none }
}

pub fn Topic.lag(self) -> Lag {
  if @role is :sensor(_, lag) { lag } else { 0 }
}

pub spec fn lag_of(robot: Robot, topic: TopicId) -> Int {
  if robot.topics.get(Int(topic))?.role is some(:sensor(_, lag)) { lag } else { 0 }
}

pub fn Topic.is_stale(self, age: Elapsed) -> Bool { @stale_after() is some(limit) and age > limit }

pub fn parse(description: [u8]) -> Robot {
  var robot = Robot {}, line = 0
  for bytes in (description.strip_prefix("\u{feff}") else description).split('\n') {
    line += 1
    robot.add_line(line, lines.words(line, bytes))
  }

  robot.check_wiring()
  robot
}

fn Robot.add_line(edit self, line: Int, words: [Str]) {
  if words.any(word => word.char_list().any(char => char.is_unsafe_to_print())) {
    fail Mistake { line, message: "the line has a control character" }
  }

  match words {
    [] => {}
    ["sensor", name, ..] => @sensors.push(@declare(line, name, parse_sensor(line, words[2..])))
    ["motor", name] => @motors.push(@declare(line, name, :motor))
    ["handler", name, ..] => @add_handler(line, parse_handler(line, name, words[2..]))
    ["reads", name, ..] => @add_input(line, name, parse_policy(line, words[2..]))
    ["writes", name] => @add_output(line, name)
    [keyword, ..] => fail malformed(line, keyword)
  }
}

table usage(keyword: Str) -> Str {
  "sensor"  => "sensor TOPIC [stale AGE] [lag LENGTH]"
  "motor"   => "motor TOPIC"
  "handler" => "handler NAME [timer] [skew LIMIT]"
  "reads"   => "reads TOPIC newest, or reads TOPIC queue|all [DEPTH] [hold [AGE]]"
  "writes"  => "writes TOPIC"
  else      => "sensor, motor, handler, reads or writes"
}

fn malformed(line: Int, keyword: Str) -> Mistake {
  Mistake { line, message: "expected {usage(keyword)}" }
}

fn parse_sensor(line: Int, words: [Str]) -> Role {
  match words {
    [] => :sensor(none, 0)
    ["stale", age] => :sensor(parse_length(line, "an age", age), 0)
    ["lag", lag] => :sensor(none, parse_lag(line, lag))
    ["stale", age, "lag", lag] => :sensor(parse_length(line, "an age", age), parse_lag(line, lag))
    else => fail malformed(line, "sensor")
  }
}

fn parse_lag(line: Int, word: Str) -> Lag {
  Lag.of(parse_length(line, "a lag", word))
    else fail Mistake { line, message: "expected a lag of at most 3600s, but got {word}" }
}

fn parse_handler(line: Int, name: Str, words: [Str]) -> Handler {
  skew_limit: Nanos? = match words {
    [] | ["timer"] => none
    ["skew", limit] | ["timer", "skew", limit] => parse_length(line, "a limit", limit)
    else => fail malformed(line, "handler")
  }

  Handler { name, is_timer: words is ["timer", ..], skew_limit }
}

fn parse_policy(line: Int, words: [Str]) -> Policy {
  kind: inbox.Kind = match words {
    ["newest"] => return inbox.newest
    ["queue", ..] => :queue
    ["all", ..] => :all
    else => fail malformed(line, "reads")
  }

  end = words.find("hold") else words.size
  depth: Depth? = match words[1..end] {
    [] => none
    [digits] => parse_depth(line, digits)
    else => fail malformed(line, "reads")
  }

  Policy { kind, depth, hold: parse_hold(line, words[end..]) }
}

fn parse_hold(line: Int, words: [Str]) -> Hold {
  match words {
    [] => :off
    ["hold"] => :forever
    ["hold", age] => :up_to(parse_length(line, "an age", age))
    else => fail malformed(line, "reads")
  }
}

fn parse_length(line: Int, what: Str, word: Str) -> Nanos {
  times.parse_length(word)
    else fail Mistake { line, message: "expected {what} such as 80ms, but got {word}" }
}

fn parse_depth(line: Int, digits: Str) -> Depth {
  if digits.to_int() is some(number) and Depth.of(number) is some(depth) { return depth }
  fail Mistake { line, message: "expected a depth of 1 or more, but got {digits}" }
}

// A topic between two handlers needs no declaration, so naming one creates it.
fn Robot.mention(edit self, line: Int, name: Str) -> TopicId {
  if @find_topic(name) is some(known) { return known }
  id = TopicId(@topics.size)
  @topics.push(Topic { name, line })
  @topic_ids[name] = id
  id
}

fn Robot.declare(edit self, line: Int, name: Str, role: Role) -> TopicId {
  topic = @mention(line, name)
  if topic.role is not :between { fail Mistake { line, message: "{name} is already declared" } }
  @topics[topic].role = role
  topic
}

fn Robot.add_handler(edit self, line: Int, take handler: Handler) {
  if @handler_ids.has(handler.name) {
    fail Mistake { line, message: "{handler.name} is already declared" }
  }

  @handler_ids[handler.name] = HandlerId(@handlers.size)
  @handlers.push(handler)
}

fn Robot.current_handler(self, line: Int) -> HandlerId {
  if @handlers.is_empty() {
    fail Mistake { line, message: "expected a handler above this line" }
  }

  HandlerId(@handlers.size - 1)
}

fn Robot.add_input(edit self, line: Int, name: Str, policy: Policy) {
  handler = @current_handler(line)
  topic = @mention(line, name)
  if handler.inputs.any(input => input.topic == topic) {
    fail Mistake { line, message: "{handler.name} already reads {name}" }
  }

  @handlers[handler].inputs.push(InputId(@inputs.size))
  @inputs.push(Input { handler, topic, policy })
}

fn Robot.add_output(edit self, line: Int, name: Str) {
  handler = @current_handler(line)
  topic = @mention(line, name)
  if topic.writers.has(handler) {
    fail Mistake { line, message: "{handler.name} already writes {name}" }
  }

  @topics[topic].writers.push(handler)
}

fn Robot.check_wiring(self) {
  for topic in @topics {
    (line, name) = (topic.line, topic.name)
    if topic.role is :sensor(_, _) and topic.writers.first() is some(writer) {
      fail Mistake { line, message: "{name} is a sensor, so {writer.name} can't write it" }
    }

    if topic.role is not :sensor(_, _) and topic.writers.is_empty() {
      fail Mistake { line, message: "{name} isn't a sensor, and no handler writes it" }
    }
  }

  if @sensors.is_empty() {
    fail Mistake { line: none, message: "the description has no sensor" }
  }

  if @motors.is_empty() {
    fail Mistake { line: none, message: "the description has no motor" }
  }
}
