import ./helpers { mistake_in, played, reflex }

// For each run, the numbers of the messages that it consumed.
fn consumed(description: Str, lines: Str) -> List<List<Int>> {
  (_, past) = played(description, lines)
  past.runs.map(run => run.reads.map(got => past.messages[got.message].number))
}

fn complaint(lines: Str) -> Text { mistake_in(() => played(reflex("newest"), lines)) }

test "a message that arrives during a run is left for the next" {
  lines = "0 publish eye; 1 start walk; 2 publish eye; 3 publish leg; 3 end walk; 4 start walk"
  expect consumed(reflex(each("newest", "queue")), lines) == [[1], [2]]
}

test "at the same time, the order of the lines decides" {
  expect consumed(reflex("queue"), "5 publish eye; 5 start walk") == [[1]]
  expect consumed(reflex("queue"), "5 start walk; 5 publish eye") == [[]]
}

test "otherwise the times decide, so that logs can be joined" {
  expect consumed(reflex("queue"), "6 publish eye; 5 start walk") == [[]]
  expect consumed(reflex("queue"), "6 start walk; 5 publish eye") == [[1]]
}

test "each reader of a topic gets its own copy" {
  description = reflex("queue") + "; handler watch; reads eye newest"
  lines = "0 publish eye; 1 publish eye; 2 start watch; 3 start walk"
  expect consumed(description, lines) == [[2], [1]]
}

fn starts(times: [Str]) -> Text { times.map(at => "{at} start walk; {at} end walk;").join("") }

test "only a batch's last message is held, until it's past its age" {
  lines = "0 publish eye; 1 publish eye;" + starts(["2", "6", "6.000001"])
  expect consumed(reflex("all hold"), lines) == [[1, 2], [2], [2]]
  expect consumed(reflex("all hold 5ms"), lines) == [[1, 2], [2], []]
}

test "the age never keeps a run from a waiting message, and a held one takes no room" {
  lines = "0 publish eye;"
    + starts(["0", "0"])
    + "1 publish eye; 2 publish eye;"
    + starts(["7", "8", "9"])
  expect consumed(reflex("queue 2 hold 0ms"), lines) == [[1], [1], [2], [3], []]
}

test "a trace may begin and end in mid-run" {
  lines = "0 publish eye; 1 publish leg; 2 end walk; 3 start walk; 4 publish leg"
  (described, past) = played(reflex("newest"), lines)
  expect past.published_on(described.motors[0]).map(id => past.messages[id].source)
    == [:before_trace, :run(0)]
  expect complaint("0 end walk") == "none"
}

test "what can't have happened is refused" {
  expect complaint(each("0 start walk", "0 publish leg") + "; 1 start walk")
    == "2: walk starts, but its last run hasn't ended"
  expect complaint("0 end walk; 1 end walk") == "2: walk ends, but isn't running"
  expect complaint("2 publish leg; 0 start walk; 1 end walk")
    == "1: walk publishes leg, but isn't running"
}
