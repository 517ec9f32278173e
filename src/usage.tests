import ./helpers { ms, played, reflex }

fn usage_with(policy: Str, lines: Str) -> Usage { of(played(reflex(policy), lines).1, InputId(0)) }

test "with no new message, the newest is reused and a queue is empty" {
  lines = "0 start walk; 0 end walk; 1 publish eye; 2 start walk; 2 end walk; 3 start walk"
  expect usage_with("newest", lines) is Usage { reused: 1, empty: 1, .. }
  expect usage_with("queue", lines) is Usage { reused: 0, empty: 2, .. }
}

test "a message that an earlier run left is backlog, and not a matter of phase" {
  lines = "0 publish eye; 0 publish eye; 0 start walk; 1 end walk; 10 start walk; 10 publish eye;"
    + "11 end walk; 20 start walk"
  expect usage_with("queue", lines) == Usage { backlogged: 1, phase_waits: [10 * ms] }
}

test "each message of a batch has a wait, and none is backlog" {
  lines = "0 publish eye; 0 publish eye; 1 start walk; 1 end walk; 2 publish eye; 3 publish eye;"
    + "10 start walk; 10 end walk; 20 start walk"
  expect usage_with("all", lines) == Usage { empty: 1, phase_waits: [8 * ms, 7 * ms] }
}
