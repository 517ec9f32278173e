import ./helpers { played, reflex, run }

fn told(description: Str, lines: Str, number: Int) -> Text {
  (described, past) = played(description, lines)
  story(described, past, find_command(described, past, "leg", number))
}

test "every reading is listed with its own age, and the oldest is followed" {
  description = reflex("newest").replace("sensor eye", "sensor eye stale 20ms")
    + "; reads map newest; handler chart; reads eye queue; writes map"
  lines = "0 publish eye;"
    + run(1, "chart", "map")
    + run(9, "walk", "leg")
    + "48 publish eye;"
    + run(49, "walk", "leg")
  expect told(description, lines, 2) == """
    leg #2 was published at 0.050 s.

    The readings behind it
      reading  published (s)  age (ms)
      eye #1           0.000    50.000  stale
      eye #2           0.048     2.000

    Where its oldest eye reading aged (ms)
      input            unread  reused  running   total
      eye #1 -> chart   1.000   0.000    1.000   2.000
      map #1 -> walk    7.000  40.000    1.000  48.000
      total             8.000  40.000    2.000  50.000

    """
}

test "a lag is the first part of a reading's age, and leaves its published time alone" {
  description = reflex("newest").replace("sensor eye", "sensor eye stale 20ms lag 40ms")
  expect told(description, "10 publish eye;" + run(12, "walk", "leg"), 1) == """
    leg #1 was published at 0.013 s.

    The readings behind it
      reading  published (s)  age (ms)
      eye #1           0.010    43.000  stale

    Where its oldest eye reading aged (ms)
      input           unread  reused  running   total
      eye lag              -       -        -  40.000
      eye #1 -> walk   2.000   0.000    1.000   3.000
      total            2.000   0.000    1.000  43.000

    """
}

test "a command with no known reading says so" {
  expect told(reflex("newest"), run(0, "walk", "leg"), 1)
    == "leg #1 was published at 0.001 s.\n\nNo reading in the trace led to it.\n"
  expect told(reflex("newest"), "0 publish eye; 1 publish leg", 1)
    .contains("began before the trace")
}
