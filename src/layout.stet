import unicode { Align }
import ./robot { Lag, Topic }
import ./times
import ./waits { Delay }

// Lays out a title over a table that has a column of names, and then columns of numbers.
pub fn section(title: Str, rows: [List<Text>]) -> Text {
  alignments =
    List.filled_by(rows[0].size, column => if column == 0 { Align.left } else { Align.right })
  indented(title, unicode.format_table(rows, alignments))
}

pub fn indented(title: Str, body: Str) -> Text {
  "{title}\n" + body.lines().map(line => "  {line}\n").join("")
}

// Lays out a sensor's lag and its readings' delays at some named inputs, which add up to their age.
pub fn delays(title: Str, sensor: Topic, parts: [(Text, Delay)]) -> Text {
  var rows: List<List<Text>> = [["input", "unread", "reused", "running", "total"]]
  lag = sensor.lag()
  if lag > 0 {
    rows.push(["{sensor.name} lag", "-", "-", "-", times.millis(lag)])
  }

  for (name, delay) in parts { rows.push(delay_row(name, delay)) }

  if parts.size > 1 or lag > 0 {
    total = Delay {
      unread: parts.sum(((_, delay)) => delay.unread),
      reused: parts.sum(((_, delay)) => delay.reused),
      running: parts.sum(((_, delay)) => delay.running),
    }

    rows.push(delay_row("total", total, lag))
  }

  section(title, rows)
}

fn delay_row(name: Str, delay: Delay, lag: Lag = 0) -> List<Text> {
  var row: List<Text> = [name]
  row.append([delay.unread, delay.reused, delay.running].map(times.millis))
  row.push(times.millis(i128(lag) + delay.total()))
  row
}

expect section("Pets", [["kind", "n"], ["cat", "12"]]) == "Pets\n  kind   n\n  cat   12\n"
