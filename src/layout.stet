import unicode { Align }
import ./times
import ./waits { Delay }

// Lays out a title over a table that has a column of names, and then columns of numbers.
pub fn section(title: Str, rows: [List<Text>]) -> Text {
  alignments =
    List.filled_by(rows[0].size, column => if column == 0 { Align.left } else { Align.right })
  indented(title, unicode.format_table(rows, alignments))
}

pub fn indented(title: Str, body: Str) -> Text {
  "{title}\n" + body.lines().map(line => "  {line}\n").join("")
}

// Lays out the delays at some named inputs, with their totals.
pub fn delays(title: Str, parts: [(Text, Delay)]) -> Text {
  var rows: List<List<Text>> = [["input", "unread", "reused", "running", "total"]]
  for (name, delay) in parts { rows.push(delay_row(name, delay)) }

  if parts.size > 1 {
    total = Delay {
      unread: parts.sum(((_, delay)) => delay.unread),
      reused: parts.sum(((_, delay)) => delay.reused),
      running: parts.sum(((_, delay)) => delay.running),
    }

    rows.push(delay_row("total", total))
  }

  section(title, rows)
}

fn delay_row(name: Str, delay: Delay) -> List<Text> {
  var row: List<Text> = [name]
  row.append([delay.unread, delay.reused, delay.running, delay.total()].map(times.millis))
  row
}

expect section("Pets", [["kind", "n"], ["cat", "12"]]) == "Pets\n  kind   n\n  cat   12\n"
