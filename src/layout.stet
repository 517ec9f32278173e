import unicode { Align }

// Lays out a title over a table that has a column of names, and then columns of numbers.
pub fn section(title: Str, rows: [List<Text>]) -> Text {
  alignments =
    List.filled_by(rows[0].size, column => if column == 0 { Align.left } else { Align.right })
  indented(title, unicode.format_table(rows, alignments))
}

pub fn indented(title: Str, body: Str) -> Text {
  "{title}\n" + body.lines().map(line => "  {line}\n").join("")
}

expect section("Pets", [["kind", "n"], ["cat", "12"]]) == "Pets\n  kind   n\n  cat   12\n"
