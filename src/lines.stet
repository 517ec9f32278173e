// What the description and the trace have in common: both are lines of words, and # starts a
// comment.

// Something that's wrong with a file. It has no line if it's about the file as a whole.
pub data Mistake { line: Int?, message: Text }

pub fn words(line: Int, bytes: [u8]) -> List<Str> {
  (before_comment, _) = bytes.cut('#')
  text = before_comment.utf8() else fail Mistake { line, message: "the line isn't UTF-8" }
  text.words().list()
}

expect words(1, " a\tb  c# d") == ["a", "b", "c"]
expect words(7, [0xff]) fails Mistake { line: 7, .. }
