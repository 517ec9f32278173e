// What the description and the trace have in common: both are lines of words, and # starts a
// comment.

// Something that's wrong with a file. It has no line if it's about the file as a whole.
pub data Mistake { line: Int?, message: Text }

// An editor may show this as several lines, of which a comment would hide all but the first.
spec fn goes_on_after_return(bytes: [u8]) -> Bool {
  any at, byte in bytes { not byte.is_space() and bytes[..at].has('\r') }
}

pub fn words(line: Int, bytes: [u8]) -> List<Str> {
  claim fails == (goes_on_after_return(bytes) or bytes.cut('#').0.utf8() is none)
  claim if fails Mistake(mistake) { mistake.line == line }

  if bytes.find('\r') is some(at) and bytes[at..].any(byte => not byte.is_space()) {
    fail Mistake {
      line,
      message: "a carriage return has text after it, but only a line feed ends a line",
    }
  }

  (before_comment, _) = bytes.cut('#')
  text = before_comment.utf8() else fail Mistake { line, message: "the line isn't UTF-8" }
  text.words().list()
}

expect words(1, " a\tb  c# d") == ["a", "b", "c"]
expect words(1, "a # b\r \t\r") == ["a"]
expect words(7, each("a\rb", "\ra", "a\r#", "# a\r \rb")) fails Mistake { line: 7, .. }
expect words(7, [0xff]) fails Mistake { line: 7, .. }
