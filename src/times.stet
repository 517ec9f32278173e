// Times and lengths of time. Both count nanoseconds, as robots' tracers do. A Duration only has
// microseconds, which would turn events that are close together into ties.

// A reading of the trace's clock. The difference between any two fits in an Int.
pub type Time = Int where it >= 0

// A length of time.
pub type Nanos = Int

// The time from one thing to a later one. It has room for the whole of the trace's clock, and for
// something that happened before that began.
pub type Elapsed = u64

type Seconds = Decimal(9)
type ExactMillis = Decimal(6)
type Thousandths = Decimal(3)

// Reads a number of seconds, such as "12.5".
pub fn parse_time(text: Str) -> Time? { Time.of((try Seconds.read(text)).units) }

// Reads a length with its unit, such as "1.5s", "80ms" or "250us".
pub fn parse_length(text: Str) -> Nanos? {
  if text.starts_with("-") { return none }
  if text.strip_suffix("us") is some(number) { return Thousandths.read(number)?.units }
  if text.strip_suffix("ms") is some(number) { return ExactMillis.read(number)?.units }
  Seconds.read(try text.strip_suffix("s"))?.units
}

// Shows a time in seconds, with all its digits and at least three places. It may be before zero.
pub fn seconds(time: Int) -> Text {
  Seconds.units(time).text().trim_suffix("000").trim_suffix("000")
}

// Shows a length in milliseconds for people, rounded to a microsecond.
pub fn millis(length: i128) -> Text {
  Thousandths.units(Int((Elapsed(length) + 500) / 1000)).text()
}

// Shows a length in milliseconds for programs, with nothing rounded.
pub fn exact_millis(length: i128) -> Text {
  var digits = Elapsed(length).zero_pad(7)
  digits.insert(digits.size - 6, ".")
  digits
}

pub fn elapsed(from: Int, to: Int) -> Elapsed { Elapsed(i128(to) - from) }

pub data Spread { min: Elapsed, median: Elapsed, p95: Elapsed, max: Elapsed }

// Whether this is the least of the lengths that the given share of them don't exceed.
spec fn is_percentile(lengths: [Int], percent: Int, length: Int) -> Bool {
  lengths.count(each => each < length) * 100
    < lengths.size * percent
    <= lengths.count(each => each <= length) * 100
}

pub spec fn is_spread_of(lengths: [Int], spread: Spread) -> Bool {
  lengths.has(spread.min)
    and lengths.has(spread.max)
    and (every length in lengths { spread.min <= length <= spread.max })
    and is_percentile(lengths, 50, spread.median)
    and is_percentile(lengths, 95, spread.p95)
}

// Percentiles go by nearest rank, so each is a length that really occurred.
pub fn spread(lengths: [Elapsed]) -> Spread? {
  claim if result is some(found) { is_spread_of(lengths, found) } else { lengths.is_empty() }

  if lengths.is_empty() { return none }
  sorted = lengths.sorted()
  Spread {
    min: sorted[0],
    median: percentile(sorted, 50),
    p95: percentile(sorted, 95),
    max: percentile(sorted, 100),
  }
}

fn percentile(sorted: [Elapsed], percent: Int) -> Elapsed {
  proved require sorted.is_sorted()
  claim is_percentile(sorted, percent, result)

  // Fewer than `rank` lengths are below the one at that rank, and at least that many don't exceed
  // it.
  spec rank = (sorted.size * percent).ceil_div(100)
  prove if 1 <= rank <= sorted.size {
    sorted.count(each => each < sorted[rank - 1])
      < rank
      <= sorted.count(each => each <= sorted[rank - 1])
  } by {
    prove sorted[rank - 1..].count(each => each < sorted[rank - 1]) == 0
    prove sorted[..rank].count(each => each <= sorted[rank - 1]) == rank
  }

  sorted[(sorted.size * percent).ceil_div(100) - 1]
}
