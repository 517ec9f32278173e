test "times are exact to a nanosecond, even since 1970" {
  expect parse_time("12.5") == 12_500_000_000
  expect parse_time("0") == 0
  expect parse_time("1799390777.000000001") == 1_799_390_777_000_000_001
  expect parse_time("9223372036.854775807") == Int.max_value()
}

test "a time that can't be held exactly is refused" {
  expect parse_time(each("", "-1", "1s", "0.0000000001", "9223372036.854775808")) is none
}

test "a time reads back as it's shown" (time: Time) { expect parse_time(seconds(time)) == time }

test "a length needs a unit" {
  expect parse_length("1.5s") == 1_500_000_000
  expect parse_length("80ms") == 80_000_000
  expect parse_length("250us") == 250_000
  expect parse_length(each("80", "ms", "-1ms", "1h")) is none
}

test "showing times and lengths" {
  expect seconds(1_000_000_000) == "1.000" and seconds(1500) == "0.000001500"
  expect seconds(-30_000_000) == "-0.030" and seconds(-1) == "-0.000000001"
  expect millis(1_234_500) == "1.235" and millis(0) == "0.000"
  expect exact_millis(1_234_500) == "1.234500"
}

test "a length that's too long for the clock is still shown" {
  length = elapsed(-1_000_000, Int.max_value())
  expect millis(length) == "9223372036855.776" and exact_millis(length) == "9223372036855.775807"
}

test "percentiles go by nearest rank" {
  expect spread([]) is none
  expect spread([7]) == Spread { min: 7, median: 7, p95: 7, max: 7 }
  expect spread(List.filled_by(40, i => Elapsed(40 - i)))
    == Spread { min: 1, median: 20, p95: 38, max: 40 }
}
