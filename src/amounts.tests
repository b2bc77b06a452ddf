test "durations are read in milliseconds" {
  expect parse_time("40s") == 40_000 and parse_time("0.4s") == 400 and parse_time("250ms") == 250
  expect parse_time("1m30s") == 90_000 and parse_time("1h 5m") == 3_900_000
  expect parse_time("1.5h") == 5_400_000 and parse_time("0s") == 0
}

test "what isn't a duration is refused" {
  expect parse_time(each("", "40", "s", "-1s", "1x", "1.2.3s", "0.5ms", "1s later", "é")) is none
  expect parse_time(each("99999999999999999999s", "9000000000000h")) is none
}

test "no text makes the reader panic" (text: Text) { _ = parse_time(text) }

test "durations are written with their two largest units" {
  expect [0, 40, 400, 59_999, 60_000, 125_000, 3_599_999, 3_600_000].map(ms => format_time(ms))
    == ["0s", "40ms", "0.4s", "59.9s", "1m 00s", "2m 05s", "59m 59s", "1h 00m"]
}

test "sizes are decimal unless their unit has an i" {
  expect parse_size("12") == 12 and parse_size("1.5MB") == 1_500_000 and parse_size("2KiB") == 2048
  expect parse_size(each("", "-1", "big", "999999PB")) is none
  expect format_size(1_500_000) == "1.5 MB"
}
