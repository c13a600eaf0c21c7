expect parse_length("0s") == 0
expect parse_length("90s") == 90
expect parse_length("8m") == 480
expect parse_length("1h30s") == 3630

test "hours, minutes and seconds add up" (hours: u8, minutes: u8, seconds: u8) {
  total = Int(hours) * 3600 + Int(minutes) * 60 + seconds
  expect parse_length("{hours}h{minutes}m{seconds}s") == total
}

test "a length needs its units, once each and in order" {
  expect parse_length(each("", "8", "7:30", "m", "1m30", "30s1m", "1m1m", "-1m", "1.5m")) is none
}

test "a length that's too large to hold is refused" {
  expect parse_length(each("4294967296s", "4294967295h", "99999999999999999999m")) is none
}

expect stopwatch(0) == "0:00"
expect stopwatch(3599) == "59:59"
expect stopwatch(3600) == "1:00:00"
expect stopwatch(3845) == "1:04:05"
