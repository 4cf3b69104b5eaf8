test "meters are read as whole millimeters" {
  expect parse_meters("12") == 12_000
  expect parse_meters("12.5") == 12_500
  expect parse_meters("0.001") == 1
  expect parse_meters("1.2500") == 1250
}

test "anything but a depth in whole millimeters is refused" {
  text = each("", ".", "-1", "+1", "1e3", "1,5", "1.2.3", "1.0005", "99999999999999999999")
  expect parse_meters(text) is none
}

expect meters(12_050) == "12.050"

test "a printed depth reads back the same" (depth: Depth) {
  expect parse_meters(meters(depth)) == depth
}
