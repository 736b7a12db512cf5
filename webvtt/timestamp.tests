expect parse("01:02:03.456") == 3_723_456
expect parse("02:03.456") == 123_456
expect parse("1:2:3,456") == 3_723_456
expect format(3_723_456) == "01:02:03.456"
expect format(360_000_000) == "100:00:00.000"

test "a malformed timestamp is refused" {
  expect parse(each("", "3.000", "00:03", "00:03.50", "00:03.5000", "1:00:00:00.000")) is none
  expect parse(each("60:00.000", "00:60.000", "-1:00.000", "00:01.+00", "00::01.000")) is none
  expect parse("99999999999999999:00:00.000") is none
}

test "a written time reads back" (time: u32) { expect parse(format(time)) == Int(time) }
