import ./samples

fn frets(rows: Str) -> Text {
  var warnings = List<Warning>()
  strings = read(samples.grid(rows), edit warnings)
  strings.map(numbers => numbers.map(number => "{number.fret}").join(" ")).join(" / ")
}

fn doubts(rows: Str) -> List<Text> {
  var warnings = List<Warning>()
  _ = read(samples.grid(rows), edit warnings)
  warnings.map(warning => warning.message)
}

test "any fret by itself is read as it's written" {
  fret = each(0..=24)
  expect frets("-{fret}-") == "{fret}"
  expect doubts("-{fret}-").is_empty()
}

expect frets("-25-35-03-") == "2 5 3 5 0 3"
expect frets("1214") == "12 14"
expect frets("1012") == "10 12"
expect frets("891012") == "8 9 10 12"
expect frets("120") == "12 0"
expect frets("123") == "1 2 3"
expect frets("2222-220") == "2 2 2 2 2 2 0"
expect frets("-22- -00-") == "2 2 / 0 0"
expect frets("-10- -09-") == "10 / 9"
expect frets("-09- ----") == "0 9 / "
expect doubts("1214-575-123") == ["1214 is read as 12 14", "123 is read as 1 2 3"]

test "every digit is in exactly one fret" (digits: List<Digit>, other: List<Digit>) {
  run = Run { column: 0, digits }
  var column = 0, written = ""
  for number in untangle(run, [run, Run { column: 0, digits: other }]) {
    expect number.column == column
    column += number.width
    written.add(number.fret.zero_pad(number.width))
  }

  expect written == digits.map(digit => "{digit}").join("")
}
