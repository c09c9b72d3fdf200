const six = "e|-0-|\nB|-1-|\nG|-0-|\nD|-2-|\nA|-3-|\nE|---|\n"
const standard = "E2 A2 D3 G3 B3 E4"

// Describes each stave, and then each warning.
fn found(text: Str) -> List<Text> {
  var warnings = List<Warning>()
  blocks = find(source.read_lines(text), Setup {}, edit warnings)
  described = blocks.filter_map(block => {
    :stave(stave) = block else return none
    "line {stave.strings[0].line.number}, capo {stave.setup.capo}: {stave.tuning.text()}"
  })

  described + warnings.map(warning => "{warning.line}: {warning.message}")
}

test "a stave is found among lyrics and ruled lines" {
  expect found("My song\n-------\n{six}oh--oh--oh\nla la") == ["line 3, capo 0: {standard}"]
}

test "staves may touch" {
  expect found(six + six) == ["line 1, capo 0: {standard}", "line 7, capo 0: {standard}"]
  expect found("|-1-|\n".repeat(12)).size == 2
  expect found("G|-1-|\nD|---|\nA|---|\nE|---|\n".repeat(2))
    == ["line 1, capo 0: E1 A1 D2 G2", "line 5, capo 0: E1 A1 D2 G2"]
}

test "a declaration holds from its line on" {
  expect found("{six}Capo 2\n{six}\n{six}").map(stave => stave.cut(':').0)
    == ["line 1, capo 0", "line 8, capo 2", "line 15, capo 2"]
}

test "a stave with the thick string on top is turned over" {
  expect found(six.lines().reversed().join("\n")) == ["line 6, capo 0: {standard}"]
}

test "dates, chord shapes and tables aren't staves" {
  line = each("2020-01-01\n", "E  0-2-2-1-0-0\n", "| Am | C | G |\n", "la-la-la\n")
  expect found(line.repeat(6)).is_empty()
}

test "a line or two can be a stave, unless they're a chord's name or a drum" {
  expect found(each("G|-5-|", "G|---|")) == ["line 1, capo 0: G3"]
  expect found("B|o--o--|").is_empty()
  expect found("A5-----") == ["1: this looks like tab, but isn't a stave that can be read"]
}

test "doubts are reported" {
  expect found("|--5--|\n|--7--|") == ["1: this looks like tab, but isn't a stave that can be read"]
  expect found("Drop D\n{six}")[1]
    == "2: the labels differ from the declared tuning, so this is read as D2 A2 D3 G3 B3 E4"
  expect found("|-1-|\n".repeat(5))[1]
    == "1: not every string has a label, so this is read as B0 E1 A1 D2 G2"
  expect found("Intro: e|--5--7--|\nB|--------|")[1]
    == "1: this looks like tab, but isn't a stave that can be read"
  expect found("try capo 5") == ["1: this doesn't clearly declare a capo, so the capo is unchanged"]
}
