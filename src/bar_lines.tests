import ./setup { Setup }

// Draws each bar of a stave on one line, and then gives the line of each warning.
fn drawn(text: Str) -> List<Text> {
  var warnings = List<Warning>()
  [:stave(stave)] = staves.find(source.read_lines(text), Setup {}, edit warnings).blocks[..]
    else panic("it's one stave")
  grids = cut(stave, edit warnings).map(grid => {
    rows = grid.rows.map(row => source.text_of(row)).join(" ")
    "{":".repeat(grid.repeats_opened)}{rows}{if grid.closes_repeat { ":" } else { "" }}"
  })

  grids + warnings.map(warning => "line {warning.line}")
}

test "bars are cut at bar lines, which may be doubled or left off the ends" {
  expect drawn(each("e|-1-|-2-|\nB|-3-|-4-|", "e-|-1-||-2-||\nB-|-3-||-4-||", "e-1-|-2-\nB-3-|-4-"))
    == ["-1- -3-", "-2- -4-"]
}

test "an extra dash in one bar doesn't shift the next" {
  expect drawn("e|-1--|-2-|\nB|-3-|-4-|") == ["-1-- -3--", "-2- -4-", "line 1"]
}

test "strings with no closing bar line may trail off anywhere" {
  expect drawn("e|-1--\nB|-3-") == ["-1-- -3--"]
}

test "strings that end together stay as they look" {
  expect drawn("e |-1-|\nB|--3-|") == ["--1- --3-"]
}

test "a missing bar line is taken from the other strings" {
  expect drawn("e|-1-|-2-|\nB|-3---4-|\nG|---|---|") == ["-1- -3- ---", "-2- -4- ---", "line 2"]
  expect drawn("e|-1-|-2-|\nB|--\nG|---|---|") == ["-1- --- ---", "-2- --- ---", "line 2"]
}

test "a fret that's typed over a bar line stays whole" {
  expect drawn("e|---|-2-|\nB|--12-4-|\nG|---|---|") == ["---- --12 ----", "-2- -4- ---", "line 2"]
}

test "repeat signs are taken off, however they're drawn" {
  text = each(
    "e|:-1-:|\nB|:-3-:|\nG|:---:|",
    "e|--1--|\nB|*-3-*|\nG|*---*|",
    "e||--1--||\nB||o-3-o||\nG||o---o||",
    "e||-1--|\nB|:-3-:|\nG||----|",
  )
  expect drawn(text) == [":-1- -3- ---:"]
}

test "one star isn't a repeat sign" { expect drawn("e|-1*|\nB|---|") == ["-1* ---"] }
