import ./samples
import ./source { Warning }

fn Rhythm.described(self) -> Text {
  lengths = @events.map(
    event => "{if event.chord is none { "rest " } else { "" }}{@length_text(event.ticks)}"
  )
  lengths.join(", ")
}

fn estimated(rows: Str, meter: Meter = setup.common_time) -> Text {
  var warnings = List<Warning>()
  grid = samples.grid(rows)
  estimate(chords.read(grid, edit warnings), grid.width(), meter).described()
}

test "four even notes are quarters" {
  row = each(
    "-0-2-3-5-",
    "0-2-3-5",
    "---0---2---3---5--",
    "-9-10-12-9-",
    "-9--10-12-9--",
    "5h7p5h7-",
  )
  expect estimated(row) == "1/4, 1/4, 1/4, 1/4"
}

expect estimated("--------") == "rest 1"
expect estimated("--0-------") == "1"
expect estimated("-----2---3---5---") == "rest 1/4, 1/4, 1/4, 1/4"
expect estimated("---2-3-5-7-------") == "rest 1/8, 1/8, 1/8, 1/8, 1/2"
expect estimated("-0-----2-3-------") == "3/8, 1/8, 1/2"
expect estimated("-0-----2-3-5-", Meter { beats: 6, unit: 8 }) == "3/8, 1/8, 1/8, 1/8"
expect estimated("-0-2-3-", Meter { beats: 3, unit: 4 }) == "1/4, 1/4, 1/4"

test "a bar of any number of notes can be filled" {
  expect estimated("0-".repeat(1024)) == List.filled(1024, Text("1/1024")).join(", ")
}
