import ./samples
import ./source { Warning }

fn ends(rows: Str, room: Positive) -> List<Size> {
  var warnings = List<Warning>()
  grid = samples.grid(rows)
  is_tidy = List.filled_by(grid.width(), column => grid.is_blank_at(column))
  split_bar(chords.read(grid, edit warnings), is_tidy, room)
}

expect ends("-1-2-", 5) == [5]
expect ends("-5h7-5h7-", 6) == [4, 9]
expect ends("121212", 3) == [2, 4, 6]

test "a chord stays whole when its frets are in different columns" {
  expect ends("---10- ----9-", 4) == [3, 6]
}

test "a piece is too wide sooner than a fret is cut" { expect ends("1214-- -1315-", 2) == [5, 6] }

expect shorten_rules("#-------- Hi --------#", 14) == "#---- Hi ----#"
expect shorten_rules("---- aaaaaaaa", 10) is none
expect split_text("", 5) == [""]
expect split_text("  ab cd  ef", 7) == ["  ab cd", "ef"]
expect split_text("ééééééé a", 3) == ["ééé", "ééé", "é a"]
expect split_text("        ab", 3) == ["ab"]
