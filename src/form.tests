import ./setup { Setup }
import ./song { Song }

// Takes lines with semicolons between them. One such as "|:0|" is a stave.
fn read(lines: Str) -> Song {
  typed = lines.split(';').map(line => if line.starts_with("|") { "e{line}" } else { Text(line) })
  song.read(typed.join("\n"), Setup {})
}

fn form_of(lines: Str) -> List<Text> { read(lines).form.text().lines().map(line => Text(line)) }

test "each heading with a stave under it is a section" {
  expect form_of("|0|;[Intro];|1|;la la;|2|;[Bridge];Nobody knows;Main  riff:;|3|")
    == ["line 2: Intro x1", "line 8: Main riff x1"]
}

expect form_of("|0|;la la").is_empty()

test "an indented line is a heading unless it touches a stave" {
  expect form_of(each(" [Intro];|0|", " [Intro];   Am;|0|", "|0|; [Intro];;|1|")).is_empty()
  expect form_of(each(" [Intro];;|0|", " [Intro];la la;|0|", " [Intro];|-|;;|0|"))
    == ["line 1: Intro x1"]
}

test "a heading with extra spaces may touch a stave" {
  expect form_of(each("|0|;Riff  A;|1|", "|0|;Riff  A;;|1|", ";Riff  A;   q;|1|"))
    == ["line 2: Riff A x1"]
}

test "a heading that looks like a string isn't one" {
  name = each("Bars 9-12", "Ex 12", "b1")
  for stave in ["|0|", ";|0|", " |-0-|;".repeat(6), "e|-0-|;B|-0-|;G|-0-|;D|-0-|;A|-0-|"] {
    lines = "[{name}];{stave}"
    expect form_of(lines) == ["line 1: {name} x1"] and read(lines).warnings.is_empty()
  }
}

test "but a string in brackets is still a string" {
  piece = read(each("[x];[h5];[0];[0];[0];[x]", "[x-3-]{"; |-0--|".repeat(5)}"))
  expect piece.form.text() == "" and piece.bars[0].grid.rows.size == 6
}
