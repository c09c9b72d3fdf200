import ./setup { Setup }

// Takes and gives lines with semicolons between them.
fn copied(lines: Str, name: Str = "B", width: PageWidth = 80) -> Text {
  var piece = song.read(lines.replace(";", "\n"), Setup {})
  extent = piece.form.narrow(name)
  write(piece, extent, width).lines().join(";")
}

test "the copy runs from the heading to the next one, or to the call that ends the section" {
  end = each("[C];e|-3-|", "[C];no tab here", "[A]", "Play A;la la;e|-3-|", "")
  expect copied("Title;[A];e|-0-|;oh;[B] x2;slowly;e|-1-|;;la;e|-2-|;Play on;;;{end}")
    == "[B] x2;slowly;e|-1-|;;la;e|-2-|;Play on"
}

test "it has no blank line at its end, even where wrapping adds one" {
  expect copied("[B];e|-1-|;;Time:  slow and even 3/4 at  most", width: 20)
    == "[B];e|-1-|;;Time:  slow and even;3/4 at  most"
}

test "it declares what the section was written with" {
  expect copied("Waltz in 3/4;Drop D, capo 2;[A];e|-0-|;[B];e|-1-|")
    == "[B];Tuning: D2 A2 D3 G3 B3 E4;Capo: 2;Time: 3/4;e|-1-|"
  expect copied("Capo 2;[A];e|-0-|;[B];Capo 3;e|-1-|") == "[B];Capo 3;e|-1-|"
}
