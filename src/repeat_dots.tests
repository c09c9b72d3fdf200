// Checks which dots and stars beside a bar line are repeat signs, and that the others stay as
// typed.
import ./samples { expect_same_music, keeps_sections, song_of, tidy_copy }

// What a string has just before a bar line. At a bar's start it's drawn backward.
table Edge     | text: Str {
  plain        | "-5---"
  lone_dot     | "-5--."
  dots         | "5-..."
  two_dots     | "-5-.."
  etc          | "5etc."
  fret_and_dot | "---7."
  lone_star    | "-5--*"
  footnote     | "---7*"
  after_mark   | "--7~*"
}

fn Edge.is_star(self) -> Bool { self is :lone_star | :footnote | :after_mark }

fn Edge.drawn(self, is_opening: Bool) -> Text {
  if is_opening { @text.bytes.reversed().utf8_lossy() } else { @text }
}

// Whether each bar has a sign on that side.
fn signed(text: Str, is_opening: Bool) -> List<Bool> {
  song_of(text).bars
    .map(bar => if is_opening { bar.signs.opened > 0 } else { bar.signs.times is not none })
}

test "at one bar line, it takes two lone dots or two stars to make a sign" {
  is_opening = each(false, true)
  for top in Edge.all {
    for bottom in Edge.all {
      text = "e|-0-|{top.drawn(is_opening)}|-0-|\nB|---|{bottom.drawn(is_opening)}|---|\n"
      is_sign = (top == :lone_dot and bottom == :lone_dot) or (top.is_star() and bottom.is_star())
      expect (text, signed(text, is_opening)) == (text, [false, is_sign, false])
      if not is_sign { expect tidy_copy(text) == text }
    }
  }
}

test "in different bars, a mark that doesn't stand alone is never a sign" {
  is_opening = each(false, true)
  for top in Edge.all.filter(edge => edge is not :lone_dot | :lone_star) {
    for bottom in Edge.all {
      text = "e|{top.drawn(is_opening)}|-----|\nB|-----|{bottom.drawn(is_opening)}|\n"
      expect (text, signed(text, is_opening)) == (text, [false, false])
      expect tidy_copy(text) == text
    }
  }
}

test "footnotes aren't part of a sign that's elsewhere, or on the bar line's other side" {
  expect tidy_copy("e|*-7*|-3-*|\nB|*---|---*|") == "e|:-7*|-3-:|\nB|:---|---:|\n"
  text = each("e|-7*|---|\nB|---|*5-|\n", "e|-7*|-3*|\nB|---|---|\n")
  expect tidy_copy(text) == text
}

test "stars are at the same bar line though the strings are uneven" {
  text = each("e|-0--|-7*|\nB|---|-5*|", "e|-0-|-7*|\nB|-----5*|", "e||-0-|-7*||\nB|---|-5*|")
  expect signed(text, is_opening: false) == [false, true]
}

test "however the strings end, the tidy copy gains no sign" (
  edges: [Edge; 4],
  are_open: [Bool; 2],
) {
  is_opening = each(false, true)
  [a, b, c, d] = edges.map(edge => edge.drawn(is_opening))[..] else panic("there are four")
  ends = are_open.map(is_open => if is_open { "" } else { "|" })
  text = "e|-0-|{a}|-----{b}{ends[0]}\nB|---|{c}|-----{d}{ends[1]}"
  for width in [20, 80] { expect_same_music(text, width) }
}

test "a bar of one dot that's widened for its durations gains no sign" {
  text = each("r:     qe\ne|-0-.|-|\nB|----|.|", "r:     qe\ne|-0--|.|\nB|----|.|")
  expect_same_music(text, 80)
}

test "a % that's written out in a section's copy gains no sign" {
  text = each(
    "[B]\ne|-%.|-1--|\nB|---|---.|",
    "[B]\ne|-%*|-1--|\nB|---|---*|",
    "[A]\ne|-0-.|\nB|----|\n[B]\ne|-%-|-1--|\nB|---|---.|",
  )
  expect keeps_sections(text, 80)
}
