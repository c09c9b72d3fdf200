fn heading(name: Str, count: Times? = none) -> Cue? { Cue.heading(Named { name, count }) }

test "a heading's name is in brackets, before a colon, or a usual one" {
  expect parse(
    each("[Main riff]", "Main riff:", "  [ Main   riff ]", "Main  riff :", "[Main riff]:")
  ) == heading("Main riff")

  for name in ["Été à la mer, part 2", "Bars 9-12", "b1", "Drop D riff", "Coda", "Playful"] {
    expect parse("[{name}]") == heading(name)
  }

  for name in ["A", "2nd verse", "The slow part", "Rhythm"] {
    expect parse("{name}:") == heading(name)
  }

  usual = each("Intro", "VERSE", "Pre-chorus", "chorus", "Bridge", "Solo", "Outro", "Riff")
  for tag in ["", " 2", "2", " 12", " A", " x"] {
    expect parse(usual + tag) == heading(usual + tag)
  }
}

test "a heading's count may be written in any way that a stave's is" {
  count = each("x3", "(x3)", "3X", "( ×3 )", "[x 3]", "3 times", "(repeat 3 times)", "play 3x")
  for line in ["Riff 1 @", "[Riff 1] @", "[Riff 1]@", "[Riff 1 @]", "Riff 1:@", "Riff 1  @:"] {
    typed = line.replace("@", count)
    expect (typed, parse(typed)) == (typed, heading("Riff 1", 3))
  }
}

expect parse(each("Intro(x2)", "Intro×2", "Intro twice")) == heading("Intro", 2)

test "text that's only nearly a heading isn't one" {
  for line in [
    "", "[]", ":", "---:", "[1st verse]", "[Verse] slowly", "[Verse] [Solo]", "Now try this one:",
    "Note: play this:", "Solos", "Riff AB", "Verse 1a", "Coda", "(Chorus)", "Intro x0",
    "[Intro] x1000",
  ] {
    expect (line, parse(line)) == (line, none)
  }
}

test "a declaration, a bare count, a duration row, a jump or tab is no heading" {
  for line in [
    "[Capo 2]", "Drop D:", "[Waltz in 3/4]", "[Solo, capo 2]", "[x3]", "[twice]", "x3:", "3 times:",
    "Rhythm: q q", "r: e3", "[To Coda]", "D.C. al fine:", "G--5--7--:", "[Riff --5--7--9--]",
  ] {
    expect (line, parse(line)) == (line, none)
  }
}

test "a call is Play or Repeat, and names with commas between" {
  names: List<Named> = [Named { name: "Riff A", count: 2 }, Named { name: "the chorus" }]
  line = each("Play Riff A x2, the chorus", "REPEAT  [Riff A] (twice) ,the   chorus")
  expect parse(each("@", "(@)", "  [ @ ]").replace("@", line)) == Cue.call(names)
}

test "a bare count, a declaration or a jump is no call" {
  for line in [
    "Play", "Play x3", "(repeat 3 times)", "Play twice", "Play Solo, capo 2", "Repeat to coda",
    "Replay Solo",
  ] {
    expect (line, parse(line)) == (line, none)
  }
}

test "a line that starts with Play or Repeat is never a heading" {
  for line in [
    "Play this:", "Repeat:", "[Repeat]", "[ play loud ]", "[Play Intro] x2", "PLAY: x2",
  ] {
    expect (line, parse(line) is some(:heading(_))) == (line, false)
  }
}
