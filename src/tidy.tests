import ./samples { expect_same_music, form_of, song_of, tidy_copy }
import ./setup { Setup }
import ./song_reader
import ./tuning

// The lines of the copy on the narrowest page.
fn narrow_lines(text: Str) -> List<Text> { tidy_copy(text, 20).lines().map(line => Text(line)) }

test "labels, dashes, bar lines and repeat signs are made regular" {
  expect narrow_lines(" E |*–5–*||-7\n B:|* 3 *||---\n") == ["e|:-5-:|-7-|", "B|:-3-:|---|"]
}

test "a stave is wrapped at its bar lines, and text at its spaces" {
  expect narrow_lines("A title that is rather long\ne|-1-2-3-|-4-5-6-|-7-8-9-| slow") == [
    "A title that is",
    "rather long",
    "e|-1-2-3-|-4-5-6-|",
    "",
    "e|-7-8-9-| slow",
  ]
}

test "a bar that's wider than the page is continued" {
  expect narrow_lines("e|-10-12-10-12-10-12-10-|\nB|--9--9--9--9--9--9--9-|") == [
    "e|-10-12-10-12...",
    "B|--9--9--9--9...",
    "",
    "e...-10-12-10-|",
    "B...--9--9--9-|",
  ]
}

test "a repeated stave gets signs, which survive wrapping" {
  expect narrow_lines("e|-1-2-3-4-|-5-6-7-8-| x3") == ["e|:-1-2-3-4-|", "", "e|-5-6-7-8-:| x3"]
}

test "what the options said is written down" {
  defaults = Setup {
    tuning: tuning.parse("drop d"),
    capo: 3,
    meter: setup.Meter { beats: 3, unit: 4 },
  }

  expect write(song_reader.read("A|-0-|\nD|-0-|", defaults), 80).lines()
    == ["Tuning: D2 A2 D3 G3 B3 E4", "Capo: 3", "Time: 3/4", "A|-0-|", "D|-0-|"]
}

test "unusual octaves are kept" { expect narrow_lines("G5|-0-|") == ["G5|-0-|"] }

test "tab that can't be read is left as it is" {
  line = "|--5--7--5--7--5--7--5--7--|"
  expect narrow_lines(line) == [line]
}

test "chord names, durations and lyrics stay with their notes" {
  text = """
        Am        G
        H   Q Q   W
    e ||-1---2-3-|-4---------|
        Twin-kle  star
    """
  expect narrow_lines(text) == [
    "  Am",
    "r:h   q q",
    "e|-1---2-3-|",
    "  Twin-kle",
    "",
    "  G",
    "r:w",
    "e|-4---------|",
    "  star",
  ]
}

test "endings are written over their bars" {
  expect narrow_lines("     |1,2.--|3.__\ne|:-1-|-2---:|-3-|")
    == ["       1-2.   3.", "e|:-1-|-2---:|-3-|"]
}

test "a caption that runs off the page is drawn back in" {
  expect narrow_lines("   A          Cmaj7add9\ne|-1----------2-|")[0] == "   A       Cmaj7add9"
}

test "wrapping doesn't make a direction out of a lyric" {
  expect narrow_lines("e|-1-2-3-4-|-5-6-7-8-|\n   la        x2")[4] == `  "x2"`
}

test "wrapping doesn't make durations or strings out of other text" {
  expect narrow_lines("   q z       h.\ne|-1-2-3-4-|-5-6-7-8-|")[3] == `  "h."`
  expect song_of(narrow_lines("#{"-=--".repeat(30)}").join("\n")).bars.is_empty()
}

test "tab that can't be read is kept apart from a stave" {
  expect narrow_lines("e|-1-|\n----2--|") == ["e|-1-|", "", "----2--|"]
}

test "wrapping doesn't make a tuning out of a comment" {
  name = each("dropped D", "DADGAD", "Eb standard", "Open G (DGDGBD)")
  expect narrow_lines("Others have tried it {name}")[1] == "\"{name}\""
  expect narrow_lines("   or try   {name}\ne|-1-2-3-4-|-5-6-7-8-9-10-11|")[3].trim() == "\"{name}\""
}

const double_spaced = "e|-0-|\n\nB|-1-|\n\nG|-0-|\n\nD|-2-|\n\nA|-3-|\n\nE|---|"

test "a double-spaced stave is drawn without its blank lines" {
  expect narrow_lines("C\n\n{double_spaced}\n\nla")
    == ["C", "", "e|-0-|", "B|-1-|", "G|-0-|", "D|-2-|", "A|-3-|", "E|---|", "", "la"]
}

test "one-string staves that would look double-spaced get a second blank line" {
  expect narrow_lines(double_spaced.replace("\n\nE", "\nx2\nE")).last_items(4)
    == ["A|:-3-:|", "", "", "E|---|"]
}

const unlabeled = "|-0-|\n|---|\n|---|\n|---|\n|---|\n|-0-|\n"

test "a scrap of a caption declares no tuning, even from inside its quotes" {
  expect_same_music("   Easy, Drop D tuning, but down a bit\n{unlabeled}", 25)
}

test "a scrap of a caption sets no capo" {
  expect_same_music("   Everlong, or try capo 5\ne|-0-|", 20)
}

test "a scrap fits the page with its quotes" {
  expect narrow_lines("Others have tried it Capo 2, Drop D, 6/8").all(line => line.size <= 20)
}

test "a remark keeps its square brackets when its count is played" {
  expect narrow_lines("e|-0-|\nB|-1-| [{each("x3 Riff 1", "Riff 1 x3")}]")
    == ["e|:-0-:| x3", "B|:-1-:| [Riff 1]"]
}

test "what's left of a remark without its count declares nothing new, and isn't tab" {
  remark = each("[Drop D x3]", "(x3) Drop D", "[x3 capo 2]", "[6/8 x3]", "[x3] --5--")
  expect_same_music("e|-0-|\nB|-1-| {remark}\n\n{unlabeled}", 80)
}

test "a tuning beside a string survives a count that's put before it" {
  expect_same_music("e|-0-| [Drop D]\nB|-1-| [x3]\n\nA|-0-|\nE|-0-|", 80)
}

test "the end of a heading or a caption isn't read as durations" {
  expect_same_music("e|-0-|\n   a rather long title, H H", 20)
  expect_same_music("Everlong (Drop D) in H H\ne|-0-2-----|", 20)
}

test "the end of a caption isn't read as a string" {
  expect_same_music("e|-1-2-3-4-|-5-6-7-8-|\nB|---------|---------|\n  Song [Drop D]", 20)
}

test "a bar is widened for durations that run past its ends" {
  expect narrow_lines("   q q q q\ne|-0-|") == ["r: qqqq", "e|-0---|"]
  expect narrow_lines("q q  h\ne  |-0-|") == ["r:qqh", "e|--0-|"]
}

test "crowded durations stay with their notes" {
  row = each("the q", "qh", "q. e q. h", "r:q e3 e3 e3 e3 e3 e3 q", "    +q..h  e")
  stave = each("e|-5|", "e  |-0-2-|", "e|--0|||2-3-5-|")
  expect_same_music("{row}\n{stave}", each(20, 80))
}

test "chord names don't become durations when the others are wrapped away" {
  expect_same_music("Time: 2/4\n   E E E   E   Am\ne|-1-2-3---4-|-5-6-7-8-|", 20)
  expect narrow_lines("     H   H\ne|-0-2-3-5-|-0-|")[0] == "     H   H"
}

test "a bar with few dashes is still tab on a line of its own" {
  expect_same_music("e|-1-2-3-4-5-6-7-|{each("%%", "<12><12>", ":-%:", "let ring")}|", 20)
  expect narrow_lines("e|-1-2-3-4-5-6-7|%%%|") == ["e|-|-1-2-3-4-5-6-7|", "", "e|-|%%%|"]
}

test "a wrapped stave's bar with a word in it isn't taken for a drum's" {
  expect_same_music(
    each("e|-1-2-3-4-5-6-|--solo--|-7-8-9-10-11-|", "e|-----solo------------5-|"),
    20,
  )
}

test "closing a bar or lining it up makes no repeat sign" {
  expect_same_music(each("e|--5*\nB|--7*", "e|:-1-2|\nB|-:---|", "e|*-1-|-2--\nB|----|-3-*"), 20)
  expect narrow_lines("e|--5*\nB|--7-") == ["e|--5*|", "B|--7-|"]
}

test "a line that wasn't a string makes no stave, and joins none" {
  expect_same_music(
    each(
      "|2\nD|\nA|\nE|\nb|\nb|7\n--",
      "|-\n|-\n|9\n|-\n--\n|5\nG|1",
      "e|-1-2-3-4-5-6-7-8-9-10-|\n   let it ring       A--",
      "e|-5-|\nB|-7-| let it ring on and on |",
    ),
    20,
  )
}

test "a wrapped heading still keeps a count away from a stave" {
  expect_same_music("e|-0-|\nSlow  waltz, not 3/4 but  in time\nx3", 20)
}

test "the first piece of a bar needs no dash, even if another bar needs a sure opener" {
  expect_same_music("e|-|5h7p5h7p5h7p5h7p5h7-|%%|", 20)
}

test "labels that repeat aren't read as two staves" {
  expect_same_music("D|-1-|\nA|---|\nE|---|\ne|---|\nD|-2-|\nA|---|\nE|---|\nE|---|", 20)
}

fn expect_same_form(typed: Str, width: PageWidth = 20) {
  copied = tidy_copy(typed, width)
  expect (copied, form_of(copied)) == (copied, form_of(typed))
  expect_same_music(typed, width)
}

test "a heading is never wrapped, but gives up its spaces to fit" {
  expect narrow_lines("[The long and winding part]\ne|-0-|")
    == ["[The long and winding part]", "e|-0-|"]
  expect narrow_lines("          [Intro]      x1\n\ne|-0-|") == ["[Intro] x1", "", "e|-0-|"]
  expect_same_form("    [Intro in threes (3/4)]\n\ne|-0-|")
}

test "a heading with nothing under it is wrapped like any text" {
  expect narrow_lines("e|-0-|\n[Words and music by nobody]")[1..]
    == ["[Words and music by", "nobody]"]
}

test "a heading with extra spaces isn't wrapped with the notes" {
  expect narrow_lines("Riff         A\n   Am\ne|-1-2-3-4-|-5-6-7-8-|").first_items(3)
    == ["Riff         A", "   Am", "e|-1-2-3-4-|"]
  expect narrow_lines("e|-1-|\nRiff  A\n\ne|-2-|") == ["e|-1-|", "Riff  A", "", "e|-2-|"]
}

test "a scrap of text or a remark doesn't become a heading" {
  expect narrow_lines("Then we all sing the chorus\ne|-0-|")[1] == `"chorus"`
  expect narrow_lines("e|-1-2-3-4-5-6-| [Riff 1]\n\ne|-0-|")[1] == `"[Riff 1]"`
  expect_same_form("   Solo supercalifragilistic\n\ne|-0-|")
}

test "a caption is only quoted if it no longer touches its stave" {
  expect narrow_lines("   Chorus\ne|-0-|") == ["   Chorus", "e|-0-|"]
  expect narrow_lines("   Chorus\n   a very long line of lyrics\ne|-0-|")[0] == `  "Chorus"`
}

test "a heading that looks like a string isn't quoted with others that do" {
  expect_same_form("[Bars 9-12]\nF|---|\nx2\ne|-3-|")
}

test "a call is kept whole, and its section isn't written again" {
  call = "Play the intro x2, the intro, the intro"
  expect narrow_lines("[Intro]\ne|-0-|\n{call}") == ["[Intro]", "e|-0-|", call]
  expect_same_form("[A]\ne|-0-|\nPlay        A,          A\ne|-1-2-3-4-|-5-6-7-8-|")
}

test "a scrap is only quoted if it would be a call that's played" {
  expect narrow_lines("[A]\ne|-0-|\nAnd then we want to play a")[3] == `"play a"`
  expect narrow_lines("[A]\ne|-0-|\nAnd then we want to play b")[3] == "play b"
  expect_same_form("[Introduction]\ne|-0-|\nPlay Introduction x2 and then stop")
}

test "a lyric that starts with Play stays with its notes" {
  expect narrow_lines("e|-1-2-3-4-|-5-6-7-8-|\nPlay  me     now")[1..]
    == ["Play  me", "", "e|-5-6-7-8-|", "   now"]
}

test "a heading with nothing under it is kept if it calls or ends a section" {
  expect_same_form("[The long and winding part]\ne|-0-|\n[The long and winding part]")
  expect_same_form(
    "[C]\ne|:-3-:|\n[D]\ne|:-4-:|\n[C]\nPlay D\n"
      + "[The long and winding part]\nPlay C\n[E]\ne|-5-:|"
  )
}

test "shortening a rule doesn't make one heading call another" {
  expect_same_form("[A{"-".repeat(17)}]\ne|-0-|\n[A{"-".repeat(30)}]")
}
