// Checks that no chord chart gives a note, and that no stave is lost for looking like one.
import random { Rng }
import ./samples { expect_same_music, listed, pick, tidy_copy, warnings_for }

// Each of these lists its choices, with semicolons between them.
const roots = "A;B;C;D;E;F;G;Bb;F#;E♭"
const kinds = "m;5;7;13;m7;maj7;M7;sus4;add9;m7b5;7(#9);dim;+;°;6/9;/B;m7/F#;mi7;ma7;dom7"
const stops = "x;X;0;2;3;9;10;12;24"

// Half of the charts have only names that could be a string's.
fn some_chart(edit rng: Rng) -> Text {
  has_kinds = rng.below(2) == 0
  indent = " ".repeat(rng.below(2) * rng.below(6))
  var lines = List<Text>()
  for _ in 0..=rng.below(13) {
    var name = pick(edit rng, roots)
    if has_kinds and rng.below(2) == 0 { name.add(pick(edit rng, kinds)) }
    frets = List.filled_by(6, _ => pick(edit rng, stops)).join("-")
    lines.push("{indent}{name} {" ".repeat(rng.below(3))}|{frets}|")
  }

  lines.join("\n")
}

// The chart goes in place of the @.
const places: List<Text> = [
  "@\n\ne|-2-|\nB|-3-|",
  "e|-2-|\nB|-3-|\n\nChords:\n@\nla la",
  "-----------\n@\n-----------\n\ne|-2-|",
  "   6-5-4-3-2-1\n@\n\ne|-2-|",
  "Tuning: EADG\n@\n\nG|-2-|",
  "@\n   h h\ne|-2-3-|",
  "e|-2-|\nx3\n@\nx2\nB|-3-|",
]

fn chart_warnings(text: Str) -> Int {
  warnings_for(text).count(message => message.contains("chart"))
}

test "a chart gives one warning and no notes, even in the tidy copy" (seed: u64) {
  set_time_limit(120s)
  var rng = random.new(seed)
  chart = some_chart(edit rng)
  Log.line("{chart}")
  for place in places {
    typed = place.replace("@", chart)
    without = place.replace("@", "Chords")
    expect listed(typed) == listed(without)
    expect chart_warnings(typed) == 1
    expect warnings_for(typed).size == warnings_for(without).size + 1

    expect tidy_copy(typed).contains(chart)
    expect listed(tidy_copy(typed, 20 + rng.below(12))) == listed(without)
  }
}

test "shapes with blank lines between them aren't a double-spaced stave" {
  typed = "E B G D A E".words().map(name => "{name} |0-2-2-1-0-0|").join("\n\n")
  expect listed(typed).is_empty() and chart_warnings(typed) == 6
}

test "one string that isn't a shape makes them all a stave, and so it stays in the tidy copy" {
  gap = each("\n", "\n\n")
  for odd in ["_|0-2-2-1-0-0|", "_ |-0-2-2-1-0-|", "_ |0-2-2-1-0-0-|", "_ |0-2-2-1-0-0| softly"] {
    for at in 0..6 {
      names = "E B G D A E".words().list()
      var lines = names.map(name => "{name} |0-2-2-1-0-0|")
      lines[at] = odd.replace("_", names[at])
      typed = lines.join(gap)
      expect listed(typed).count(row => row.chord != "-") >= 35
      expect chart_warnings(typed) == 0
      expect_same_music(typed, 80)
    }
  }
}

test "a line that's only nearly a shape is a string" {
  line = each(
    "e |0-2-2-1-0-0|",
    "E|0-2-2-1-0-0|",
    "E: |0-2-2-1-0-0|",
    "E |0-2-2-1-0|",
    "E |0-2-2-1-0-0-0|",
    "E |-0-2-2-1-0-0|",
    "E |0-2-2--1-0-0|",
    "E |0-2-2-1-0h2|",
    "E |0-2-2-1-0-35|",
    "E |0-2-2-1-0-00|",
    "E |0-2-2-1-0-0",
    "E |0-2-2-1-0-0|-3-|",
  )
  expect not listed(line).is_empty() and chart_warnings(line) == 0
}

test "a word that only starts like a chord's name makes no chart" {
  expect chart_warnings("{each("Fill", "Bass", "Chorus", "Gtr")} |0-2-2-1-0-0|") == 0
}

test "a chart is wrapped as text is, but never inside a shape" {
  typed = "Dmaj7   |10-12-11-11-10-10|\n\ne|-2-|"
  expect tidy_copy(typed, each(20, 21)) == "Dmaj7\n\"|10-12-11-11-10-10|\"\n\ne|-2-|\n"
}
