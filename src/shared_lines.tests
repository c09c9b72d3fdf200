// Checks that a tuning is followed or reported, whatever else is on its line.
import ./samples { song_of }
import ./setup { Meter, Setup }

// Each of these is declared when it's alone on a line.
const tunings: List<Text> = [
  "Drop D",
  "dropped-D",
  "DROP C#",
  "Drop Db",
  "Double drop D",
  "Eb standard",
  "C# standard",
  "DADGAD",
  "Half step down",
  "1/2 step down",
  "½-step down",
  "down a whole tone",
  "Semitone down",
  "Drop D, down one half step",
  "Open G (DGDGBD)",
  "Open D minor (D, A, D, F, A, D)",
  "Standard (E A D G B E)",
  "B standard (B E A D F# B)",
  "Drop D flat (Db Ab Db Gb Bb Eb)",
  "Open G tuning",
  "Standard tuning",
  "Tuning: C, G, D, G, C, D",
  "Tuning: Drop D (DADGBE)",
  "Tuning: Double drop C (CGCFAC)",
  "Tuning: Eb, Ab, Db, Gb, Bb, Eb",
  "Tune down 1/2 step",
  "Standard tuning, half step down",
]

// The setup of the stave under a heading, and the heading's warnings.
fn under(heading: Str) -> (Setup, List<Text>) {
  song = song_of("{heading}\n\ne|-0-|")
  warnings = song.warnings.filter(warning => warning.line == 1)
  (song.bars[0].setup, warnings.map(warning => warning.message))
}

fn doubts(heading: Str) -> Int {
  under(heading).1.count(message => message.starts_with("this doesn't clearly declare a tuning"))
}

// T is for the tuning, C for a capo and M for a time signature.
const orders: List<Text> = ["TC", "CT", "TM", "MT", "TCM", "TMC", "CTM", "CMT", "MTC", "MCT"]

fn in_order(order: Str, named: Str, capo: Str = "capo 2", meter: Str = "6/8") -> List<Text> {
  order.chars.map(
    part => Text(if part == 'T' { named } else if part == 'C' { capo } else { meter })
  )
}

fn expect_declares_all(heading: Str, order: Str, named: Str) {
  wanted = Setup {
    tuning: under(named).0.tuning else panic("{named} is declared alone"),
    capo: if order.has('C') { 2 } else { 0 },
    meter: if order.has('M') { Meter { beats: 6, unit: 8 } } else { setup.common_time },
  }

  expect (heading, under(heading)) == (heading, (wanted, []))
}

test "any tuning, a capo and a time signature are all declared, in any order" {
  order = orders[each(0..orders.size)]
  for named in tunings {
    for frame in ["_", "      _", "[_]", "** _ **", "_,"] {
      heading = frame.replace("_", in_order(order, named).join(", "))
      expect_declares_all(heading, order, named)
    }
  }
}

test "a tuning is declared beside a capo and a time signature, however they're worded" {
  order = orders[each(0..orders.size)]
  for capo in ["CAPO: 2nd fret", "capo II", "2nd fret capo", "with a capo on the second fret"] {
    for meter in ["Time: 6/8", "in 6/8 time", "Time signature: 6/8", "Meter: 6/8"] {
      for named in ["Drop D", "1/2 step down", "Open G (DGDGBD)", "Tuning: C, G, D, G, C, D"] {
        expect_declares_all(in_order(order, named, capo, meter).join(","), order, named)
      }
    }
  }
}

test "a tuning that's unclear alone is just as unclear beside a capo or a time signature" {
  named = each("Open G", "Drop A", "B standard", "Orkney (CGDGCD)", "Drop D (DADGAD)")
  for order in orders {
    heading = in_order(order, named).join(", ")
    (without, _) = under(in_order(order, "Slowly").join(", "))
    expect (heading, under(heading)) == (heading, (without, under(named).1))
  }
}

// The tuning goes in place of the @.
const among_text: List<Text> = [
  "Everlong (@)",
  "Guitar in @",
  "@ sounds best",
  "Song - @ - live",
  "Song [@]",
  "Song—@…",
  "Is it “@”?",
  "\"@\"",
  "_@_",
  "Key of G/@",
  "Song (live) (@)",
  "Capo 2 for the verse, @",
  "Capo 2, @, slowly",
  "Slowly, @, 6/8",
  "Capo 2; @",
  "Capo 2, capo 3, @",
  "@ or @",
]

test "among other text, a tuning is followed or else reported once" {
  place = among_text[each(0..among_text.size)]
  for named in tunings {
    heading = place.replace("@", named)
    (found, _) = under(heading)
    if place == "Guitar in @" and named.contains("down") {
      expect under(heading) == under(named)  // Those two words are allowed before an interval.
      continue
    }

    is_announced = named.lower_ascii().contains("tun")
    if is_announced and found.tuning == under(named).0.tuning { continue }

    expect (heading, doubts(heading)) == (heading, 1)
    if not is_announced { expect found.tuning is none }
  }
}

test "a capo or a time signature is read beside a tuning that's only reported" {
  (found, _) = under("Everlong (Drop D), capo 2, 6/8")
  expect found == Setup { capo: 2, meter: Meter { beats: 6, unit: 8 } }
}

test "a second tuning on a line that declares one is reported" {
  place = each("Open E tuning (or @)", "Drop B, capo 2, then @", "Tuning: Open A with capo 2 or @")
  for named in tunings {
    heading = place.replace("@", named)
    expect (heading, doubts(heading)) == (heading, 1)
  }
}

test "the first of two tunings is declared, with no warning if the second only says it again" {
  expect under("Drop D, capo 2, then DADGAD").0.tuning == under("Drop D").0.tuning
  heading = each("Drop D tuning (yes, in drop D again)", "Drop D, capo 2, still drop D")
  expect under(heading).1.is_empty()
}

test "a word that's only part of a tuning's name isn't reported" {
  line =
    each("One step closer", "Drop it down", "A jazz standard", "Raindrop dance", "Tone it down")
  expect under(line).1.is_empty()
}

test "a capo is followed or reported, whatever is typed around the word" {
  word = each("Capo", "CAPO", "Capoed", "capo'd", "Capodastro")
  joints: List<Text> = ["", " ", " no. ", " on fret no ", "—", "…", "“", "：", "\u{feff}"]
  for joint in joints + "!\"#&'()*+,-./:;<=>?@[]^_\{|}~".chars.map(mark => "{mark}") {
    around = joint.replace(" no ", " ")  // Just before the word, "no" takes the capo off.
    for heading in ["{word}{joint}3", "{around}{word} 3{around}", "Key of G {around}{word} 3"] {
      (found, warnings) = under(heading)
      is_reported = warnings.any(message => message.contains("declare a capo"))
      expect (heading, found.capo == 3 or is_reported) == (heading, true)
    }
  }
}

test "a word that only starts like a capo isn't reported" {
  expect under(each("Al Capone", "Capoeira", "Da capo")).1
    .all(message => not message.contains("capo"))
}

fn expect_followed_or_reported(heading: Str, meant: Str) {
  is_followed = under(heading).0.tuning == under("Tuning: {meant}").0.tuning
  missed = if is_followed or doubts(heading) == 1 { "" } else { heading }
  expect missed == ""
}

test "a guitar that's tuned down is followed or reported, however the interval is worded" {
  frame = each("_", "Tuned _", "Song (_)", "Tuning: Standard (_)", "Standard tuning, _")
  for (amount, meant) in [("half", "Eb"), ("1/2", "Eb"), ("whole", "DGCFAD"), ("two", "CFBbEbGC")] {
    for unit in [" step", "-step", " a step", " steps", " tone", " TONES"] {
      for wording in ["@ down", "down @", "@ lower", "lowered by @", "@ flat", "@ below standard"] {
        expect_followed_or_reported(
          frame.replace("_", wording.replace("@", "{amount}{unit}")),
          meant,
        )
      }
    }
  }
}

test "a tuning after any form of the verb tune is followed or reported" {
  verb = each("Tune", "Tuned", "Retune", "Detuned", "Guitar tuned", "Tunings")
  for joint in [" ", ": ", " to ", " - ", "—", " your guitar to "] {
    for named in ["DGDGBD", "Open G", "D G D G B D"] {
      expect_followed_or_reported("{verb}{joint}{named}", "Open G")
    }
  }
}

test "the size of a bend or a slide isn't a tuning" {
  expect doubts(each("Bend up a half step", "Slide two steps down", "Two steps behind")) == 0
}

const meters: List<Text> = ["3/4", "6/8", "12/8", "2/2", "1/4", "3/5", "0/4"]

test "\"in\" and a time signature, at a line's end or before a comma, set what they do alone" {
  lead = each("Waltz", "Lesson 2/4: a jig", "      Café waltz", "** Slow", "Capo 2, reel", "(Air")
  for meter in meters {
    for tail in ["", ".", "!", ")", " **", ", slowly", " , part 2/4"] {
      for word in ["in", "In", "IN  "] {
        heading = "{lead} {word} {meter}{tail}"
        expect (heading, under(heading).0.meter, under(heading).1)
          == (heading, under("In {meter}").0.meter, [])
      }
    }
  }
}

test "a fraction among words sets no time, unless it follows in and ends its clause" {
  frame = each(
    "Lesson _",
    "Bend in _ steps",
    "Violin _",
    "Plug-in _",
    "Tabbed in _/99",
    "Come in, part _",
  )
  for meter in meters { expect under(frame.replace("_", meter)) == under("") }
}

test "after Time:, spaces around the slash change nothing" {
  frame = each("_", "      _", "[_]", "Capo 2, _", "_, Drop D", "Key: G    _    Capo: 2")
  for label in ["Time: ", "TIME:", "Time signature: ", "time signature :  "] {
    for meter in meters {
      for slash in [" / ", " /", "/ ", "  /  "] {
        heading = frame.replace("_", label + meter.replace("/", slash))
        expect (heading, under(heading)) == (heading, under(frame.replace("_", label + meter)))
      }
    }
  }
}

test "without Time:, a fraction with spaces around its slash is no time signature" {
  expect under(each("3 / 4", "Page: 3 / 4", "Bedtime:  3 / 4", "Time: 1:03 / 4")) == under("")
}
