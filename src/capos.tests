// Checks that a line's first capo is either declared, or reported and changes no pitch.
import ./samples { expect_same_music, song_of }

const earlier_capo = 7

fn song_with(line: Str) -> Text { "Capo {earlier_capo}\n{line}\n\ne|-0-|" }

// The capo that's heard after the line, and how many warnings speak of it.
fn capo_after(line: Str) -> (Int, Int) {
  song = song_of(song_with(line))
  (song.bars[0].setup.capo, song.warnings.count(each => each.message.contains("declare a capo")))
}

fn expect_declared(line: Str, fret: Int) { expect (line, capo_after(line)) == (line, (fret, 0)) }
fn expect_reported(line: Str) { expect (line, capo_after(line)) == (line, (earlier_capo, 1)) }

const phrases: List<(Text, Int)> = [
  ("Capo 2", 2),
  ("capo: 12", 12),
  ("Capo III", 3),
  ("Capo two", 2),
  ("Capo 2nd", 2),
  ("Capo 2nd position", 2),
  ("Capo on fret 5", 5),
  ("Put a capo on the second fret", 2),
  ("Capo first fret", 1),
  ("4th fret capo", 4),
  ("Song (capo 2", 2),
  ("Standard tuning with a capo on 2", 2),
  ("No capo", 0),
  ("Without the capo", 0),
  ("Capo off", 0),
  ("Capo: none", 0),
  ("Capo: no capo", 0),
]

const talk: List<Text> = [
  "also works", "this would be in G", "is too high", "is standard", "if you like", "on the record",
  "or 3", "in the chorus", "time after time", "forever", "tonight", "added", "drop the pick",
  "step by step", "standard chords", "tuning is easier", "à la Dylan",
]

test "a capo that runs on into talk is reported" {
  (phrase, _) = phrases[each(0..phrases.size)]
  for words in talk { expect_reported("{phrase} {words}") }
}

test "punctuation or a wide gap sets a capo off from the talk after it" {
  (phrase, fret) = phrases[each(0..phrases.size)]
  for joint in [", ", ". ", "; ", ": ", " - ", " (", ") ", "    "] {
    for words in talk { expect_declared("{phrase}{joint}{words}", fret) }
  }
}

const sequels: List<Text> = [
  "",
  "for the verse",
  "to match the record",
  "and play softly",
  "needed",
  "throughout.",
  "Key: G",
  "x3",
  "x 3",
  "drop D",
  "drop A",
  "dadgad",
  "standard",
  "standard tuning",
  "open G",
  "in drop D",
  "half step down",
  "tuning: D A D G A D",
  "tuned to open G",
  "in standard tuning please",
  "6/8",
  "in 3/4",
  "in 3/4 time",
  "time: 3 / 4",
  "time signature 6/8",
]

test "a capo may run on into a few words, a tuning or a time" {
  (phrase, fret) = phrases[each(0..phrases.size)]
  for words in sequels { expect_declared("{phrase} {words}", fret) }
}

const ordinals: List<Text> = [
  "first", "second", "third", "fourth", "fifth", "sixth", "seventh", "eighth", "ninth", "tenth",
  "eleventh", "twelfth",
]

test "an ordinal in words is a fret only if it says so" {
  lead = each("Capo", "Put your capo on", "Use the capo the", "CAPO:")
  for at, ordinal in ordinals {
    for tail in ["", ".", " time", " and tune up", ", fret the G", " Verse"] {
      expect_reported("{lead} {ordinal}{tail}")
    }

    for tail in [" fret", " FRET.", "-fret", " fret, slowly"] {
      expect_declared("{lead} {ordinal}{tail}", at + 1)
    }
  }
}

test "a later capo on the line never hides the first" {
  first = each("Capo2", "Capoed at 2", "Capo 2 also works", "Capo on first")
  expect_reported("{first}{each(", ", ". ", " (")}capo 4")
}

test "a capo isn't hidden by a da before it" {
  expect_reported(each("Da capo, capo 4", "Da capo with the capo on 4"))
  expect_declared("La di da, capo 4", 4)
}

test "talk that's wrapped sets no capo in the tidy copy" {
  (phrase, _) = phrases[each(0..phrases.size)]
  for place in ["@\n\ne|-0-|", "   @\ne|-0-|-2-|-3-|-5-|-7-|", "e|-0-| @\n\ne|-2-|"] {
    typed = "Capo {earlier_capo}\n{place.replace("@", "{phrase} unquestionably works")}"
    for width in [20, 28, 80] { expect_same_music(typed, width) }
  }
}
