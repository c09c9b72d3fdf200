// Finds talk that sends one string to a note, as "low E dropped to D" and "6 = D" do.
import ./ordinals
import ./pitch { NoteName }
import ./split { aside_mark }
import ./tuning { Tuning }

// True if the line sends a string to a note that it doesn't have in the line's own tuning.
pub fn go_beyond(line: Str, declared: Tuning?) -> Bool {
  if not line.has('=') and not line.lower_ascii().contains("to") { return false }

  usual = tuning.standard(declared?.pitches.size else 0) else tuning.guitar
  for clause, words in split.into_marked_clauses(line) {
    for at in 0..words.size {
      rest = words[at..]
      (places, note) = sent_by_name(rest, usual)
        else sent_by_number(
          rest,
          words[..at],
          is_first: clause == 0,
          has_tuning: declared is not none,
        )
        else continue
      is_had = places.any(
        place => declared?.pitches.get(place) is some(open) and tuning.is_named(open, note)
      )
      if not is_had { return true }
    }
  }

  false
}

// The places in a tuning of the strings that may be meant, from the thinnest, and their new note.
type Sent = (List<Int>, NoteName)

// From a string's name to its note. It keeps a long line of strings' names from being slow.
const most_words = 20

// Reads words that start with a string's name. `usual` is the instrument's standard tuning.
fn sent_by_name(words: [Text], usual: Tuning) -> Sent? {
  [first, second, ..] = words else return none
  (places, size) = match (first.lower_ascii()[..], second.lower_ascii()[..]) {
    ("high" | "top", "e" | "string") => ([0].list(), 2)
    ("low" | "bottom", "string") => ([usual.pitches.size - 1].list(), 2)
    ("low" | "bottom", "e") => (places_of(try note_named("E"), usual).last_items(1).list(), 2)
    ("string", number) if number_of(number) is some(found) => ([found - 1].list(), 2)
    (ordinal, _) if ordinal_of(ordinal) is some(found) => ([found - 1].list(), 1)
    (_, "string" | "strings") if first != "a" => (places_of(try note_named(first), usual), 2)
    else => return none
  }

  var is_string = size > 1, strangers = 0
  for at in size..words.size {
    word = words[at].lower_ascii()
    if is_string and word[..] is "to" | "=" and note_in(words[at + 1..]) is some((note, _)) {
      return (places, note)
    }

    if word[..] is "string" | "strings" { is_string = true }
    if not is_link(word) { strangers += 1 }
    if strangers > 1 or at >= most_words { break }
  }

  none
}

// Reads "6 = D". Among other words, the number is more likely to be a bar's, a fret's or a chord's.
fn sent_by_number(words: [Text], before: [Text], is_first: Bool, has_tuning: Bool) -> Sent? {
  [first, link, ..] = words else return none
  number = try (number_of(first) else ordinal_of(first.lower_ascii()))
  if link.lower_ascii()[..] is not "=" | "to" { return none }

  (note, after) = try note_in(words[2..])
  is_set_off = if has_tuning {
    before.is_empty() or before.last() == aside_mark or before.get(before.size - 2) == "="
  } else {
    is_first and before.all(word => word == aside_mark)
  }

  is_whole = after.first() is not some(next) or next == aside_mark or number_of(next) is not none
  if is_set_off and is_whole { ([number - 1], note) } else { none }
}

fn places_of(name: NoteName, usual: Tuning) -> List<Int> {
  List
    .filled_by(usual.pitches.size, at => at)
    .filter(at => tuning.is_named(usual.pitches[at], name))
}

fn number_of(word: Str) -> Int? {
  if word.size == 1 and word.to_int() is some(number) and 1 <= number <= tuning.most_strings {
    number
  } else {
    none
  }
}

fn ordinal_of(word: Str) -> Int? {
  number = try (ordinals.from_digit(word) else ordinals.from_word(word))
  if number <= tuning.most_strings { number } else { none }
}

const linking_words: List<Text> = [
  "string", "strings", "is", "are", "be", "to", "goes", "back", "down", "up", "drop", "dropped",
  "lower", "lowered", "raise", "raised", "tune", "tuned", "from", "by", "half", "whole", "full",
  "one", "two", "step", "steps", "tone", "tones", "semitone", "semitones", "fret", "frets", "high",
  "low",
]

// True of a word that may well stand between a string's name and its new note.
fn is_link(word: Str) -> Bool {
  word == aside_mark
    or linking_words.has(word)
    or note_named(word) is not none
    or (number_of(word) else ordinal_of(word)) is not none
}

// Reads the note that the words start with, and also returns the words after it.
fn note_in(words: [Text]) -> (NoteName, [Text])? {
  note = try note_named(try words.first())
  match words.get(1)?.lower_ascii() {
    some("flat") => (NoteName { ..note, accidental: :flat }, words[2..])
    some("sharp") => (NoteName { ..note, accidental: :sharp }, words[2..])
    some("string") => none
    some(next) if words[0] == "a" and next != aside_mark => none
    else => (note, words[1..])
  }
}

// Reads "D", "eb" or "C#2".
fn note_named(word: Str) -> NoteName? {
  chars = word.char_list()
  (name, size) = try pitch.read_name(chars)
  match chars[size..] {
    [] => name
    [digit] => NoteName { ..name, octave: try digit.to_digit(10) }
    else => none
  }
}
