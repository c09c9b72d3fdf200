// Tunings: how they're written, and which one a stave's labels stand for.
import ./pitch { NoteName, OpenPitch }
import ./source

pub data Tuning {
  pitches: List<OpenPitch>,  // From the thinnest string to the thickest, as a stave is drawn.
  uses_flats: Bool = false,
  first_string: Int = 1,  // More than 1 for a stave that leaves out the thinner strings.
}

pub const guitar = Tuning { pitches: [64, 59, 55, 50, 45, 40] }
pub const most_strings = 8

// Four or five strings make a bass.
pub fn standard(string_count: Int) -> Tuning? {
  match string_count {
    4 => Tuning { pitches: [43, 38, 33, 28] }
    5 => Tuning { pitches: [43, 38, 33, 28, 23] }
    6 => guitar
    7 => Tuning { pitches: guitar.pitches + [35] }
    8 => Tuning { pitches: guitar.pitches + [35, 30] }
    else => none
  }
}

// Lists the strings from the thickest, as players do.
pub fn Tuning.text(self) -> Text {
  @pitches.reversed().map(open => pitch.full_name(open, @uses_flats)).join(" ")
}

// True of the standard guitar's strings, or some of them.
pub fn Tuning.is_of_guitar(self) -> Bool {
  every at, open in @pitches { guitar.pitches.get(@first_string - 1 + at) == open }
}

fn Tuning.matches(self, names: [NoteName]) -> Bool {
  @pitches.size == names.size and every at in 0..names.size { is_named(@pitches[at], names[at]) }
}

pub fn is_named(open: OpenPitch, name: NoteName) -> Bool {
  if name.pitch() is some(exact) { open == exact } else { open % 12 == name.class() }
}

// A string can be slackened much further than it can be tightened, so a name without an octave is
// taken to be from 7 semitones below the standard string to 4 above it.
fn from_names(names: [NoteName]) -> Tuning? {
  var pitches = List<OpenPitch>()
  for at, name in names {
    if name.pitch() is some(exact) {
      pitches.push(exact)
    } else {
      lowest = (try standard(names.size)).pitches[at] - 7
      pitches.push(lowest + (name.class() - lowest).floor_mod(12))
    }
  }

  Tuning { pitches, uses_flats: names.any(name => name.accidental == :flat) }
}

pub const gaps = ascii_set(" ,-")

// Reads a run of names such as "Eb Ab Db" or "D2A2D3".
fn read_names(text: Str) -> List<NoteName>? {
  var names = List<NoteName>()
  words = text.split_in(gaps).filter(word => not word.is_empty())
  for word in words {
    chars = word.char_list()
    var at = 0
    while at < chars.size {
      (name, size) = try pitch.read_name(chars[at..])

      // In "eadgbe" the b is a string, and not a flat.
      if name.accidental == :flat and chars.size == 6 and word.lower_ascii().count("b") == 1 {
        names.push(NoteName { ..name, accidental: :natural })
        at += 1
        continue
      }

      at += size
      octave = if at < chars.size { chars[at].to_digit(10) } else { none }
      if octave is not none { at += 1 }
      names.push(NoteName { ..name, octave })
    }
  }

  // The names are all apart or all together, so "a bad" isn't A B A D.
  if words.size == 1 or words.size == names.size { names } else { none }
}

table spelling_of(name: Str) -> Str? {
  "standard" or "e standard" or "standard e" or "normal" or "regular" => "E A D G B E"
  "half down" or "a half down" or "standard half down" => "Eb Ab Db Gb Bb Eb"
  "eb standard" or "eb" or "e flat" => "Eb Ab Db Gb Bb Eb"
  "whole down" or "a whole down" or "standard whole down" or "d standard" => "D G C F A D"
  "c# standard"                     => "C# F# B E G# C#"
  "c standard"                      => "C F Bb Eb G C"
  "drop d"                          => "D A D G B E"
  "double drop d"                   => "D A D G B D"
  "drop c#" or "drop d half down"   => "C# G# C# F# A# D#"
  "drop db"                         => "Db Ab Db Gb Bb Eb"
  "drop c" or "drop d whole down"   => "C G C F A D"
  "drop b"                          => "B F# B E G# C#"
  "open a"                          => "E A E A C# E"
  "open c"                          => "C G C G C E"
  "open d"                          => "D A D F# A D"
  "open e"                          => "E B E G# B E"
  "open g"                          => "D G D G B D"
  else                              => none
}

// Rewrites the usual variations of a name, so that "Down a 1/2-step" is "half down".
fn plain_name(text: Str) -> Text {
  lower = text.lower_ascii().replace("one half", "half")
  var words = lower.split_in(gaps).filter_map(word => plain_word(word))
  if words.find("down") is some(at) { words[at..].rotate_left(1) }
  words.join(" ")
}

fn plain_word(word: Str) -> Text? {
  match word {
    "" | "by" | "step" | "tone" => none
    "1/2" | "½" | "semitone" => "half"
    "1" | "one" | "full" => "whole"
    "dropped" => "drop"
    else => word
  }
}

pub fn is_known(name: Str) -> Bool { spelling_of(plain_name(name)) is not none }

// True of a name in lower case that can't be a chord's, even if the tuning isn't known.
pub fn is_only_a_tuning(name: Str) -> Bool {
  single = name.trim_prefix("double ")
  note = single.strip_prefix("drop ")
    else single.strip_prefix("dropped ")
    else name.strip_suffix(" standard")
  name == "dadgad" or (note is some(text) and after_note(text) == "")
}

// True of a name in lower case such as "open g", "open d minor" or "open c6".
pub fn is_open(name: Str) -> Bool {
  chord = name.strip_prefix("open ") else return false
  kind = after_note(chord) else return false
  if kind.bytes.count(byte => byte.is_digit()) > 1 { return false }  // It gives a chord's frets.

  kind.trim_chars(ascii_set(" 0123456789")) is "" | "m" | "min" | "minor" | "maj" | "major" | "sus"
    | "add" | "modal"
}

// Returns none unless the text starts with a note, such as "eb" or "e flat".
fn after_note(text: Str) -> Text? {
  chars = text.char_list()
  (_, size) = try pitch.read_name(chars)
  source.text_of(chars[size..]).trim_prefix(" flat").trim_prefix(" sharp")
}

// Reads a tuning's name, or its notes.
pub fn parse(text: Str) -> Tuning? { parse_notes(spelling_of(plain_name(text)) else text) }

// Reads the strings from the thickest, unless they make more sense from the thinnest.
pub fn parse_notes(text: Str) -> Tuning? {
  names = try read_names(text)
  if standard(names.size) is none { return none }

  from_either_end(names.reversed())?.tuning
}

// True if every string is below standard by the same interval.
pub fn Tuning.is_standard_lowered(self) -> Bool {
  usual = standard(@pitches.size) else return false
  interval = usual.pitches[0] - @pitches[0]
  interval > 0 and every at, open in @pitches { usual.pitches[at] - open == interval }
}

// No string is lower than a thicker one.
fn Tuning.is_in_order(self) -> Bool { @pitches.reversed().is_sorted() }

// Takes the names from the thinnest string, unless they make more sense from the thickest. A bass's
// may be in order both ways, as fourths or as fifths, and then only standard strings are turned
// over.
fn from_either_end(names: [NoteName]) -> Labeled? {
  upright = try from_names(names)
  turned = try from_names(names.reversed())
  is_upside_down = known_strings(names.reversed(), none) is not none
    or (turned.is_in_order() and not upright.is_in_order())
  Labeled { tuning: if is_upside_down { turned } else { upright }, is_upside_down }
}

// What a stave's labels stand for.
pub data Labeled {
  tuning: Tuning,
  is_upside_down: Bool = false,  // The thickest string is on top.
  is_in_conflict: Bool = false,  // The labels and the declared tuning disagree.
  is_odd: Bool = false,          // The labels may not be all the strings of one instrument.
}

// Takes the labels from the top line down. Returns none if they can't be an instrument's strings.
pub fn for_labels(labels: [NoteName], declared: Tuning?) -> Labeled? {
  current = declared else guitar
  if current.matches(labels) { return Labeled { tuning: current } }
  if current.matches(labels.reversed()) { return Labeled { tuning: current, is_upside_down: true } }

  if known_strings(labels, declared) is some(found) { return found }

  named = try from_either_end(labels)
  if known_strings(labels.reversed(), declared) is some(found) {
    return Labeled { ..found, is_upside_down: true }
  }

  is_odd = labels.any(label => label.octave is none)
    and (not named.tuning.is_in_order()
      or current.has_in_order(labels)
      or current.has_in_order(labels.reversed())
      or period_of(labels, shortest: 2) is not none)
  Labeled { ..named, is_in_conflict: declared is not none, is_odd }
}

// True if the names are some of the strings, whether or not they're neighbors.
fn Tuning.has_in_order(self, names: [NoteName]) -> Bool {
  var found = 0
  for open in @pitches {
    if names.get(found) is some(name) and is_named(open, name) { found += 1 }
  }

  found == names.size
}

// If the labels are the same few over and over, gives how many those are.
pub fn period_of(labels: [NoteName], shortest: Size) -> Size? {
  for size in shortest..=min(most_strings, labels.size / 2) {
    if labels.size % size == 0 and labels[size..] == labels[..labels.size - size] { return size }
  }

  none
}

// Returns none unless the labels, from the thinnest string, are of a standard or declared tuning.
fn known_strings(labels: [NoteName], declared: Tuning?) -> Labeled? {
  // G D A E could be a guitar's thick strings, but it's nearly always a bass.
  if declared is none and standard(labels.size) is some(usual) and usual.matches(labels) {
    return Labeled { tuning: usual }
  }

  current = declared else guitar
  if find_strings(current, labels) is some(at) {
    return Labeled { tuning: current.part(at, labels.size) }
  }

  // People paste a blank stave with its standard labels, whatever the tuning.
  if labels.any(label => label.octave is not none) { return none }

  at = try find_strings(try standard(current.pitches.size), labels)
  Labeled { tuning: current.part(at, labels.size), is_in_conflict: true }
}

// Finds neighboring strings with these names. A lone `e` is the thin one, and `E` the thick one.
fn find_strings(tuning: Tuning, labels: [NoteName]) -> Int? {
  first = try labels.first()
  places = List
    .filled_by(max(tuning.pitches.size - labels.size + 1, 0), at => at)
    .filter(at => tuning.part(at, labels.size).matches(labels))
  if first.is_lower_case { places.first() } else { places.last() }
}

fn Tuning.part(self, at: Int, count: Int) -> Tuning {
  Tuning { pitches: @pitches[at..at + count], uses_flats: @uses_flats, first_string: at + 1 }
}
