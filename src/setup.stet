// The tuning, capo and time signature, and the lines of text that declare them.
import unicode
import ./mentions
import ./meter_reader
import ./ordinals
import ./pitch { Fret }
import ./retuned_strings
import ./source
import ./split
import ./tuning { Tuning }
import ./tuning_reader

pub type BeatCount = Int where 1 <= it <= 99
pub type BeatUnit = Int where it is 1 | 2 | 4 | 8 | 16 | 32

// A time signature, such as 3/4.
pub data Meter { beats: BeatCount, unit: BeatUnit }

pub const common_time = Meter { beats: 4, unit: 4 }

pub fn Meter.text(self) -> Text { "{@beats}/{@unit}" }

pub fn parse_meter(text: Str) -> Meter? {
  (beats, unit) = try parse_fraction(text)
  Meter { beats: try BeatCount.of(beats), unit: try BeatUnit.of(unit) }
}

pub fn parse_fraction(text: Str) -> (Int, Int)? {
  (top, bottom) = text.cut('/')
  (try Int.of(try top.parse_digits(10)), try Int.of(try (try bottom).parse_digits(10)))
}

pub data Setup { tuning: Tuning? = none, capo: Fret = 0, meter: Meter = common_time }

pub type Declaration =
  | tuning(Tuning)
  | capo(Fret)
  | meter(Meter)
  | unclear(Text)    // What a line seems to be about, when it can't be taken as a declaration.
  | rivaled(Tuning)  // The line declares this tuning, but also names another, or retunes a string.

pub fn Setup.apply(edit self, declaration: Declaration) {
  match declaration {
    :tuning(declared) => @tuning = declared
    :capo(fret) => @capo = fret
    :meter(meter) => @meter = meter
    :unclear(_) | :rivaled(_) => {}
  }
}

pub fn declarations(typed: Str) -> List<Declaration> {
  line = meter_reader.with_meters_closed_up(typed)
  words = split.into_keywords(line)
  listed = read_list(line, words)
  named = listed?.tuning else tuning_reader.find(line, words)
  meter = listed?.meter else meter_reader.find(line, words)
  doubt = find_passed_over(listed?.text else line, named)
  [named, doubt, find_capo(line, words), meter].filter_map(found => found)
}

// True if the line sets a tuning, a capo or a time signature, and doesn't just talk of one.
pub fn declares(line: Str) -> Bool { declarations(line).any(found => found is not :unclear(_)) }

pub fn retunes(line: Str) -> Bool { declarations(line).any(found => found is :tuning(_)) }

// Looks among the rest of a line's text for a tuning that isn't followed.
fn find_passed_over(line: Str, named: Declaration?) -> Declaration? {
  match named {
    none if not mentions.tunings_in(line).is_empty() => :unclear("tuning")
    none if mentions.speaks_of_retuning(line) => :unclear("tuning")
    none if retuned_strings.go_beyond(line, none) => :unclear("tuning")
    some(:tuning(declared)) if retuned_strings.go_beyond(line, declared) => :rivaled(declared)
    some(:tuning(declared))
      if mentions.tunings_in(tuning_reader.unread_text(line))
        .any(other => other.pitches != declared.pitches) => :rivaled(declared)
    else => none
  }
}

// `text` is the part of the line that gives the tuning.
data Listed { text: Text, tuning: Declaration, meter: Declaration? }

// Reads a line such as "6/8, Drop D, capo 2", whose tuning means what it would alone.
fn read_list(line: Str, words: [Text]) -> Listed? {
  if not (words.has("capo") or line.has('/')) or tuning_reader.is_quoted(line) { return none }

  // The tuning may have commas of its own, so it's whatever lies between the other items.
  items = line.split(',').filter(item => not split.into_keywords(item).is_empty())
  first = try items.find_where(item => setting_in(item) is none)
  last = try items.find_last_where(item => setting_in(item) is none)
  settings = (items[..first] + items[last + 1..]).filter_map(item => setting_in(item))
  meters = settings.filter(setting => setting is :meter(_))
  if settings.is_empty() or meters.size > 1 or settings.size - meters.size > 1 { return none }

  text = items[first..last + 1].join(",")
  if not tuning_reader.is_about_tuning_alone(text) { return none }

  named = try tuning_reader.find(text, split.into_keywords(text))
  Listed { text, tuning: named, meter: if named is :tuning(_) { meters.first() } else { none } }
}

// Reads text that declares a capo or a time signature, and says nothing more.
fn setting_in(item: Str) -> Declaration? {
  words = split.into_keywords(item)
  found = try (find_capo(item, words) else meter_reader.find(item.trim(), words))
  is_plain = words.all(word => match found {
    :capo(fret) => word == "capo" or capo_words.has(word) or fret_of(word) == fret
    :meter(meter) => word == meter.text() or meter_reader.meter_words.has(word)
    else => false
  })

  if is_plain { found } else { none }
}

// "Standard tuning with a capo on 2" declares a capo, and "you could try capo 2" doesn't.
fn find_capo(line: Str, words: [Text]) -> Declaration? {
  at = words.find("capo") else {
    return if mentions.speaks_of_capo(line) { :unclear("capo") } else { none }
  }

  (before, after) = around_word(line, words, at)
  if mentions.speaks_of_capo(before) { return :unclear("capo") }  // Only the first may declare one.
  if words.get(at - 1) == "da" and before.trim_chars(word_gaps).lower_ascii().ends_with("da") {
    return if mentions.speaks_of_capo(after) { :unclear("capo") } else { none }
  }

  match read_capo(line, words, at) {
    some((fret, rest)) if not runs_into_talk(rest) => :capo(fret)
    else => :unclear("capo")
  }
}

const word_gaps = ascii_set(" -")

// Returns the fret, and the text that follows the capo's phrase. `at` is the word "capo".
fn read_capo(line: Str, words: [Text], at: Size) -> (Fret, Str)? {
  clause = split.into_keywords(
    try split.into_clauses(line).first_where(text => split.into_keywords(text).has("capo"))
  )
  lead = clause[..try clause.find("capo")]
  is_plain =
    lead.has("tuning") or lead.all(word => capo_words.has(word) or fret_of(word) is not none)
  if not is_plain or words.has("partial") or words.has("strings") { return none }

  (_, after) = around_word(line, words, at)
  if lead.has("no") or lead.has("without") { return (0, after) }
  if lead[..] is [.., number, "fret"] and fret_of(number) is some(fret) { return (fret, after) }

  place = at + 1 + try words[at + 1..].find_where(word => not capo_words.has(word))
  named = words[place..].filter(word => not capo_words.has(word))
  is_pronoun = named[0] == "i" and clause.last() != "i"
  is_numbered = named[..] is ["no", number, ..] and numbered_fret(number) is not none
  if is_pronoun or is_numbered { return none }

  // The phrase may have one more word, as "2nd fret" and "Capo: no capo" do.
  (_, rest) = around_word(line, words, place)
  next = if rest.get(0) is some(' ' | '-') { words.get(place + 1) else "" } else { "" }
  is_longer = (next is "fret" | "position" or (named[0] == "no" and next == "capo"))
    and rest.trim_chars(word_gaps).lower_ascii().starts_with(next)
  if ordinal_fret(named[0]) is not none and not (is_longer and next == "fret") { return none }

  (try fret_of(named[0]), if is_longer { around_word(line, words, place + 1).1 } else { rest })
}

// The text on each side of one of the line's words.
fn around_word(line: Str, words: [Text], at: Size) -> (Str, Str) {
  lower = line.lower_ascii()
  var end = 0
  for word in words[..at + 1] {
    end += word.size + (lower[end..].find_bytes(word) else panic("the words are the line's"))
  }

  (line[..end - words[at].size], line[end..])
}

// Takes the text that follows a capo's phrase, such as the " also works" of "Capo 5 also works".
fn runs_into_talk(after: Str) -> Bool {
  rest = after.strip_prefix(" ") else return false
  chars = rest.char_list()
  word =
    source.text_of(chars[..chars.find_where(char => not unicode.is_letter(char)) else chars.size])
  chars.first() is some(first)
    and unicode.is_lower(first)
    and word[..] is not "for" | "to" | "and" | "needed" | "throughout"
    and word != "x"  // It starts a count.
    and not meter_reader.starts_with_meter(rest)
    and not tuning_reader.starts_with_tuning(rest)
}

const capo_words: List<Text> = [
  "a", "the", "your", "with", "without", "and", "use", "put", "place", "play", "played", "on", "at",
  "is", "fret", "position",
]

table fret_of(word: Str) -> Fret? {
  "no" or "none" or "off" => 0
  "i" or "one"            => 1
  "ii" or "two"           => 2
  "iii" or "three"        => 3
  "iv" or "four"          => 4
  "v" or "five"           => 5
  "vi" or "six"           => 6
  "vii" or "seven"        => 7
  "viii" or "eight"       => 8
  "ix" or "nine"          => 9
  "x" or "ten"            => 10
  "xi" or "eleven"        => 11
  "xii" or "twelve"       => 12
  else                    => ordinal_fret(word) else numbered_fret(word)
}

fn ordinal_fret(word: Str) -> Fret? { Fret.of(try ordinals.from_word(word)) }

fn numbered_fret(word: Str) -> Fret? {
  var digits = word
  for suffix in ordinals.suffixes { digits = digits.trim_suffix(suffix) }
  Fret.of(try digits.parse_digits(10))
}
