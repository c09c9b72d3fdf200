// The tuning, capo and time signature, and the lines of text that declare them.
import unicode
import ./mentions
import ./ordinals
import ./pitch { Fret }
import ./retuned_strings
import ./source
import ./split
import ./tuning { Tuning }

pub type BeatCount = Int where 1 <= it <= 99
pub type BeatUnit = Int where it is 1 | 2 | 4 | 8 | 16 | 32

// A time signature, such as 3/4.
pub data Meter { beats: BeatCount, unit: BeatUnit }

pub const common_time = Meter { beats: 4, unit: 4 }

pub fn Meter.text(self) -> Text { "{@beats}/{@unit}" }

pub fn parse_meter(text: Str) -> Meter? {
  (beats, unit) = try parse_fraction(text)
  Meter { beats: try BeatCount.of(beats), unit: try BeatUnit.of(unit) }
}

fn parse_fraction(text: Str) -> (Int, Int)? {
  (top, bottom) = text.cut('/')
  (try Int.of(try top.parse_digits(10)), try Int.of(try (try bottom).parse_digits(10)))
}

pub data Setup { tuning: Tuning? = none, capo: Fret = 0, meter: Meter = common_time }

pub type Declaration =
  | tuning(Tuning)
  | capo(Fret)
  | meter(Meter)
  | unclear(Text)    // What a line seems to be about, when it can't be taken as a declaration.
  | rivaled(Tuning)  // The line declares this tuning, but also names another, or retunes a string.

pub fn Setup.apply(edit self, declaration: Declaration) {
  match declaration {
    :tuning(declared) => @tuning = declared
    :capo(fret) => @capo = fret
    :meter(meter) => @meter = meter
    :unclear(_) | :rivaled(_) => {}
  }
}

pub fn declarations(typed: Str) -> List<Declaration> {
  line = with_meters_closed_up(typed)
  words = split.into_keywords(line)
  listed = read_list(line, words)
  named = listed?.tuning else find_tuning(line, words)
  meter = listed?.meter else find_meter(line, words)
  doubt = find_passed_over(listed?.text else line, named)
  [named, doubt, find_capo(line, words), meter].filter_map(found => found)
}

// Turns "Time: 3 / 4" into "Time: 3/4".
fn with_meters_closed_up(line: Str) -> Text {
  if not line.has('/') { return line }

  var parts = List<Text>(), follows_label = false
  for part in line.split(':') {
    if follows_label
        and part.cut('/') is (beats, some(rest))
        and beats.trim().parse_digits(10) is not none {
      parts.push("{beats.trim_end()}/{rest.trim_start()}")
    } else {
      parts.push(part)
    }

    follows_label = split.into_keywords(part)[..] is [.., "time"] | [.., "time", "signature"]
  }

  parts.join(":")
}

// True if the line sets a tuning, a capo or a time signature, and doesn't just talk of one.
pub fn declares(line: Str) -> Bool { declarations(line).any(found => found is not :unclear(_)) }

pub fn retunes(line: Str) -> Bool { declarations(line).any(found => found is :tuning(_)) }

// Looks among the rest of a line's text for a tuning that isn't followed.
fn find_passed_over(line: Str, named: Declaration?) -> Declaration? {
  match named {
    none if not mentions.tunings_in(line).is_empty() => :unclear("tuning")
    none if mentions.speaks_of_retuning(line) => :unclear("tuning")
    none if retuned_strings.go_beyond(line, none) => :unclear("tuning")
    some(:tuning(declared)) if retuned_strings.go_beyond(line, declared) => :rivaled(declared)
    some(:tuning(declared))
      if mentions.tunings_in(unread_text(line)).any(other => other.pitches != declared.pitches) =>
        :rivaled(declared)
    else => none
  }
}

// The tuning that a line declares when it has no other text.
pub fn tuning_alone(text: Str) -> Tuning? {
  if not is_about_tuning_alone(text) { return none }

  some(:tuning(named)) = find_tuning(text, split.into_keywords(text)) else return none
  named
}

// `text` is the part of the line that gives the tuning.
data Listed { text: Text, tuning: Declaration, meter: Declaration? }

// Reads a line such as "6/8, Drop D, capo 2", whose tuning means what it would alone.
fn read_list(line: Str, words: [Text]) -> Listed? {
  if not (words.has("capo") or line.has('/')) or is_quoted(line) { return none }

  // The tuning may have commas of its own, so it's whatever lies between the other items.
  items = line.split(',').filter(item => not split.into_keywords(item).is_empty())
  first = try items.find_where(item => setting_in(item) is none)
  last = try items.find_last_where(item => setting_in(item) is none)
  settings = (items[..first] + items[last + 1..]).filter_map(item => setting_in(item))
  meters = settings.filter(setting => setting is :meter(_))
  if settings.is_empty() or meters.size > 1 or settings.size - meters.size > 1 { return none }

  text = items[first..last + 1].join(",")
  if not is_about_tuning_alone(text) { return none }

  named = try find_tuning(text, split.into_keywords(text))
  Listed { text, tuning: named, meter: if named is :tuning(_) { meters.first() } else { none } }
}

// Reads text that declares a capo or a time signature, and says nothing more.
fn setting_in(item: Str) -> Declaration? {
  words = split.into_keywords(item)
  found = try (find_capo(item, words) else find_meter(item.trim(), words))
  is_plain = words.all(word => match found {
    :capo(fret) => word == "capo" or capo_words.has(word) or fret_of(word) == fret
    :meter(meter) => word == meter.text() or meter_words.has(word)
    else => false
  })

  if is_plain { found } else { none }
}

const meter_words: List<Text> = ["in", "time", "meter", "metre", "signature", "sig"]

fn is_about_tuning_alone(text: Str) -> Bool {
  not split.into_keywords(text).has("capo")
    and (heading_of(text) == :clear
      or (cut_at_notes(text) is (name, some(_)) and not name.has(','))
      or tuning_words(unread_text(text)).is_empty())
}

// The tidy copy quotes scraps of lyrics.
fn is_quoted(line: Str) -> Bool { line.trim_start().starts_with("\"") }

fn find_tuning(line: Str, words: [Text]) -> Declaration? {
  joined = " {words.join(" ")} "
  is_announced = words.has("tuning")
    or [" tune down ", " tuned down ", " tune to ", " tuned to "].any(verb => joined.contains(verb))
  if is_announced { return read_tuning(line) }

  match heading_of(line) {
    some(:clear) => read_tuning(line)
    some(:doubtful) => :unclear("tuning")
    none => {
      // "Half step down" can stand alone too, but "one down" may be a lyric.
      is_interval = words.any(word => word is "step" | "tone" | "semitone")
      if not (words.first() == "drop" or is_interval) { return none }

      :tuning(try spelled_by(line))
    }
  }
}

// How surely a line without the word "tuning" is about one.
type Heading = clear | doubtful

fn heading_of(line: Str) -> Heading? {
  if is_quoted(line) { return none }

  (before, notes) = cut_at_notes(line)
  name = words_before_capo(before).join(" ")
  if tuning.is_only_a_tuning(name) { return :clear }
  if tuning.is_open(name) {
    return if notes is none { :doubtful } else { :clear }
  }

  spelled = try notes
  if tuning.is_known(name) { return :clear }

  // "Orkney (CGDGCD)" may be a tuning, unlike "Verse (G C G D)", "(ABBA)" or "a (facade)".
  if spelled.size >= 6 and spelled[0] is 'A'..='G' and spelled.find_in(tuning.gaps) is none {
    return :doubtful
  }

  none
}

// Parts "Open G (DGDGBD)" into its name and its notes. Any other line is returned whole.
fn cut_at_notes(line: Str) -> (Str, Str?) {
  (name, some(rest)) = line.cut('(') else return (line, none)
  (notes, some(after)) = rest.cut(')') else return (line, none)
  is_named = not split.into_keywords(name).is_empty() and words_before_capo(after).is_empty()
  if not is_named or tuning.parse_notes(notes) is none { return (line, none) }

  (name, notes.trim())
}

fn words_before_capo(text: Str) -> List<Text> {
  words = split.into_keywords(text)
  if not words.has("capo") { return words }

  end = words.find_where(word => word is "capo" | "no" | "with") else panic("one of them is capo")
  words[..end]
}

// Takes a line that's known to be about the tuning.
fn read_tuning(line: Str) -> Declaration {
  var found = List<Tuning>(), is_clear = true, is_lowered = false
  for clause in tuning_clauses(line) {
    if spelled_by(clause) is some(one) {
      found.push(one)
    } else if split.into_keywords(clause).any(word => word is "down" | "up") {
      is_clear = false
    } else if mentions.lowers(clause) {
      is_lowered = true
    }
  }

  // "Half step lower" only describes "Eb standard", but would change "Drop D".
  if is_lowered and not found.all(one => one.is_standard_lowered()) { is_clear = false }

  if is_clear and found.first() is some(first) and found.all(one => one.pitches == first.pitches) {
    return :tuning(first)
  }

  :unclear("tuning")
}

// "Tuning: Drop D (DADGBE)" says it twice, and "Easy song, standard tuning" says more.
fn tuning_clauses(line: Str) -> List<Text> {
  if cut_at_notes(line).1 is none and spelled_by(line) is not none { return [line] }

  line.split_in(split.clause_ends).flat_map(part => if spelled_by(part) is none {
    split.into_clauses(part)
  } else {
    [Text(part)].list()
  })
}

// The text that read_tuning takes no notice of.
fn unread_text(line: Str) -> Text {
  unread = tuning_clauses(line).map(clause => {
    // The "drop C" of "Double drop C (CGCFAC)" isn't another tuning.
    name = tuning_words(clause).lower_ascii().replace("-", " ")
    is_read =
      spelled_by(clause) is not none or tuning.is_only_a_tuning(name) or tuning.is_open(name)
    Text(if is_read { cut_at_capo(clause).1 } else { clause })
  })

  unread.join(", ")
}

pub fn spelled_by(text: Str) -> Tuning? { tuning.parse(tuning_words(text)) }

// Keeps the words that could spell a tuning, up to any that are about the capo.
fn tuning_words(text: Str) -> Text {
  cut_at_capo(text).0.split_in(split.spelling_ends).filter(word => not is_filler(word)).join(" ")
}

fn is_filler(word: Str) -> Bool {
  word.lower_ascii()[..] is "" | "tuning" | "tune" | "tuned" | "to" | "in" | "is" | "guitar"
    | "bass"
}

fn cut_at_capo(text: Str) -> (Str, Str) {
  var at = 0
  for word in text.lower_ascii().split_in(split.spelling_ends) {
    if word is "capo" | "no" | "with" and split.into_keywords(text).has("capo") {
      return (text[..at], text[at..])
    }

    at += word.size + 1
  }

  (text, "")
}

// "Standard tuning with a capo on 2" declares a capo, and "you could try capo 2" doesn't.
fn find_capo(line: Str, words: [Text]) -> Declaration? {
  at = words.find("capo") else {
    return if mentions.speaks_of_capo(line) { :unclear("capo") } else { none }
  }

  (before, after) = around_word(line, words, at)
  if mentions.speaks_of_capo(before) { return :unclear("capo") }  // Only the first may declare one.
  if words.get(at - 1) == "da" and before.trim_chars(word_gaps).lower_ascii().ends_with("da") {
    return if mentions.speaks_of_capo(after) { :unclear("capo") } else { none }
  }

  match read_capo(line, words, at) {
    some((fret, rest)) if not runs_into_talk(rest) => :capo(fret)
    else => :unclear("capo")
  }
}

const word_gaps = ascii_set(" -")

// Returns the fret, and the text that follows the capo's phrase. `at` is the word "capo".
fn read_capo(line: Str, words: [Text], at: Size) -> (Fret, Str)? {
  clause = split.into_keywords(
    try split.into_clauses(line).first_where(text => split.into_keywords(text).has("capo"))
  )
  lead = clause[..try clause.find("capo")]
  is_plain =
    lead.has("tuning") or lead.all(word => capo_words.has(word) or fret_of(word) is not none)
  if not is_plain or words.has("partial") or words.has("strings") { return none }

  (_, after) = around_word(line, words, at)
  if lead.has("no") or lead.has("without") { return (0, after) }
  if lead[..] is [.., number, "fret"] and fret_of(number) is some(fret) { return (fret, after) }

  place = at + 1 + try words[at + 1..].find_where(word => not capo_words.has(word))
  named = words[place..].filter(word => not capo_words.has(word))
  is_pronoun = named[0] == "i" and clause.last() != "i"
  is_numbered = named[..] is ["no", number, ..] and numbered_fret(number) is not none
  if is_pronoun or is_numbered { return none }

  // The phrase may have one more word, as "2nd fret" and "Capo: no capo" do.
  (_, rest) = around_word(line, words, place)
  next = if rest.get(0) is some(' ' | '-') { words.get(place + 1) else "" } else { "" }
  is_longer = (next is "fret" | "position" or (named[0] == "no" and next == "capo"))
    and rest.trim_chars(word_gaps).lower_ascii().starts_with(next)
  if ordinal_fret(named[0]) is not none and not (is_longer and next == "fret") { return none }

  (try fret_of(named[0]), if is_longer { around_word(line, words, place + 1).1 } else { rest })
}

// The text on each side of one of the line's words.
fn around_word(line: Str, words: [Text], at: Size) -> (Str, Str) {
  lower = line.lower_ascii()
  var end = 0
  for word in words[..at + 1] {
    end += word.size + (lower[end..].find_bytes(word) else panic("the words are the line's"))
  }

  (line[..end - words[at].size], line[end..])
}

// Takes the text that follows a capo's phrase, such as the " also works" of "Capo 5 also works".
fn runs_into_talk(after: Str) -> Bool {
  rest = after.strip_prefix(" ") else return false
  chars = rest.char_list()
  word =
    source.text_of(chars[..chars.find_where(char => not unicode.is_letter(char)) else chars.size])
  chars.first() is some(first)
    and unicode.is_lower(first)
    and word[..] is not "for" | "to" | "and" | "needed" | "throughout"
    and word != "x"  // It starts a count.
    and not starts_with_meter(rest)
    and not starts_with_tuning(rest)
}

fn starts_with_meter(text: Str) -> Bool {
  split.into_keywords(text).first_where(word => not meter_words.has(word)) is some(word)
    and parse_fraction(word) is not none
}

// A tuning's name counts even if it isn't followed. "Standard" alone has to end its clause.
fn starts_with_tuning(text: Str) -> Bool {
  if text.starts_with("is ") { return false }
  if tuning.is_known(tuning_words(split.into_clauses(text)[0])) { return true }

  words = text.trim_prefix("in ").words().list().first_items(mentions.most_words).list()
  any size in 1..=words.size {
    phrase = words[..size].join(" ")
    heading_of(phrase) is not none
      or find_tuning(phrase, split.into_keywords(phrase)) is some(:tuning(_))
  }
}

const capo_words: List<Text> = [
  "a", "the", "your", "with", "without", "and", "use", "put", "place", "play", "played", "on", "at",
  "is", "fret", "position",
]

table fret_of(word: Str) -> Fret? {
  "no" or "none" or "off" => 0
  "i" or "one"            => 1
  "ii" or "two"           => 2
  "iii" or "three"        => 3
  "iv" or "four"          => 4
  "v" or "five"           => 5
  "vi" or "six"           => 6
  "vii" or "seven"        => 7
  "viii" or "eight"       => 8
  "ix" or "nine"          => 9
  "x" or "ten"            => 10
  "xi" or "eleven"        => 11
  "xii" or "twelve"       => 12
  else                    => ordinal_fret(word) else numbered_fret(word)
}

fn ordinal_fret(word: Str) -> Fret? { Fret.of(try ordinals.from_word(word)) }

fn numbered_fret(word: Str) -> Fret? {
  var digits = word
  for suffix in ordinals.suffixes { digits = digits.trim_suffix(suffix) }
  Fret.of(try digits.parse_digits(10))
}

fn find_meter(line: Str, words: [Text]) -> Declaration? {
  fraction = try words.first_where(word => parse_fraction(word) is not none)
  if words[0] is "time" | "meter" | "metre" {
    return if parse_meter(fraction) is some(meter) {
      :meter(meter)
    } else {
      :unclear("time signature")
    }
  }

  // Fractions also give the size of a bend, written over its note, and of a change in tuning.
  after_in = line.split(',').filter_map(item => last_word_after_in(item))
  for word in words {
    meter = parse_meter(word) else continue
    if meter.beats == 1 { continue }
    is_alone = not line.starts_with("    ")
      and split.into_clauses(line)
        .any(clause => split.into_keywords(clause).filter(other => other != "in") == [word])
    if is_alone or after_in.has(word) or words.has("time") { return :meter(meter) }
  }

  none
}

const decoration = ascii_set(" .!:*#=-()[]\"")

// The "3/4" of "Waltz in 3/4".
fn last_word_after_in(text: Str) -> Text? {
  [.., before, last] = text.trim_chars(decoration).words().list() else return none
  if before.trim_chars(decoration).lower_ascii() == "in" { Text(last) } else { none }
}
