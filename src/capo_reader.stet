// Reads the capo that a line declares.
import unicode
import ./meter_reader
import ./ordinals
import ./pitch { Fret }
import ./setup { Declaration }
import ./source
import ./split { non_letters }
import ./tuning_reader

// "Standard tuning with a capo on 2" declares a capo, and "you could try capo 2" doesn't.
// `words` are the line's keywords.
pub fn find(line: Str, words: [Text]) -> Declaration? {
  at = words.find("capo") else {
    return if speaks_of_capo(line) { :unclear("capo") } else { none }
  }

  (before, after) = around_word(line, words, at)
  if speaks_of_capo(before) { return :unclear("capo") }  // Only the first may declare one.
  if words.get(at - 1) == "da" and before.trim_chars(word_gaps).lower_ascii().ends_with("da") {
    return if speaks_of_capo(after) { :unclear("capo") } else { none }
  }

  match read_capo(line, words, at) {
    some((fret, rest)) if not runs_into_talk(rest) => :capo(fret)
    else => :unclear("capo")
  }
}

// True whatever touches the word, as in "Capo2" and "Drop D/capo 2".
fn speaks_of_capo(text: Str) -> Bool {
  lower = text.lower_ascii()
  lower.contains("capo")
    and split.at_any_punctuation(lower)
      .any(word => word.split_in(non_letters).any(part => is_capo(part)))
}

fn is_capo(word: Str) -> Bool {
  word is "capo" | "capos" | "capoed" | "capodastro" | "capotasto"
}

const word_gaps = ascii_set(" -")

// Returns the fret, and the text that follows the capo's phrase. `at` is the word "capo".
fn read_capo(line: Str, words: [Text], at: Size) -> (Fret, Str)? {
  clause = split.into_keywords(
    try split.into_clauses(line).first_where(text => split.into_keywords(text).has("capo"))
  )
  lead = clause[..try clause.find("capo")]
  is_plain =
    lead.has("tuning") or lead.all(word => capo_words.has(word) or fret_of(word) is not none)
  if not is_plain or words.has("partial") or words.has("strings") { return none }

  (_, after) = around_word(line, words, at)
  if lead.has("no") or lead.has("without") { return (0, after) }
  if lead[..] is [.., number, "fret"] and fret_of(number) is some(fret) { return (fret, after) }

  place = at + 1 + try words[at + 1..].find_where(word => not capo_words.has(word))
  named = words[place..].filter(word => not capo_words.has(word))
  is_pronoun = named[0] == "i" and clause.last() != "i"
  is_numbered = named[..] is ["no", number, ..] and numbered_fret(number) is not none
  if is_pronoun or is_numbered { return none }

  // The phrase may have one more word, as "2nd fret" and "Capo: no capo" do.
  (_, rest) = around_word(line, words, place)
  next = if rest.get(0) is some(' ' | '-') { words.get(place + 1) else "" } else { "" }
  is_longer = (next is "fret" | "position" or (named[0] == "no" and next == "capo"))
    and rest.trim_chars(word_gaps).lower_ascii().starts_with(next)
  if ordinal_fret(named[0]) is not none and not (is_longer and next == "fret") { return none }

  (try fret_of(named[0]), if is_longer { around_word(line, words, place + 1).1 } else { rest })
}

// The text on each side of one of the line's words.
fn around_word(line: Str, words: [Text], at: Size) -> (Str, Str) {
  lower = line.lower_ascii()
  var end = 0
  for word in words[..at + 1] {
    end += word.size + (lower[end..].find_bytes(word) else panic("the words are the line's"))
  }

  (line[..end - words[at].size], line[end..])
}

// Takes the text that follows a capo's phrase, such as the " also works" of "Capo 5 also works".
fn runs_into_talk(after: Str) -> Bool {
  rest = after.strip_prefix(" ") else return false
  chars = rest.char_list()
  word =
    source.text_of(chars[..chars.find_where(char => not unicode.is_letter(char)) else chars.size])
  chars.first() is some(first)
    and unicode.is_lower(first)
    and word[..] is not "for" | "to" | "and" | "needed" | "throughout"
    and word != "x"  // It starts a count.
    and not meter_reader.starts_with_meter(rest)
    and not tuning_reader.starts_with_tuning(rest)
}

// True of a keyword that may be part of declaring this capo.
pub fn goes_with(word: Str, fret: Fret) -> Bool {
  word == "capo" or capo_words.has(word) or fret_of(word) == fret
}

const capo_words: List<Text> = [
  "a", "the", "your", "with", "without", "and", "use", "put", "place", "play", "played", "on", "at",
  "is", "fret", "position",
]

table fret_of(word: Str) -> Fret? {
  "no" or "none" or "off" => 0
  "i" or "one"            => 1
  "ii" or "two"           => 2
  "iii" or "three"        => 3
  "iv" or "four"          => 4
  "v" or "five"           => 5
  "vi" or "six"           => 6
  "vii" or "seven"        => 7
  "viii" or "eight"       => 8
  "ix" or "nine"          => 9
  "x" or "ten"            => 10
  "xi" or "eleven"        => 11
  "xii" or "twelve"       => 12
  else                    => ordinal_fret(word) else numbered_fret(word)
}

fn ordinal_fret(word: Str) -> Fret? { Fret.of(try ordinals.from_word(word)) }

fn numbered_fret(word: Str) -> Fret? {
  var digits = word
  for suffix in ordinals.suffixes { digits = digits.trim_suffix(suffix) }
  Fret.of(try digits.parse_digits(10))
}
