// Reads the capo that a line declares.
import unicode
import ./meter_reader
import ./ordinals
import ./pitch { Fret }
import ./setup { Declaration }
import ./source
import ./split { Keyword, non_letters }
import ./tuning_reader

// "Standard tuning with a capo on 2" declares a capo, and "you could try capo 2" doesn't.
pub fn find(line: Str) -> Declaration? {
  if not line.lower_ascii().contains("capo") { return none }

  words = split.into_placed_keywords(line)
  at = words.find_where(word => word.text == "capo") else return talk_in(line)
  capo = words[at]

  // Only the first capo on a line may declare one.
  if talk_in(line[..capo.start]) is some(talk) { return talk }
  if capo.is_joined and words[at - 1].text == "da" { return talk_in(line[capo.end..]) }

  match read_phrase(line, words, at) {
    some(phrase) if not runs_into_talk(line[phrase.end..]) => :capo(phrase.fret)
    else => :unclear("capo")
  }
}

// Finds a capo whatever touches the word, as in "Capo2" and "Drop D/capo 2".
fn talk_in(text: Str) -> Declaration? {
  has_capo = split.at_any_punctuation(text.lower_ascii())
    .any(word => word.split_in(non_letters).any(part => is_capo(part)))
  if has_capo { :unclear("capo") } else { none }
}

fn is_capo(word: Str) -> Bool {
  word is "capo" | "capos" | "capoed" | "capodastro" | "capotasto"
}

// The words that give a capo's fret, and where in the line they end.
data Phrase { fret: Fret, end: Size }

// `at` is the line's first word "capo".
fn read_phrase(line: Str, words: [Keyword], at: Size) -> Phrase? {
  clause = split.into_keywords(
    try split.into_clauses(line).first_where(text => split.into_keywords(text).has("capo"))
  )
  lead = clause[..try clause.find("capo")]
  is_plain =
    lead.has("tuning") or lead.all(word => capo_words.has(word) or fret_of(word) is not none)
  if not is_plain or words.any(word => word.text is "partial" | "strings") { return none }

  if fret_before(lead) is some(fret) { return Phrase { fret, end: words[at].end } }

  phrase_after(words[at + 1..], may_be_pronoun: clause.last() != "i")
}

// Reads the words before the "capo" of "No capo" or "2nd fret capo".
fn fret_before(lead: [Text]) -> Fret? {
  if lead.has("no") or lead.has("without") { return 0 }

  [.., number, "fret"] = lead else return none
  fret_of(number)
}

// Reads the words after "capo". An "I" among them may be a pronoun unless it ends its clause.
fn phrase_after(words: [Keyword], may_be_pronoun: Bool) -> Phrase? {
  at = try words.find_where(word => not capo_words.has(word.text))
  named = words[at]
  rest = words[at + 1..]
  is_numbered = named.text == "no"  // It's short for "number" in "Capo no. 3".
    and rest.first_where(word => not capo_words.has(word.text)) is some(number)
    and numbered_fret(number.text) is not none
  if (named.text == "i" and may_be_pronoun) or is_numbered { return none }

  // The phrase may have one more word, as "2nd fret" and "Capo: no capo" do.
  is_longer = rest.first() is some(next)
    and next.is_joined
    and (next.text is "fret" | "position" or (named.text == "no" and next.text == "capo"))
  last = if is_longer { rest[0] } else { named }
  if ordinal_fret(named.text) is not none and last.text != "fret" { return none }

  Phrase { fret: try fret_of(named.text), end: last.end }
}

// Takes the text that follows a capo's phrase, such as the " also works" of "Capo 5 also works".
fn runs_into_talk(after: Str) -> Bool {
  rest = after.strip_prefix(" ") else return false
  chars = rest.char_list()
  word =
    source.text_of(chars[..chars.find_where(char => not unicode.is_letter(char)) else chars.size])
  chars.first() is some(first)
    and unicode.is_lower(first)
    and word[..] is not "for" | "to" | "and" | "needed" | "throughout"
    and word != "x"  // It starts a count.
    and not meter_reader.starts_with_meter(rest)
    and not tuning_reader.starts_with_tuning(rest)
}

// True of a keyword that may be part of declaring this capo.
pub fn goes_with(word: Str, fret: Fret) -> Bool {
  word == "capo" or capo_words.has(word) or fret_of(word) == fret
}

const capo_words: List<Text> = [
  "a", "the", "your", "with", "without", "and", "use", "put", "place", "play", "played", "on", "at",
  "is", "fret", "position",
]

table fret_of(word: Str) -> Fret? {
  "no" or "none" or "off" => 0
  "i" or "one"            => 1
  "ii" or "two"           => 2
  "iii" or "three"        => 3
  "iv" or "four"          => 4
  "v" or "five"           => 5
  "vi" or "six"           => 6
  "vii" or "seven"        => 7
  "viii" or "eight"       => 8
  "ix" or "nine"          => 9
  "x" or "ten"            => 10
  "xi" or "eleven"        => 11
  "xii" or "twelve"       => 12
  else                    => ordinal_fret(word) else numbered_fret(word)
}

fn ordinal_fret(word: Str) -> Fret? { Fret.of(try ordinals.from_word(word)) }

fn numbered_fret(word: Str) -> Fret? {
  var digits = word
  for suffix in ordinals.suffixes { digits = digits.trim_suffix(suffix) }
  Fret.of(try digits.parse_digits(10))
}
