// Reads the tuning that a line declares.
import ./setup { Declaration }
import ./split
import ./tuning { Tuning }

// `words` are the line's keywords.
pub fn find(line: Str, words: [Text]) -> Declaration? {
  joined = " {words.join(" ")} "
  is_announced = words.has("tuning")
    or [" tune down ", " tuned down ", " tune to ", " tuned to "].any(verb => joined.contains(verb))
  if is_announced { return read_tuning(line) }

  match certainty_of(line) {
    some(:clear) => read_tuning(line)
    some(:doubtful) => :unclear("tuning")
    none => {
      // "Half step down" can stand alone too, but "one down" may be a lyric.
      is_interval = words.any(word => word is "step" | "tone" | "semitone")
      if not (words.first() == "drop" or is_interval) { return none }

      :tuning(try spelled_by(line))
    }
  }
}

// The tuning that a line declares when it has no other text.
pub fn tuning_alone(text: Str) -> Tuning? {
  if not is_about_tuning_alone(text) { return none }

  some(:tuning(named)) = find(text, split.into_keywords(text)) else return none
  named
}

pub fn is_about_tuning_alone(text: Str) -> Bool {
  not split.into_keywords(text).has("capo")
    and (certainty_of(text) == :clear
      or (cut_at_notes(text) is (name, some(_)) and not name.has(','))
      or tuning_words(unread_text(text)).is_empty())
}

// "Tune to" and a note for each string.
pub const most_words = 2 + tuning.most_strings

// A tuning's name counts even if it isn't followed. "Standard" alone has to end its clause.
pub fn starts_with_tuning(text: Str) -> Bool {
  if text.starts_with("is ") { return false }
  if tuning.is_known(tuning_words(split.into_clauses(text)[0])) { return true }

  words = text.trim_prefix("in ").words().list().first_items(most_words).list()
  any size in 1..=words.size {
    phrase = words[..size].join(" ")
    certainty_of(phrase) is not none
      or find(phrase, split.into_keywords(phrase)) is some(:tuning(_))
  }
}

// How surely a line without the word "tuning" is about one.
type Certainty = clear | doubtful

fn certainty_of(line: Str) -> Certainty? {
  if is_quoted(line) { return none }

  (before, notes) = cut_at_notes(line)
  name = keywords_before_capo(before).join(" ")
  if tuning.is_only_a_tuning(name) { return :clear }
  if tuning.is_open(name) {
    return if notes is none { :doubtful } else { :clear }
  }

  spelled = try notes
  if tuning.is_known(name) { return :clear }

  // "Orkney (CGDGCD)" may be a tuning, unlike "Verse (G C G D)", "(ABBA)" or "a (facade)".
  if spelled.size >= 6 and spelled[0] is 'A'..='G' and spelled.find_in(tuning.gaps) is none {
    return :doubtful
  }

  none
}

// The tidy copy quotes scraps of lyrics.
pub fn is_quoted(line: Str) -> Bool { line.trim_start().starts_with("\"") }

// Parts "Open G (DGDGBD)" into its name and its notes. Any other line is returned whole.
fn cut_at_notes(line: Str) -> (Str, Str?) {
  (name, some(rest)) = line.cut('(') else return (line, none)
  (notes, some(after)) = rest.cut(')') else return (line, none)
  is_named = not split.into_keywords(name).is_empty() and keywords_before_capo(after).is_empty()
  if not is_named or tuning.parse_notes(notes) is none { return (line, none) }

  (name, notes.trim())
}

// Takes a line that's known to be about the tuning.
fn read_tuning(line: Str) -> Declaration {
  var found = List<Tuning>(), is_clear = true, is_lowered = false
  for clause in tuning_clauses(line) {
    if spelled_by(clause) is some(one) {
      found.push(one)
    } else if split.into_keywords(clause).any(word => word is "down" | "up") {
      is_clear = false
    } else if lowers(clause) {
      is_lowered = true
    }
  }

  // "Half step lower" only describes "Eb standard", but would change "Drop D".
  if is_lowered and not found.all(one => one.is_standard_lowered()) { is_clear = false }

  if is_clear and found.first() is some(first) and found.all(one => one.pitches == first.pitches) {
    return :tuning(first)
  }

  :unclear("tuning")
}

// "Tuning: Drop D (DADGBE)" says it twice, and "Easy song, standard tuning" says more.
fn tuning_clauses(line: Str) -> List<Text> {
  if cut_at_notes(line).1 is none and spelled_by(line) is not none { return [line] }

  line.split_in(split.clause_ends).flat_map(part => if spelled_by(part) is none {
    split.into_clauses(part)
  } else {
    [Text(part)].list()
  })
}

// The text that read_tuning takes no notice of.
pub fn unread_text(line: Str) -> Text {
  unread = tuning_clauses(line).map(clause => {
    // The "drop C" of "Double drop C (CGCFAC)" isn't another tuning.
    name = tuning_words(clause).lower_ascii().replace("-", " ")
    is_read =
      spelled_by(clause) is not none or tuning.is_only_a_tuning(name) or tuning.is_open(name)
    Text(if is_read { cut_at_capo(clause, split.spelling_ends).1 } else { clause })
  })

  unread.join(", ")
}

// True of an interval that goes down, as in "half a step flat", unless it's a bend's or a slide's.
pub fn lowers(text: Str) -> Bool {
  lower = text.lower_ascii()
  if not ["step", "tone"].any(unit => lower.contains(unit)) { return false }

  words = split.at_any_punctuation(lower)
  (any at in 0..words.size { ends_with_interval(words[..at + 1]) })
    and words.any(word => word is "down" | "lower" | "lowered" | "flat" | "below")
    and not ["bend", "slide", "release"].any(technique => lower.contains(technique))
}

fn ends_with_interval(words: [Text]) -> Bool {
  unit = words[words.size - 1].trim_suffix("s")
  unit == "semitone"
    or (unit is "step" | "tone" and words.last_items(3).any(word => amounts.has(word)))
}

const amounts: List<Text> = ["half", "½", "whole", "full", "one", "two", "three", "1", "2", "3"]

pub fn spelled_by(text: Str) -> Tuning? { tuning.parse(tuning_words(text)) }

// Keeps the words that could spell a tuning, up to any that are about the capo.
fn tuning_words(text: Str) -> Text {
  cut_at_capo(text, split.spelling_ends).0
    .split_in(split.spelling_ends)
    .filter(word => not is_filler(word))
    .join(" ")
}

fn is_filler(word: Str) -> Bool {
  word.lower_ascii()[..] is "" | "tuning" | "tune" | "tuned" | "to" | "in" | "is" | "guitar"
    | "bass"
}

fn keywords_before_capo(text: Str) -> List<Text> {
  split.into_keywords(cut_at_capo(text, split.keyword_ends).0)
}

// Cuts the text where its talk of a capo starts. That depends on what ends a word: by its keywords
// "Drop D-capo 2" is about a tuning, but by its spelling it names none, so it's reported.
fn cut_at_capo(text: Str, word_ends: AsciiSet) -> (Str, Str) {
  lower = text.lower_ascii()
  if not lower.contains("capo") or not split.into_keywords(text).has("capo") { return (text, "") }

  var at = 0
  for word in lower.split_in(word_ends) {
    if word is "capo" | "no" | "with" { return (text[..at], text[at..]) }

    at += word.size + 1
  }

  (text, "")
}
