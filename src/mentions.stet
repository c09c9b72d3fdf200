// Finds the tunings that stand among other text, as in "Everlong (Drop D)".
import ./split
import ./tuning { Tuning }
import ./tuning_reader { most_words }

// Returns those that would be declared if they were alone on a line.
pub fn tunings_in(text: Str) -> List<Tuning> { in_words(text) + with_notes(text) }

// A declaration has one of these, unless its notes are in parentheses.
const telltales: List<Text> = [
  "drop", "dropped", "standard", "dadgad", "step", "tone", "semitone", "tuning", "tune", "tuned",
]

// Takes the longest phrase at each place, since "Drop D, down 1 step" is one tuning.
fn in_words(text: Str) -> List<Tuning> {
  lower = text.lower_ascii()
  if not telltales.any(word => lower.contains(word)) { return [] }

  words = split.at_any_punctuation(text)
  is_telltale = words.map(word => telltales.has(word.lower_ascii()))
  var found = List<Tuning>(), at = 0
  while at < words.size {
    var next = at + 1
    for end in reverse at + 1..=min(at + most_words, words.size) {
      if not is_telltale[at..end].has(true) { break }

      phrase = words[at..end].join(" ")
      if tuning_reader.spelled_by(phrase) is not none
          and tuning_reader.tuning_alone(phrase) is some(named) {
        found.push(named)
        next = end
        break
      }
    }

    at = next
  }

  found
}

// Finds a name with its notes, as in "Open G (DGDGBD)".
fn with_notes(text: Str) -> List<Tuning> {
  var found = List<Tuning>(), before = text[..0]
  for part in text.split('(') {
    if part.cut(')') is (notes, some(_)) and tuning.parse_notes(notes) is not none {
      words = split.at_any_punctuation(before).last_items(most_words).list()
      for from in 0..words.size {
        if tuning_reader.tuning_alone("{words[from..].join(" ")} ({notes})") is some(named) {
          found.push(named)
        }
      }
    }

    before = part
  }

  found
}

// True of "Tuned: DGDGBD" and "Two steps lower", which aren't declarations even when alone.
pub fn speaks_of_retuning(text: Str) -> Bool {
  lower = text.lower_ascii()
  if tuning_reader.lowers(lower) { return true }
  if not lower.contains("tun") { return false }

  words = split.at_any_punctuation(lower)
  words.first() == "tune" or words.any(word => retuning_words.has(word))
}

const retuning_words: List<Text> = [
  "tuned", "tunings", "retune", "retuned", "detune", "detuned", "downtuned",
]
