// Reads the lines that give a song its form: headings such as "[Intro] (x2)", and calls such as
// "Play Riff A x2, the chorus".
import unicode
import ./counts
import ./declarations
import ./directions
import ./repeats { Times }
import ./source { Line }
import ./split { non_letters }
import ./string_line

// The name is spelled as it was typed, without brackets, a colon or extra spaces.
pub data Named {
  name: Text,
  count: Times? = none,
  has_stop: Bool = false,  // The call's full stop comes right after it, and may be part of it.
}

pub type Cue = heading(Named) | call(List<Named>)

pub fn parse(line: Str) -> Cue? {
  text = line.words().list().join(" ")
  cue: Cue = if parse_call(text) is some(names) {
    :call(names)
  } else {
    :heading(try parse_heading(text))
  }

  if means_something_else(line) { none } else { cue }
}

const punctuation = ascii_set(" ()[]:,.!")

fn is_verb(word: Str) -> Bool { word.lower_ascii()[..] is "play" | "repeat" }

fn means_something_else(line: Str) -> Bool {
  directions.parse_row(line) is not none
    or directions.names_jump(line)
    or declarations.has_any(line)
    or is_tab(line)
}

fn is_tab(line: Str) -> Bool {
  is_title =
    line.trim_start().starts_with("[") and (string_line.has_words(line) or not line.has('-'))
  string_line.holds_frets(line)
    or (not is_title and string_line.parse(Line { number: 0, text: line }) is not none)
}

// Such a heading may look like a string that has brackets for bar lines, as "[Bars 9-12]" does.
pub fn is_bracketed_heading(line: Str) -> Bool {
  line.trim_start().starts_with("[") and parse(line) is some(:heading(_))
}

// Each name still has any "the" before it.
fn parse_call(text: Str) -> List<Named>? {
  (verb, some(names)) = bare_call(text).cut(' ') else return none
  if not is_verb(verb) { return none }

  var called = names.split(',').map(item => {
    named = cut_count(item.trim())
    Named { ..named, name: inside(named.name, "[", "]") else named.name }
  })

  if edit called.last() is some(last) { last.has_stop = unwrapped(text).ends_with("{last.name}.") }
  called
}

// Takes off any brackets, and one full stop from either side of them.
fn bare_call(text: Str) -> Str {
  if text.strip_suffix(".") is some(sentence) { return unwrapped(sentence.trim()) }

  unwrapped(text).trim_suffix(".").trim()
}

pub fn without_article(name: Str) -> Str {
  (first, some(rest)) = name.cut(' ') else return name
  if first.lower_ascii() == "the" { inside(rest, "[", "]") else rest } else { name }
}

// Two names are the same if they have the same key.
pub fn key_of(name: Str) -> Text {
  (stem, tag) = cut_usual(name) else return unicode.lower(name)
  "{stem} {tag}".trim()
}

const most_words_before_colon = 3

fn parse_heading(text: Str) -> Named? {
  if is_verb(text.trim_chars(punctuation).cut(' ').0.trim_chars(punctuation)) { return none }

  Named { name: marked, count, has_stop: _ } = cut_count(text)
  before_colon = marked.strip_suffix(":")?.trim()
  bracketed = inside(before_colon else marked, "[", "]")
  bare = bracketed
    else before_colon
    else return if is_usual(marked) { Named { name: marked, count } } else { none }

  named = if count is none { cut_count(bare) } else { Named { name: bare, count } }
  name = named.name
  is_name = if bracketed is not none {
    name.chars.first() is some(first) and unicode.is_letter(first)
  } else {
    name.words().count() <= most_words_before_colon
      and name.chars.any(char => unicode.is_letter(char) or char.is_digit())
      and name.find_in(ascii_set(":|")) is none
  }

  if is_name and name.find_in(ascii_set("[]")) is none and not counts.is_count(name) {
    named
  } else {
    none
  }
}

fn inside(text: Str, opener: Str, closer: Str) -> Str? {
  (try (try text.strip_prefix(opener)).strip_suffix(closer)).trim()
}

fn unwrapped(text: Str) -> Str { inside(text, "(", ")") else inside(text, "[", "]") else text }

const longest_count = "( repeat 999 times )".size

// Takes a count off the end, so that "Riff 1 x 3" is Riff 1 three times.
fn cut_count(text: Str) -> Named {
  for at in max(text.size - longest_count, 1)..text.size {
    starts_word =
      text[at - 1] is ' ' | ']' | ':' or text[at] is '(' | '[' or text.bytes[at..].starts_with("×")
    if starts_word and count_of(unwrapped(text[at..])) is some(count) {
      return Named { name: text[..at].trim(), count }
    }
  }

  Named { name: text }
}

fn count_of(text: Str) -> Times? {
  if text.find_in(ascii_set("()[]")) is not none { return none }

  some((count, "")) = counts.take_count(text) else return none
  count
}

const usual_names: List<Text> = [
  "intro", "verse", "pre-chorus", "chorus", "bridge", "solo", "outro", "riff",
]

fn is_usual(name: Str) -> Bool { cut_usual(name) is not none }

// The "verse" of "Verse 2" or "Verse A", and the same for a chorus.
pub fn kind_of(name: Str) -> Text? {
  (stem, _) = try cut_usual(name)
  if stem is "verse" | "chorus" { stem } else { none }
}

// The kind of section that may stand in for this name. A letter is too particular for that.
pub fn stand_in_for(name: Str) -> Text? {
  (_, tag) = try cut_usual(name)
  if tag.bytes.all(byte => byte.is_digit()) { kind_of(name) } else { none }
}

pub fn mentions_usual(text: Str) -> Bool {
  text.lower_ascii().split_in(non_letters).any(word => usual_names.has(word))
}

// Parts "Riff A" into "riff" and "a".
fn cut_usual(name: Str) -> (Text, Text)? {
  lower = unicode.lower(name)
  stem = try usual_names.first_where(usual => lower.starts_with(usual))
  tag = lower[stem.size..].trim()
  is_letter = tag.char_count() == 1 and tag.chars.all(char => unicode.is_letter(char))
  if tag.bytes.all(byte => byte.is_digit()) or (is_letter and lower[stem.size] == ' ') {
    (stem, tag)
  } else {
    none
  }
}
