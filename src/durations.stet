// Reads a duration row, such as "q  e e  h", which has a letter over each chord or rest.
import ./spacing { Positive }

// Enough for a thirty-second note with two dots, or in a triplet.
pub const ticks_per_whole = 384

// The tidy copy starts its duration rows with this.
pub const label = "r:"

pub data Mark {
  column: Int,
  text: Text,  // In lower case, as in "+q." or "e3".
  ticks: Positive,
  is_tied: Bool,
  is_past_bar: Bool = false,      // It was typed after its bar's last column.
  is_over_ringing: Bool = false,  // If it goes to no chord, it's held and isn't a rest.
}

pub fn Mark.end(self) -> Int { @column + @text.size }

pub spec fn are_as_long(moved: [Mark], typed: [Mark]) -> Bool {
  moved.size == typed.size and every at, mark in moved { mark.ticks == typed[at].ticks }
}

// Marks that were typed before their bar are piled up in its first column. This gives the earlier
// ones negative columns, so that no other mark has to move.
pub fn spread_left(edit marks: List<Mark>) {
  claim are_as_long(marks, old marks)

  for at in reverse 1..marks.size {
    if marks[at - 1].column == 0 {
      marks[at - 1].column = min(marks[at].column - marks[at - 1].text.size, 0)
    }
  }
}

// Moves each mark clear of the one before it.
pub fn spread_right(edit marks: List<Mark>) {
  claim are_as_long(marks, old marks)

  for at in 1..marks.size {
    marks[at].column = max(marks[at].column, marks[at - 1].end())
  }
}

// `is_certain` is false if the letters could be something else: E is also a chord, H, S and T are
// also hammer-ons, slides and taps, and "the q" is also prose.
pub data Row { marks: List<Mark>, is_certain: Bool }

table ticks_of(letter: Char) -> Positive? {
  'w'  => ticks_per_whole
  'h'  => ticks_per_whole / 2
  'q'  => ticks_per_whole / 4
  'e'  => ticks_per_whole / 8
  's'  => ticks_per_whole / 16
  't'  => ticks_per_whole / 32
  else => none
}

pub fn parse(line: Str) -> Row? {
  (first_word, rest) = line.lower_ascii().cut(':')
  is_labeled =
    rest is not none and first_word.trim() is "r" | "rhythm" | "dur" | "duration" | "durations"
  chars = line.char_list()
  var marks = List<Mark>()
  var at = if is_labeled { first_word.size + 1 } else { 0 }
  var spells_word = false
  while at < chars.size {
    if chars[at] is ' ' | '|' {
      at += 1
      continue
    }

    mark = try read_mark(chars, at)
    if marks.last() is some(last) and last.end() == at and last.text != mark.text {
      spells_word = true
    }

    at += mark.text.size
    marks.push(mark)
  }

  // Lyrics such as "we see the" are made of the same letters.
  if marks.is_empty() or (spells_word and not is_labeled and not has_quarter(line)) { return none }

  has_sure_letter = has_quarter(line) or line.chars.any(char => char is 'w' | 'W' | 'e' | '.')
  may_be_prose = spells_word and line.words().any(word => is_english(word))
  Row { marks, is_certain: is_labeled or (has_sure_letter and not may_be_prose) }
}

fn has_quarter(text: Str) -> Bool { text.has('q') or text.has('Q') }

// Quick notes' letters may touch, as in "sse", so only real words count.
const english_words: List<Text> = [
  "eh", "ewe", "he", "see", "sees", "set", "sets", "sew", "she", "sheet", "sheets", "stew", "sweet",
  "sweetest", "sweets", "tee", "teeth", "test", "tests", "the", "thee", "these", "tweet", "we",
  "wee", "west", "wet", "whew",
]

fn is_english(word: Str) -> Bool { english_words.has(word.trim_chars(".").lower_ascii()) }

fn read_mark(chars: [Char], column: Int) -> Mark? {
  is_tied = chars[column] is '+' | '~'
  var at = if is_tied { column + 1 } else { column }
  letter = (try chars.get(at)).lower_ascii()
  var ticks = try ticks_of(letter), text = if is_tied { "+{letter}" } else { "{letter}" }
  at += 1
  if chars.get(at) == '3' {
    return Mark { column, text: "{text}3", ticks: ticks * 2 / 3, is_tied }
  }

  var added = ticks
  for _ in 0..2 {
    if chars.get(at) != '.' { break }
    added /= 2
    ticks += added
    text.add(".")
    at += 1
  }

  Mark { column, text, ticks, is_tied }
}

// True of a row of durations, even one with a slip in it, that shouldn't be passed over in silence.
pub fn resembles_row(line: Str) -> Bool {
  if parse(line) is some(row) and (row.is_certain or has_quarter(line)) { return true }

  words = line.words().list()
  marks = words.filter(word => word.size <= 3 and parse(word) is not none)
  2 * marks.size > words.size and marks.any(word => has_quarter(word))
}

fn ticks(line: Str) -> List<Positive>? { parse(line)?.marks.map(mark => mark.ticks) }

expect ticks("W H | Q E S T") == [384, 192, 96, 48, 24, 12]
expect ticks("q. q.. e3 +h ssss") == [144, 168, 32, 192, 24, 24, 24, 24]
expect parse("Rhythm: H  se")?.marks.map(mark => mark.column) == [8, 11, 12]
expect parse("  E   E")?.is_certain == false
expect parse("we see the") is none
expect parse("  Am  E") is none
expect resembles_row("q q z q") and not resembles_row("a q in the text")
