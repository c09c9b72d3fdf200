// Reads a duration row, such as "q  e e  h", which has a letter over each chord or rest.
import ./spacing { Positive }

// Enough for a thirty-second note with two dots, or in a triplet.
pub const ticks_per_whole = 384

// The tidy copy starts its duration rows with this.
pub const label = "r:"

pub data Mark {
  column: Int,
  text: Text,  // In lower case, as in "+q." or "e3".
  ticks: Positive,
  is_tied: Bool,
}

// `is_certain` is false if the letters could be something else: E is also a chord, and H, S and T
// are also hammer-ons, slides and taps.
pub data Row { marks: List<Mark>, is_certain: Bool }

table ticks_of(letter: Char) -> Positive? {
  'w'  => ticks_per_whole
  'h'  => ticks_per_whole / 2
  'q'  => ticks_per_whole / 4
  'e'  => ticks_per_whole / 8
  's'  => ticks_per_whole / 16
  't'  => ticks_per_whole / 32
  else => none
}

pub fn parse(line: Str) -> Row? {
  (first_word, rest) = line.lower_ascii().cut(':')
  is_labeled =
    rest is not none and first_word.trim() is "r" | "rhythm" | "dur" | "duration" | "durations"
  chars = line.char_list()
  var marks = List<Mark>()
  var at = if is_labeled { first_word.size + 1 } else { 0 }
  var spells_word = false
  while at < chars.size {
    if chars[at] is ' ' | '|' {
      at += 1
      continue
    }

    mark = try read_mark(chars, at)
    if marks.last() is some(last)
        and last.column + last.text.size == at
        and last.text != mark.text {
      spells_word = true
    }

    at += mark.text.size
    marks.push(mark)
  }

  // Lyrics such as "we see the" are made of the same letters.
  has_quarter = line.has('q') or line.has('Q')
  if marks.is_empty() or (spells_word and not is_labeled and not has_quarter) { return none }

  Row {
    marks,
    is_certain: is_labeled or has_quarter or line.chars.any(char => char is 'w' | 'W' | 'e' | '.'),
  }
}

fn read_mark(chars: [Char], column: Int) -> Mark? {
  is_tied = chars[column] is '+' | '~'
  var at = if is_tied { column + 1 } else { column }
  letter = (try chars.get(at)).lower_ascii()
  var ticks = try ticks_of(letter), text = if is_tied { "+{letter}" } else { "{letter}" }
  at += 1
  if chars.get(at) == '3' {
    return Mark { column, text: "{text}3", ticks: ticks * 2 / 3, is_tied }
  }

  var added = ticks
  for _ in 0..2 {
    if chars.get(at) != '.' { break }
    added /= 2
    ticks += added
    text.add(".")
    at += 1
  }

  Mark { column, text, ticks, is_tied }
}

// True of a row of durations, even one with a slip in it, that shouldn't be passed over in silence.
pub fn resembles_row(line: Str) -> Bool {
  words = line.words().list()
  marks = words.filter(word => word.size <= 3 and parse(word) is not none)
  2 * marks.size > words.size and marks.any(word => word.has('q') or word.has('Q'))
}

fn ticks(line: Str) -> List<Positive>? { parse(line)?.marks.map(mark => mark.ticks) }

expect ticks("W H | Q E S T") == [384, 192, 96, 48, 24, 12]
expect ticks("q. q.. e3 +h ssss") == [144, 168, 32, 192, 24, 24, 24, 24]
expect parse("Rhythm: H  se")?.marks.map(mark => mark.column) == [8, 11, 12]
expect parse("  E   E")?.is_certain == false
expect parse("we see the") is none
expect parse("  Am  E") is none
expect resembles_row("q q z q") and not resembles_row("a q in the text")
