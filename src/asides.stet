// Reads what's typed in a string but isn't struck, so that it's taken for no note and no rest.
import ./bar_lines { Grid }
import ./source { Warning }
import ./string_line

// Blanks out comments and the fractional sizes of bends. Every other character stays in its column.
pub fn without(grid: Grid, edit warnings: List<Warning>) -> Grid {
  var played = copy grid
  for string, edit row in played.rows {
    for at in 0..row.size {
      size = if comment_at(row[at..]) is some(comment) {
        if comment.any(char => char.is_digit()) {
          message = "{source.text_of(comment)} is read as a comment, and not as notes"
          warnings.push(Warning { line: grid.lines[string], message })
        }

        comment.size
      } else if row.get(at - 1) is some('b' | 'B') {
        size_of_steps(row[at..])
      } else {
        Int(is_pre_bend(row[at..]))  // A pre-bend isn't a pull-off.
      }

      row[at..at + size].fill('-')
    }
  }

  played
}

// True if a string has a capital O outside its comments. The O of "(O)" isn't a word.
pub fn has_letter_o(row: [Char]) -> Bool {
  var at = 0
  while at < row.size {
    if row[at] == 'O' { return true }

    comment = comment_at(row[at..]) else []
    has_word = comment.any(char => char != 'O' and char.lower_ascii() is 'a'..='z')
    at += if has_word { comment.size } else { 1 }
  }

  false
}

fn is_pre_bend(rest: [Char]) -> Bool { rest is ['p' | 'P', 'b' | 'B', ..] }

// Says of each column whether some string has a bend, a release, its size or a vibrato there.
pub fn ringing_columns(grid: Grid) -> List<Bool> {
  var is_ringing = List.filled(grid.width(), false)
  for row in grid.rows {
    var at = 0
    while at < row.size {
      if comment_at(row[at..]) is some(comment) {
        at += comment.size
        continue
      }

      size = if row[at] is 'b' | 'B' | 'r' | 'R' {
        1 + size_of_bend(row[at + 1..])
      } else {
        Int(row[at] is '~' | 'v' or is_pre_bend(row[at..]))
      }

      is_ringing[at..at + size].fill(true)
      at += max(size, 1)
    }
  }

  is_ringing
}

// The columns of a bend's size, however it's written, with its brackets.
fn size_of_bend(rest: [Char]) -> Int {
  if rest.is_empty() { return 0 }

  opener = Int(rest[0] is '(' | '{')
  inside = rest[opener..]
  number = if source.text_of(inside.first_items(4)).lower_ascii() == "full" {
    4
  } else {
    inside.find_where(char => char is not '0'..='9' | '½' | '¼' | '¾') else inside.size
  }

  end = max(opener + number, size_of_steps(rest))
  if end == opener { 0 } else { end + Int(opener == 1 and rest.get(end) is some(')' | '}')) }
}

// Words in parentheses, as in "(hold-2-beats)". A string's spaces have become dashes.
fn comment_at(rest: [Char]) -> [Char]? {
  if rest[0] != '(' { return none }

  end = 1 + try rest[1..].find_where(char => char is '(' | ')')
  text = source.text_of(rest[..end])
  is_comment = rest[end] == ')' and string_line.has_words(text) and not text.contains("--")
  if is_comment { rest[..end + 1] } else { none }
}

const part_steps: List<Text> = [
  "1/2", "1/4", "3/4", "0.25", "1.25", ".25", "0.5", "1.5", "2.5", ".5",
]

// The columns of a bend's size that isn't a whole number, with any bracket before it.
fn size_of_steps(rest: [Char]) -> Int {
  opener = Int(rest[0] is '(' | '{')
  text = source.text_of(rest[opener..].first_items(4))
  steps = part_steps.first_where(steps => text.starts_with(steps)) else return 0
  opener + steps.size
}
