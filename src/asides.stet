// Blanks out what's typed in a string but isn't played, so that none of it is taken for a note.
import ./bars { Grid }
import ./source { Warning }
import ./string_line

// Every other character stays in its column.
pub fn without(grid: Grid, edit warnings: List<Warning>) -> Grid {
  var played = copy grid
  for string, edit row in played.rows {
    for at in 0..row.size {
      size = if comment_at(row[at..]) is some(comment) {
        if comment.any(char => char.is_digit()) {
          message = "{source.text_of(comment)} is read as a comment, and not as notes"
          warnings.push(Warning { line: grid.lines[string], message })
        }

        comment.size
      } else if row.get(at - 1) is some('b' | 'B') {
        size_of_steps(row[at..])
      } else {
        Int(row[at..] is ['p' | 'P', 'b' | 'B', ..])  // A pre-bend isn't a pull-off.
      }

      row[at..at + size].fill('-')
    }
  }

  played
}

// Words in parentheses, as in "(hold-2-beats)". A string's spaces have become dashes.
fn comment_at(rest: [Char]) -> [Char]? {
  if rest[0] != '(' { return none }

  end = 1 + try rest[1..].find_where(char => char is '(' | ')')
  text = source.text_of(rest[..end])
  is_comment = rest[end] == ')' and string_line.has_words(text) and not text.contains("--")
  if is_comment { rest[..end + 1] } else { none }
}

const part_steps: List<Text> = [
  "1/2", "1/4", "3/4", "0.25", "1.25", ".25", "0.5", "1.5", "2.5", ".5",
]

// The columns of a bend's size that isn't a whole number, with any bracket before it.
fn size_of_steps(rest: [Char]) -> Int {
  opener = Int(rest[0] is '(' | '{')
  text = source.text_of(rest[opener..].first_items(4))
  steps = part_steps.first_where(steps => text.starts_with(steps)) else return 0
  opener + steps.size
}
