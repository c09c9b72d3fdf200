// Ties the lines that touch a stave, such as durations, chord names and lyrics, to that stave.
import ./directions
import ./durations
import ./setup
import ./source { Line }
import ./staves { Block, Stave }

pub data Caption { line: Line, is_above: Bool }

pub data Passage { stave: Stave, captions: List<Caption> }

pub type Part = text(Line) | stray(Line) | passage(Passage)

// A line between two staves goes with the lower one, unless it's a count such as "x2".
pub fn attach(take blocks: List<Block>) -> List<Part> {
  var parts = List<Part>()
  for block in take blocks {
    match take block {
      :text(line) => parts.push(:text(line))
      :stray(line) => parts.push(:stray(line))
      :stave(stave) => {
        var captions = List<Caption>()
        while parts.last() is some(:text(line)) and is_caption(line.text) {
          if is_count(line.text) and parts.get(parts.size - 2) is some(:passage(_)) { break }

          captions.push(Caption { line, is_above: true })
          _ = parts.pop()
        }

        parts.push(:passage(Passage { stave, captions: captions.reversed() }))
      }
    }
  }

  var attached = List<Part>()
  for part in take parts {
    if part is :text(line)
        and is_caption(line.text)
        and edit attached.last() is some(:passage(last)) {
      last.captions.push(Caption { line, is_above: false })
    } else {
      attached.push(part)
    }
  }

  attached
}

fn is_count(text: Str) -> Bool { directions.take_count(text) is some((_, "")) }

// Headings and prose start at the margin, and have no gaps to line their words up with the notes.
fn is_caption(text: Str) -> Bool {
  (text.starts_with(" ")
      or text.contains("  ")
      or durations.parse(text) is not none
      or is_count(text))
    and setup.declarations(text).all(declaration => declaration is :unclear(_))
}
