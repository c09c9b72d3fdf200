// Ties the lines that touch a stave, such as durations, chord names and lyrics, to that stave.
import ./chord_charts
import ./declarations
import ./counts { is_count }
import ./durations
import ./source { Line }
import ./staves { Block, TypedStave }

pub data Caption {
  line: Line,
  is_above: Bool,
  shift: Int = 0,  // From its own columns to the stave's, if that was joined from several.
}

// A stave with the lines that touch it.
pub data CaptionedStave { stave: TypedStave, captions: List<Caption> }

pub type Part = text(Line) | stray(Line) | stave(CaptionedStave)

// A line between two staves goes with the lower one, unless it's a count such as "x2".
pub fn attach(take blocks: List<Block>) -> List<Part> {
  var parts = List<Part>()
  for block in take blocks {
    match take block {
      :text(line) => parts.push(:text(line))
      :stray(line) => parts.push(:stray(line))
      :stave(stave) => {
        var captions = List<Caption>()
        while parts.last() is some(:text(line)) and is_caption(line.text) {
          if is_count(line.text) and parts.get(parts.size - 2) is some(:stave(_)) { break }

          captions.push(Caption { line, is_above: true })
          _ = parts.pop()
        }

        parts.push(:stave(CaptionedStave { stave, captions: captions.reversed() }))
      }
    }
  }

  var attached = List<Part>()
  for part in take parts {
    if part is :text(line)
        and is_caption(line.text)
        and edit attached.last() is some(:stave(last)) {
      last.captions.push(Caption { line, is_above: false })
    } else {
      attached.push(part)
    }
  }

  join_continued(attached)
}

// Puts a bar that was wrapped back together.
fn join_continued(take parts: List<Part>) -> List<Part> {
  var joined = List<Part>(), open: Size? = none
  for part in take parts {
    if part is :stave(next) {
      if open is some(at) and edit joined[at] is :stave(last) and last.is_continued_by(next) {
        last.append(next)
        continue
      }

      open = joined.size
    }

    joined.push(part)
  }

  joined
}

fn CaptionedStave.is_continued_by(self, next: CaptionedStave) -> Bool {
  @stave.strings.all(string => string.is_continued)
    and next.stave.strings.all(string => string.is_resumed)
    and @stave.tuning == next.stave.tuning
    and @stave.setup == next.stave.setup
}

fn CaptionedStave.append(edit self, next: CaptionedStave) {
  top = @stave.strings[0]
  shift = top.start + top.body.size - next.stave.strings[0].start
  for caption in next.captions { @captions.push(Caption { ..caption, shift }) }
  for at, more in next.stave.strings {
    edit string = @stave.strings[at]
    string.body.extend(more.body)
    string.remark = "{string.remark} {more.remark}".trim()
    string.hides_repeat = string.hides_repeat or more.hides_repeat
    string.is_continued = more.is_continued
  }
}

// Headings and prose start at the margin, and have no gaps to line their words up with the notes.
pub fn is_caption(text: Str) -> Bool {
  (text.starts_with(" ")
      or text.contains("  ")
      or durations.parse(text) is not none
      or is_count(text))
    and not chord_charts.is_shape(text)
    and not declarations.has_any(text)
}
