// Decides where to break bars and text that are wider than the page.
import ./chords { Chord }
import ./source
import ./spacing { Positive }

// A break before this column leaves every digit of the chord on the same side.
pub spec fn keeps_whole(chord: Chord, cut: Int) -> Bool {
  (every note in chord.notes { note.column + note.width <= cut })
    or (every note in chord.notes { cut <= note.column })
}

spec fn is_inside(chord: Chord, cut: Int) -> Bool { chord.start < cut and cut < chord.end }

// Returns the column at which each piece of a bar ends. `is_tidy` has an entry for each column of
// the bar, which says whether it would look well at the start of a line.
pub fn split_bar(chords: [Chord], is_tidy: [Bool], room: Positive) -> List<Size> {
  require not is_tidy.is_empty()

  // The pieces are the whole bar, in order.
  claim result.last() == is_tidy.size and result[0] > 0
  claim every at in 1..result.size { result[at - 1] < result[at] }

  // No break separates the notes of a chord, or the digits of a fret.
  claim every cut in result {
    cut == is_tidy.size or every chord in chords { keeps_whole(chord, cut) }
  }

  is_blocked = blocked_columns(chords, is_tidy.size)
  var ends = List<Size>(), from: Size = 0
  while from < is_tidy.size {
    from = next_cut(is_blocked, is_tidy, from, room)
    ends.push(from)
  }

  ends
}

fn blocked_columns(chords: [Chord], width: Size) -> List<Bool> {
  claim result.size == width
  claim every cut in 0..width { result[cut] == chords.any(chord => is_inside(chord, cut)) }

  var is_blocked = List.filled(width, false)
  for chord in chords {
    is_blocked[min(chord.start + 1, width)..min(chord.end, width)].fill(true)
  }

  is_blocked
}

fn next_cut(is_blocked: [Bool], is_tidy: [Bool], from: Size, room: Positive) -> Size {
  require from < is_blocked.size and is_tidy.size == is_blocked.size
  claim from < result <= is_blocked.size
  claim result == is_blocked.size or not is_blocked[result]

  // A piece is only too wide if there's nowhere in it to break.
  claim result - from <= room or every cut in from + 1..result { is_blocked[cut] }

  if is_blocked.size - from <= room { return is_blocked.size }

  for cut in reverse from + room / 2 + 1..from + room + 1 {
    if is_tidy[cut] and not is_blocked[cut] { return cut }
  }

  for cut in reverse from + 1..from + room + 1 {
    if not is_blocked[cut] { return cut }
  }

  for cut in from + room + 1..is_blocked.size {
    if not is_blocked[cut] { return cut }
  }

  is_blocked.size
}

// Shortens the rules in a line such as "#------ Intro ------#". Returns none if it's still too
// wide.
pub fn shorten_rules(text: Str, width: Positive) -> Text? {
  chars = text.char_list()
  runs = chars.chunks_by(char => char)
  for longest in reverse 3..=min(width, chars.size) {
    if runs.sum(run => kept_of(run, longest).size) <= width {
      return runs.map(run => source.text_of(kept_of(run, longest))).join("")
    }
  }

  none
}

fn kept_of(run: [Char], longest: Size) -> [Char] {
  if run[0] is '-' | '=' | '_' | '*' | '#' | '~' { run.first_items(longest) } else { run }
}

// Breaks at spaces, and inside a word only if it's wider than the page.
pub fn split_text(text: Str, width: Positive) -> List<Text> {
  chars = text.char_list()
  var lines = List<Text>(), from = 0
  while chars.size - from > width {
    size = chars[from..from + width + 1].find_last(' ') else width
    line = source.text_of(chars[from..from + size])
    if not line.is_blank() { lines.push(line.trim_end()) }
    from += size
    while chars.get(from) == ' ' { from += 1 }
  }

  lines.push(source.text_of(chars[from..]))
  lines
}
