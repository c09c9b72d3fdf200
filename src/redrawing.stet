// Redraws a bar for a section's copy, so that it's the same music away from its neighbors.
part of bar

pub fn Bar.keep_words(edit self, is_kept: fn(CaptionWord) -> Bool) { @words.retain(is_kept) }

// Declares the tuning that the bar was read in, if the file hadn't declared any.
pub fn Bar.name_tuning(edit self) {
  if @setup.tuning is not none { return }

  is_other = not @tuning.is_of_guitar() and @tuning.pitches.size >= staves.fewest_strings
  @setup.tuning = if is_other { @tuning } else { tuning.guitar }
}

// The same music with no % sign, so that it may follow any bar. `all` are the song's bars.
pub fn Bar.spelled_out(self, all: [Bar]) -> Bar {
  var bar = if @same_as is some(at) { all[at] } else { self }
  bar.words = @words
  if bar.has_percent_sign() {
    // There was no bar for it to repeat, so it's a rest.
    for edit row in bar.grid.rows {
      row = row.map(char => if char == '%' { '-' } else { char })
    }
  }

  if @has_percent_sign() { bar.grid.erase_lone_dots() }
  bar
}

// A slide from the bar before may decide whether the letters pair off. So this redraws a bar that
// came after `was_after`, for them to be read the same way after `earlier`.
pub fn Bar.keep_pairing(edit self, was_after: [Bar], earlier: [Bar]) {
  is_slurred = @slur_ends(earlier)
  was_in_order = pairing.is_in_order(@chords, @slur_ends(was_after), @marks)
  if was_in_order == pairing.is_in_order(@chords, is_slurred, @marks) { return }

  if was_in_order {
    pairing.line_up(@chords, is_slurred, @marks, edit @marks)
    @make_room_for_marks()
  } else {
    @draw_slide(from: was_after.last()?.chords.last() else panic("a slide led here"))
  }
}

// Puts a sign before the note of the first chord that's slid to.
fn Bar.draw_slide(edit self, from: Chord) {
  for last in from.notes {
    note = @chords[0].notes.first_where(other => other.string == last.string) else continue
    if not note.is_slid_to(last, is_consecutive: true) { continue }

    has_room = @grid.rows[note.string].get(note.column - 1) == '-'
    if not has_room { @widen(1, 0) }
    is_down = (last.fret, note.fret) is (some(start), some(end)) and end < start
    @grid.rows[note.string][if has_room { note.column - 1 } else { 0 }] = if is_down {
      '\\'
    } else {
      '/'
    }

    return
  }
}
