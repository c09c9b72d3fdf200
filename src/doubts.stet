// Gathers what has to be reported while a song is read.
import ./counts
import ./directions
import ./durations
import ./source { Line, Warning }

pub data Doubts {
  warnings: List<Warning> = [],

  // The lines with a direction that no stave took up. Some may yet be followed as headings or
  // calls, so they only become warnings once the song's form is known.
  unfollowed: Set<Int> = Set(),
}

pub fn Doubts.warn(edit self, line: Int, take message: Text) {
  @warnings.push(Warning { line, message })
}

// Warns of text that should perhaps have changed the music.
pub fn Doubts.check_unread(edit self, line: Line, touches_stave: Bool) {
  // Next to a stave, even "repeats" and "repeated" are likely to be directions.
  if directions.names_jump(line.text)
      or counts.mentions_repeat(line.text)
      or (touches_stave and line.text.lower_ascii().contains("repeat")) {
    @unfollowed.add(line.number)
  }

  if durations.resembles_row(line.text) {
    @warn(
      line.number,
      "these durations aren't used: a stave takes one row that touches it, of w h q e s t",
    )
  }
}
