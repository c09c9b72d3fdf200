// Helpers for the tests of several modules.
import ./bars { Grid }
import ./note_list
import ./setup { Setup }
import ./song

// Makes a bar from its strings, with spaces between them.
pub fn grid(rows: Str) -> Grid {
  cells = rows.words().map(row => row.char_list())
  Grid { rows: cells, lines: List.filled_by(cells.size, at => at + 1), column: 0 }
}

// The rows of the note list, without the column that gives a line of the file.
pub fn listed(text: Str) -> List<List<Text>> {
  var printed = List<u8>()
  note_list.write(song.read(text, Setup {}), bytes => printed.extend(bytes))
  (printed.utf8() else panic("it's text")).lines()
    .filter(line => line.get(0)?.is_digit() == true)
    .map(line => line.words().map(word => Text(word)))
    .map(cells => cells[..10] + cells[11..])
}

// The rows of the form, without the lines of the file.
pub fn form_of(text: Str) -> List<Text> {
  rows = song.read(text, Setup {}).form.text()
  rows.lines().map(row => Text((row.cut(':').1 else "").cut_text(", from line").0.trim()))
}
