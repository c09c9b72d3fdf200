// Helpers for the tests of several modules.
import ./bars { Grid }

// Makes a bar from its strings, with spaces between them.
pub fn grid(rows: Str) -> Grid {
  cells = rows.words().map(row => row.char_list())
  Grid { rows: cells, lines: List.filled_by(cells.size, at => at + 1), column: 0 }
}
