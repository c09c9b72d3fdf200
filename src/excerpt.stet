// Writes the tidy copy of one section, as a song of its own.
import ./form { Extent }
import ./song { Item, Song }
import ./tidy { PageWidth }

// The song's form has been narrowed to the section.
pub fn write(piece: Song, extent: Extent, width: PageWidth) -> Text {
  alone = Song { items: items_in(piece, extent), bars: piece.bars, form: piece.form }
  "{tidy.write(alone, width).trim_end()}\n"
}

// From the heading on. Text inside a wrapped bar comes after its stave, so the lines aren't sorted.
fn items_in(piece: Song, extent: Extent) -> [Item] {
  heading = piece.items.find_where(item => piece.line_of(item) == extent.heading)
    else panic("a section's heading is kept as text")
  rest = piece.items[heading + 1..]
  size = rest.find_where(item => extent.ends_by(piece.line_of(item))) else rest.size
  piece.items[heading..heading + 1 + size]
}
