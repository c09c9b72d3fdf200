// Writes a song back out as tablature that fits the page.
import ./bar { Bar }
import ./form { Form }
import ./page { Page, PageWidth }
import ./song { Item, Song, StaveOfBars }
import ./stave_writer
import ./string_line

// One thing to write. Besides a song's items, a section's copy has scraps.
pub type Entry =
  | cue(Text)  // A heading or a call that's followed.
  | text(Text)
  | stray(Text)  // It looks like tab, but couldn't be read.
  | scrap(Text)  // It's out of its place in the file, and mustn't be read as music.
  | stave(StaveOfBars)

pub fn entry_of(item: Item, form: Form) -> Entry {
  match item {
    :text(line) if form.shaping_lines.has(line.number) => :cue(line.text)
    :text(line) => :text(line.text)
    :stray(line) => :stray(line.text)
    :stave(stave) => :stave(stave)
  }
}

pub fn write(song: Song, width: PageWidth) -> Text {
  write_entries(song.items.map(item => entry_of(item, song.form)), song.bars, song.form, width)
}

// `bars` are those that the entries' staves refer to.
pub fn write_entries(entries: [Entry], bars: [Bar], form: Form, width: PageWidth) -> Text {
  var page = Page(width, form)
  for at, entry in entries {
    // Tab that touches other tab could be read as one stave with it.
    if entries.get(at - 1) is some(before) {
      if (before is :stave(_) and is_tab(entry)) or (entry is :stave(_) and is_tab(before)) {
        page.add("")
      }
    }

    match entry {
      :cue(text) => page.add_cue(text)
      :text(text) => page.add_text(text)
      :stray(text) => page.add(text)  // Wrapping it could separate the notes of a chord.
      :scrap(text) => page.add_wrapped(text, :plain)
      :stave(stave) => stave_writer.write(edit page, stave, bars[stave.first_bar..stave.end_bar])
    }
  }

  page.finish()
}

fn is_tab(entry: Entry) -> Bool {
  match entry {
    :cue(text) | :text(text) | :scrap(text) => string_line.is_labeled_string(text)
    :stray(_) | :stave(_) => true
  }
}
