// A file once it's been read: its bars of music, and the text around them.
import ./bar { Bar }
import ./form { Form }
import ./source { Line, Warning }

// A stave once it's been read: its bars in the song, and the remark beside each of its strings.
pub data StaveOfBars {
  first_bar: Size,
  end_bar: Size,
  remarks: List<Text>,
  captions: List<Line>,  // Those that gave its bars their words.

  // A remark declared a tuning as it was typed. With its count taken out, one such as "Drop D x3"
  // only seems to, and the tidy copy mustn't let it.
  declares_tuning: Bool,
}

pub type Item =
  | text(Line)
  | stray(Line)  // It looks like tab, but couldn't be read.
  | stave(StaveOfBars)

pub data Song {
  items: List<Item> = [],
  bars: List<Bar> = [],
  form: Form = Form.new(),
  warnings: List<Warning> = [],
}

pub fn Song.line_of(self, item: Item) -> Int {
  match item {
    :text(line) | :stray(line) => line.number
    :stave(stave) => @bars[stave.first_bar].grid.lines[0]
  }
}
