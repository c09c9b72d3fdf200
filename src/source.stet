// Turns a file of any age into lines in which each character takes one column.

pub data Line { number: Int, text: Text }

// Something that was guessed at or left out, which the reader of the output should check.
pub data Warning { line: Int, message: Text }

pub fn read_lines(bytes: [u8]) -> List<Line> {
  text = decode(bytes).replace("\u{feff}", "").replace("\r\n", "\n").replace("\r", "\n")
  var lines = List<Line>()
  for line in text.lines() {
    lines.push(Line { number: lines.size + 1, text: in_columns(line) })
  }

  lines
}

fn decode(bytes: [u8]) -> Text {
  if bytes.be16(0) == 0xfffe {
    return Text.from_utf16(bytes.chunks(2).filter_map(pair => pair.le16(0)))
  }

  if bytes.be16(0) == 0xfeff {
    return Text.from_utf16(bytes.chunks(2).filter_map(pair => pair.be16(0)))
  }

  if bytes.utf8() is some(text) { return text }

  // Old and new files may have been joined, so each line has an encoding of its own.
  var text = ""
  for line in bytes.chunks_by(byte => byte is '\r' | '\n') {
    if line.utf8() is some(decoded) {
      text.add(decoded)
    } else {
      for byte in line { text.push_char(from_windows_1252(byte)) }
    }
  }

  text
}

// Windows-1252 is Latin-1, with these in place of control characters.
table from_windows_1252(byte: u8) -> Char {
  0x80 => '€'
  0x82 => '‚'
  0x83 => 'ƒ'
  0x84 => '„'
  0x85 => '…'
  0x86 => '†'
  0x87 => '‡'
  0x88 => 'ˆ'
  0x89 => '‰'
  0x8a => 'Š'
  0x8b => '‹'
  0x8c => 'Œ'
  0x8e => 'Ž'
  0x91 => '‘'
  0x92 => '’'
  0x93 => '“'
  0x94 => '”'
  0x95 => '•'
  0x96 => '–'
  0x97 => '—'
  0x98 => '˜'
  0x99 => '™'
  0x9a => 'š'
  0x9b => '›'
  0x9c => 'œ'
  0x9e => 'ž'
  0x9f => 'Ÿ'
  else => Char(byte)
}

const tab_stop = 8

pub fn in_columns(line: Str) -> Text {
  var text = "", column = 0
  for char in line.chars {
    width = if char == '\t' { tab_stop - column % tab_stop } else { 1 }
    for _ in 0..width {
      text.push_char(
        if char.is_space() { ' ' } else if char.is_unsafe_to_print() { '\u{fffd}' } else { char }
      )
    }

    column += width
  }

  text.trim_end()
}

pub data Word { column: Int, text: Text }

// Splits only at spaces, for a line whose words stand over or under the notes.
pub fn placed_words(line: Str) -> List<Word> {
  var words = List<Word>(), column = 0
  for text in line.split(' ') {
    if not text.is_empty() { words.push(Word { column, text }) }
    column += text.char_count() + 1
  }

  words
}

pub fn text_of(chars: [Char]) -> Text {
  var text = ""
  for char in chars { text.push_char(char) }
  text
}

fn texts(bytes: [u8]) -> List<Text> { read_lines(bytes).map(line => line.text) }

expect texts("\u{feff}a \r\nb\rc\n") == ["a", "b", "c"]
expect texts("é\tx\u{a0}y") == ["é       x y"]
expect texts("\u{1b}[2J") == ["\u{fffd}[2J"]
expect texts([0xe9, 0x96]) == ["é–"]
expect texts([0xff, 0xfe, 'a', 0]) == ["a"]
expect texts([0xfe, 0xff, 0, 'a']) == ["a"]
expect texts([0x95, 0x9c, 0x80]) == ["•œ€"]
expect texts(concat(["–5–\n", [u8(0xe9)]])) == ["–5–", "é"]
