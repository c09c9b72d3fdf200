// Recognizes a line that's drawn like one string of a stave.
import ./chord_charts
import ./counts
import ./directions
import ./labels { Label, skip_spaces }
import ./pitch { NoteName }
import ./setup
import ./source { Line }

// Ends a line whose last bar goes on in the next stave, and starts the line that resumes it.
pub const continued = "..."

// Resumes a bar in place of those dots, on a line that would otherwise be taken for a lyric.
pub const sure_resumer = "..>"

// Starts a line that's a string whatever else it holds. It's too short to be a bar.
pub const sure_opener = "|-|"

pub data StringLine {
  line: Line,
  label: NoteName?,
  number: Int?,        // A digit in its label.
  start: Int,          // The column of the body's first character.
  body: List<Char>,    // With plain dashes and bar lines, and dashes in place of spaces.
  remark: Text,        // What follows the tab, such as "x2" or "let ring".
  hides_repeat: Bool,  // A direction was typed inside the tab, where it can't be followed.
  is_resumed: Bool,
  is_surely_resumed: Bool,
  is_continued: Bool,
}

pub fn StringLine.opens_with_bar(self) -> Bool { @body.first() == '|' }
pub fn StringLine.has_digit(self) -> Bool { @body.any(char => char.is_digit()) }

// True of the forms that the tidy copy uses for a line that may not look like tab.
pub fn StringLine.is_marked_as_tab(self) -> Bool {
  if @is_resumed {
    return @is_surely_resumed or @body.last() == '|' or (@is_continued and @body.has('-'))
  }

  @opens_with_bar() and (@is_continued or @body.starts_with(sure_opener.char_list()))
}

// As "[1]" and "[1:23]" are, which are more likely to be headings than strings.
pub fn StringLine.is_tag(self) -> Bool { is_bracketed(@line.text) and not @body.has('-') }

fn is_bracketed(text: Str) -> Bool { text.ends_with("]") and text.trim_start().starts_with("[") }

// Dates and chord shapes have dashes too, but no bar line and no run of them.
pub fn StringLine.is_ruled(self) -> Bool {
  if @is_continued or @body.has('|') { return true }

  tab = source.text_of(with_zeros(@body))
  if tab.contains("---") { return true }

  // Two dashes are also typed for a long one, in text such as "1990--1995" and "A5--D5".
  tab.contains("--")
    and tab.bytes.any(byte => byte is '0'..='9' | 'x' | 'X')
    and not has_words(tab)
    and not (tab.count("-") == 2 and @is_bare_numbers())
    and not chord_charts.is_bare_shape(@line.text)
    and directions.parse_row(@line.text) is none
}

// True of "G-2-4-5-", but not of a date or of the shape "E 0-2-2-1-0-0".
pub fn StringLine.may_be_tab(self) -> Bool {
  @has_digit()
    and (source.text_of(@body).contains("--")
      or not (@is_bare_numbers() or chord_charts.is_bare_shape(@line.text)))
}

fn StringLine.is_bare_numbers(self) -> Bool {
  @label is none and @body.first() != '-' and @body.last() != '-'
}

pub table plain(char: Char) -> Char {
  '–' or '—' or '−' or '‐' or '‑' or '─' => '-'
  '│' or '¦' or '║' or '[' or ']'        => '|'
  else                                   => char
}

pub fn parse(line: Line) -> StringLine? {
  // An ending's bracket, as in "|1.-----", is ruled like a string.
  if line.text.has('.') and directions.parse_row(line.text) is not none { return none }
  if is_bracketed(line.text) and counts.is_count(line.text) { return none }

  typed = line.text.char_list()
  chars = typed.map(plain)
  (Label { name: label, number }, start) = labels.read(chars)
  meant = chars[..start] + with_zeros(chars[start..])
  end = start + body_size(before_bracketed_remark(typed[start..], meant[start..]))
  dots = continued.char_list()
  is_surely_resumed = label is not none and chars[start..end].starts_with(sure_resumer.char_list())
  is_resumed = is_surely_resumed or (label is not none and chars[start..end].starts_with(dots))
  from = if is_resumed { start + dots.size } else { start }
  is_continued = chars[from..end].ends_with(dots)
  body = chars[from..if is_continued { end - dots.size } else { end }]

  // A piece of a wrapped bar may hold anything at all.
  is_piece = if is_resumed {
    body.has('|') or (is_continued and (is_surely_resumed or not is_lyric(body)))
  } else {
    is_continued and body.first() == '|'
  }

  if not is_piece
      and not looks_like_tab(meant[from..from + body.size], is_labeled: label is not none) {
    return none
  }

  StringLine {
    line,
    label,
    number,
    start: from,
    body: body.map(char => if char == ' ' { '-' } else { char }),
    remark: source.text_of(typed[end..]).trim(),
    hides_repeat: counts.tab_mentions_repeat(source.text_of(typed[..end])),
    is_resumed,
    is_surely_resumed,
    is_continued,
  }
}

// Puts 0 for each letter O that stands among frets and marks alone, since tab is still tab with
// that slip in it.
fn with_zeros(chars: [Char]) -> List<Char> {
  if not chars.has('O') { return chars.list() }

  chars.chunks_by(char => char is ' ' | '|' | ':').flat_map(typed => {
    meant = typed.map(char => if char == 'O' { '0' } else { char })
    if is_frets_and_marks(source.text_of(meant)) { meant } else { typed.list() }
  })
}

// As the middle of "A...men..." is.
pub fn is_lyric(body: [Char]) -> Bool {
  body.any(char => char.lower_ascii() is 'a' | 'e' | 'i' | 'o' | 'u')
    and not body.any(char => char is '-' | '0'..='9')
}

pub fn is_labeled_string(text: Str) -> Bool { parse(Line { number: 0, text })?.label is not none }

fn is_bracket(char: Char) -> Bool { char is '[' | ']' }

// Cuts off a remark such as "[x3]", so that any square brackets that are left are bar lines.
// `chars` is `typed` made plain.
fn before_bracketed_remark(typed: [Char], chars: [Char]) -> [Char] {
  if not typed.has('[') { return chars }

  // A remark has some tab before it, so neither "e| [-0-]" nor "A [1] well-known [tune]" has one.
  last_bar = typed.find_last_where(char => plain(char) == '|' and not is_bracket(char))
  from = match last_bar {
    some(0) => skip_spaces(chars, 1) + 1
    some(at) => at + 1
    none => chars[..typed.find(']') else chars.size].find('-') else chars.size
  }

  var may_be_bar_line = last_bar is none
  for at in (last_bar else 0)..chars.size {
    if at >= from and typed[at] == '[' {
      end = at + 1 + (typed[at + 1..].find_where(is_bracket) else chars.size - at - 1)
      after = if typed.get(end) == ']' { chars[end + 1..] } else { chars[..0] }
      if is_remark(chars[..at], chars[at + 1..end], after, may_be_bar_line) { return chars[..at] }
    }

    if is_bracket(typed[at]) { may_be_bar_line = true }
  }

  chars
}

const tab_marks = ascii_set(" -0123456789xXhpbrst/\\~()<>%")

// Takes what's before, inside and after a pair of square brackets. It takes more to make them a
// remark in a string whose last bar line isn't a `|`.
fn is_remark(before: [Char], inside: [Char], after: [Char], may_be_bar_line: Bool) -> Bool {
  is_apart = body_size(before) < before.size
  if is_apart and not may_be_bar_line { return true }
  if after.first() == '-' and after.get(1) is some('-' | '0'..='9') { return false }

  text = source.text_of(inside).trim_chars(ascii_set(" :*o."))  // Without a repeat sign's dots.
  is_ruled = text.starts_with("-") or text.ends_with("-") or text.contains("---")
  is_prose = not text.bytes.all(byte => tab_marks.has(byte))
  is_count = counts.take_count(text) is not none
  if may_be_bar_line {
    return not is_ruled and (is_prose or (is_apart and is_count))
  }

  not (is_ruled and looks_like_tab(['|'] + inside, is_labeled: false))
    and (before.last() == '|' or is_prose or is_count)
}

// The body runs to the last bar line, and then through any bar that was left open.
fn body_size(chars: [Char]) -> Int {
  var end = (chars.find_last('|') else -1) + 1
  loop {
    start = skip_spaces(chars, end)
    size = chars[start..].find(' ') else chars.size - start
    word = source.text_of(chars[start..start + size])
    is_tab = if start == end {
      end <= 1 or word.has('-') or is_lick(word)
    } else {
      not word.starts_with("<")
        and not word.ends_with(">")
        and (word.contains("---")
          or (word.contains("--") and word.chars.any(char => char.is_digit())))
    }

    follows_bar = end > 1 and chars[end - 1] == '|'
    if size == 0 or not is_tab or (follows_bar and starts_remark(word)) { return end }
    end = start + size
  }
}

// True of "5h7" and "7~", which can only be tab. "12" may be a bar's number, and "6/8" its time.
fn is_lick(word: Str) -> Bool {
  is_frets_and_marks(word)
    and word[0].is_digit()
    and word[word.size - 1] is '0'..='9' | '~'
    and word.bytes.any(byte => not byte.is_digit())
    and not word.has('x')
    and setup.parse_meter(word) is none
}

// True of a remark such as "5 7 8", whose frets would otherwise be lost in silence.
pub fn may_be_frets(remark: Str) -> Bool {
  first = remark.cut(' ').0
  is_shape = first.size == 6 and first.bytes.all(byte => byte is '0'..='9' | 'x')
  is_frets_and_marks(if first.has('-') { first } else { remark })
    and not is_shape
    and not first.starts_with("(")
    and first != "1st"
    and setup.parse_meter(first) is none
    and counts.take_count(first) is none
}

// True of "<--", "(1-4)" and "let-ring", though they have dashes.
fn starts_remark(word: Str) -> Bool {
  is_arrow = word.starts_with("<-") or word.trim_chars("-").starts_with(">")
  is_aside = word.starts_with("(") and word.find(')') == word.size - 1
  is_ruled = word.contains("---")
    or ((word.starts_with("-") or word.contains("--"))
      and word.split('-').any(part => is_frets_and_marks(part)))
  is_arrow
    or is_aside
    or ((has_words(word) or has_time(word) or word.ends_with("->")) and not is_ruled)
}

// True if some letter is neither a muted string nor a technique's mark.
pub fn has_words(text: Str) -> Bool {
  text.lower_ascii().bytes.any(byte => byte.is_letter() and not tab_marks.has(byte) and byte != 'v')
}

// As "1:10" does.
fn has_time(word: Str) -> Bool {
  any at in 2..word.size {
    word[at - 2].is_digit() and word[at - 1] == ':' and word[at].is_digit()
  }
}

// True of "7", "5h7" and "(12)~". Digits may run together in tab, so any number will do.
fn is_frets_and_marks(text: Str) -> Bool {
  text.bytes.any(byte => byte.is_digit())
    and text.bytes.all(byte => tab_marks.has(byte) or byte is '^' | 'v')
}

fn looks_like_tab(body: [Char], is_labeled: Bool) -> Bool {
  if is_labeled and body.starts_with(['|', '-']) { return true }

  if not is_labeled
      and body.first() is not some('|' | '-' | ':' | '0'..='9' | 'x' | '~' | '/' | '(') {
    return false
  }

  ruled = body.count(char => char is '-' | '0'..='9' | 'x' | 'X' | '~')
  marks = body.count(char => char is 'h' | 'p' | 'b' | 'r' | 's' | '/' | '\\' | '(' | ')')
  foreign = body.count(char => char is not '|' | ':' | '*') - ruled - marks

  // A string may be drawn with spaces, if it has nothing else that's foreign to tab.
  if is_labeled and body.first() == '|' and foreign == body.count(char => char == ' ') {
    return true
  }

  // Nor does it need dashes, if it has only frets and their marks, as "e|<12>|" does.
  if is_labeled
      and body.first() == '|'
      and is_frets_and_marks(source.text_of(body.filter(char => char is not '|' | ':'))) {
    return true
  }

  (body.count(char => char == '-') >= 2 or body.has('|'))
    and if is_labeled { ruled + marks > foreign } else { ruled > foreign }
}

// True of a line such as "Intro: e|--5--7--|", whose frets would otherwise be lost in silence.
pub fn holds_frets(line: Str) -> Bool {
  if not line.bytes.any(byte => byte.is_digit()) { return false }

  text = source.text_of(line.chars.map(char => if is_bracket(char) { char } else { plain(char) }))
  is_long = text.count("-") >= 6 and (text.contains("--") or text.has('|'))
  tab = if is_long { text[..] } else { text.cut('|').1 else "" }
  (is_long or text.contains("|-") or text.contains("-|"))
    and tab.split_in(ascii_set("-|")).any(part => is_frets_and_marks(part) and part == part.trim())
    and directions.parse_row(line) is none
}

fn parts(text: Str) -> Text {
  found = parse(Line { number: 1, text }) else return "not tab"
  label = found.label.map(name => pitch.class_name(name.class(), false)) else "?"
  "{label} {source.text_of(found.body)} {found.remark}".trim()
}

expect parts("e|--5--|") == "E |--5--|"
expect parts("  Bb : |--5--|x2") == "A# |--5--| x2"
expect parts("G3|-5h7-|  <-- let ring") == "G |-5h7-| <-- let ring"
expect parts("G3--5-- --7-- slowly") == "G 3--5-----7-- slowly"
expect parts("1|–5—|--7") == "? |-5-|--7"
expect parts("D[- 5 -]") == "D |--5--|"
expect parts("e|-0-|[x3]") == "E |-0-| [x3]"
expect parts("e|-0-[Riff 1]") == "E |-0- [Riff 1]"
expect parts("e|-0-| [Riff 1") == "E |-0-| [Riff 1"
expect parts("e|-0-|[see [--5--]]") == "E |-0-| [see [--5--]]"
expect parts("e[-0-][x3]") == "E |-0-||x3|"
expect parts("h5--7--") == "B 5--7--"
expect parts("B|* 3   5 *|") == "B |*-3---5-*|"
expect parts("e|<12>|") == "E |<12>|"
expect parts("e| t5 7v |") == "E |-t5-7v-|"
expect parts(each("A|%|%|", "A|B7|E7|")) == "not tab"
expect parts("#-----") == "not tab"
expect parts("A | D7 | E7 |") == "not tab"
expect parts("A [1] well-known tune [Traditional]") == "not tab"
expect parts("a well-to-do man") == "not tab"
expect parts("Chorus -- twice") == "not tab"
expect parts("") == "not tab"
