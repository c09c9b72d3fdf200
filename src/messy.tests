// Throws scraps of tab and text together. Nothing says what such a file means, but whatever is made
// of it, the rules have to hold.
import random { Rng }
import ./samples { form_of, keeps_sections, listed, pick, tidy_copy }

// Each of these lists its choices, with semicolons between them.
const letters = "q;q;e;h;w;s;t;q.;e3;+q;~h;E;H;Q"
const directions = "1.;2.;1,2.;3.;|1.---;x2;x3;(x3);[x3];[1;[2---;1st;2nd time;|1st ending---"

const prose =
  "the;we;see;Am;G;la;let ring;twice;repeat;D.C.;[Riff;1];4x;x;x 3 2 0 1 0;é;\";12;:;*;%;r:"

const settings = "capo;2;3/4;Drop;D;tuning;Time:;time;in;in 6/8,;Time: 3 / 4;no capo;6 = D;low E to"

const headings =
  "[A];[A];[b1];[Bars 9-12];Riff;Verse 2;Chorus;chorus;Fill:;[The long and winding part]"

const calls =
  "Play A;Play A;(Repeat chorus);Play verse;repeat the riff;Play the long and winding part"

const tab_scraps = "|;--5--;-----;...;e|-5-|;A5---;5h7;<--;(1-4);let-ring;G--2--4;D-2-4-;-O-"

const cells =
  "-;-;-;-;--;--;---; ;0;2;5;9;10;12;22;x;/;\\;h;p;b;r;s;~;(5);<12>;%;b1/2;pb;(a 2);O;.;*"

const labels = "e;e;E;e,B;e,B;Eb,Bb;D,A,E;G,D,A,E;e,B,G,D,A,E;E,A,D,G,B,e;D,A,G,D,A,D;,,,;,,,,,"

const odd_labels =
  "E,A,D,G;D,A,D,G,B,e;A,D,G,B;e,G,D,E;e1,B2;1e,2B,3G;4),3),2),1);B3,e4;e,B,e,B;1st,2nd,3rd,4th"

const chord_names = "E ;A ;D ;B  ;  G ;Am ;G/B ;Cmaj7    "
const fingerings = "|0-2-2-1-0-0|;|x-x-0-2-3-2|;|x-x-x-x-x-x|;|10-12-12-11-10-10|"
const bar_lines = "|;|;|;|;|;;||; |;|:;:|;:|:;|*;*|;.|;|.;...|"
const slips = ";;-;|;:;.;*;o;[;];\n;...; ;1"

fn some_words(edit rng: Rng) -> Text {
  everything = [letters, directions, prose, settings, headings, calls, tab_scraps].join(";")
  pools: List<Text> = [everything, everything, letters, "{letters};the;we;Am", directions]
  pool = pools[rng.below(pools.size)]
  var text = pick(edit rng, ";; ;  ;   ;      ")
  for _ in 0..=rng.below(8) {
    text.add(pick(edit rng, pool))
    text.add(pick(edit rng, "; ; ; ; ;  ;   ;      "))
  }

  text
}

fn some_stave(edit rng: Rng) -> List<Text> {
  drawn = if rng.below(8) == 0 { "" } else { bar_lines }
  opening = pick(edit rng, drawn)
  var rows = pick(edit rng, if rng.below(4) == 0 { odd_labels } else { labels })
    .split(',')
    .map(label => "{label}{opening}")
  for _ in 0..=rng.below(3) {
    for _ in 0..rng.below(5) * rng.below(5) {
      for edit row in rows { row.add(pick(edit rng, cells)) }
      width = rows.map(row => row.size).max() else panic("a stave has strings")
      for edit row in rows { row = row.pad_end(width, '-') }
    }

    closing = pick(edit rng, drawn)
    for edit row in rows { row.add(closing) }
  }

  for edit row in rows {
    if rng.below(7) == 0 { row.add(" {some_words(edit rng)}") }
  }

  rows
}

fn some_chart(edit rng: Rng) -> List<Text> {
  List.filled_by(
    1 + rng.below(3) * rng.below(4),
    _ => pick(edit rng, chord_names) + pick(edit rng, fingerings),
  )
}

fn some_cue(edit rng: Rng) -> Text {
  var line = pick(edit rng, headings) + pick(edit rng, ";;; x2; (x3)")
  if rng.below(2) == 0 {
    line = pick(edit rng, calls) + pick(edit rng, ";; x2;, A;, slowly;.; x2.")
  }

  pick(edit rng, ";;; ;      ") + line.replace(" ", pick(edit rng, " ; ;   "))
}

fn messy_file(edit rng: Rng) -> Text {
  var lines = List<Text>()
  for _ in 0..=rng.below(9) {
    match rng.below(15) {
      0..=3 => lines.append(some_stave(edit rng))
      4..=7 => lines.push(some_words(edit rng))
      8 => lines.append(some_chart(edit rng))
      9..=12 => lines.push(some_cue(edit rng))
      else => lines.push("")
    }
  }

  var chars = lines.join("\n").chars.map(char => "{char}") + [""]
  for _ in 0..rng.below(4) {
    at = rng.below(chars.size)
    slip = pick(edit rng, slips)
    if rng.below(2) == 0 { chars[at] = slip } else { chars[at].add(slip) }
  }

  chars.join("")
}

// Some faults have shown in only one of several thousand files.
const files_per_seed = 8

test "the tidy copy of a messy file is the same music" (seed: u64) {
  set_time_limit(120s)
  var rng = random.new(seed)
  for _ in 0..files_per_seed {
    typed = messy_file(edit rng)
    width = 20 + rng.below(8) * rng.below(8)
    copied = tidy_copy(typed, width)
    is_same = listed(copied) == listed(typed) and form_of(copied) == form_of(typed)
    if not is_same { Log.line("at width {width}, {typed} was copied as {copied}") }
    expect is_same
  }
}

test "each section of a messy file is the same music alone" (seed: u64) {
  set_time_limit(120s)
  var rng = random.new(seed)
  for _ in 0..files_per_seed {
    expect keeps_sections(messy_file(edit rng), 20 + rng.below(8) * rng.below(8))
  }
}

const short_bars = "-0-;-1-;-2-;%;-%-;-5/;-9\\;-7-9-----;7-9-----;---"
const short_rows = ";;;;  1.;  2.;  3.;  1,2.;r:   q   q;r:  h   h;   la"
const changes = "Capo 2;No capo;Drop C;Tuning: EADG;Time: 3/4;la la;  x2;;"

// Has much that reaches from one section into another: calls, repeats, endings, % and slides.
fn tangled_song(edit rng: Rng) -> Text {
  var lines = List<Text>(), count = 0
  for _ in 0..4 + rng.below(12) {
    if count == 0 or rng.below(4) == 0 {
      count += 1
      lines.push("Verse {count}{pick(edit rng, ";;; x2;  x2")}")
      for _ in 0..rng.below(3) {
        lines.push("Play verse {1 + rng.below(count)}{pick(edit rng, ";;.; x2; x3")}")
      }
    } else if rng.below(5) == 0 {
      lines.push(pick(edit rng, changes))
    } else {
      var bars = ""
      for _ in 0..=rng.below(3) / 2 {
        bars.add(pick(edit rng, ";;;;:") + pick(edit rng, short_bars) + pick(edit rng, "|;|;|;:|"))
      }

      lines.push(pick(edit rng, short_rows))
      for label in pick(edit rng, "e;e;e;B;e,B;G,D,A,E").split(',') { lines.push("{label}|{bars}") }
      if rng.below(2) == 0 { lines.push("") }
    }
  }

  lines.join("\n")
}

test "each section of a song whose parts lean on each other is the same music alone" (seed: u64) {
  set_time_limit(120s)
  var rng = random.new(seed)
  expect keeps_sections(tangled_song(edit rng), 20 + rng.below(20))
}
