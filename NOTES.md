# Notes

## Open questions
- `B♭ x 1 3 3 3 1` on any line crashes the program. It was found while tidying, under a ticket that changes no
  answer or exit code, so it's listed among README.md's known bugs and not fixed. May it be fixed next?

## Rules that must always hold
1. Every pitch is the string's tuning, plus the fret, plus the capo.
2. Durations that were guessed fill their bar exactly, and every note gets some time.
3. A guess is always labeled as an estimate, and a duration that I wrote is never changed without a
   warning.
4. Wrapping never separates the notes of a chord, or the digits of a fret.
5. No note of mine is lost, and none is made up from lyrics, comments, a chord chart or a remark after a
   string's last bar line.
6. The tidy copy is the same music at any width: reading it gives the same notes and rhythm, in the same
   order. A section's copy gives those of the section's list.
7. My original file is never changed.
8. A tuning in a heading, in a form that README.md lists, gives the same pitches as after `Tuning:`.
9. A repeat that I wrote with a count or the word "repeat" is either reported or played as I wrote it,
   whatever stands beside it.
10. On any line of text, its first capo, and any tuning that would be declared alone on its line, are
    either followed or reported. A capo that's reported changes no pitch.
11. Where every note but a slide's or slur's end has its letter over it, each written rest is listed,
    unless the whole bar is estimated with a warning.
12. Every playing of a section has the same pitches, lengths and timing labels, in the same order, whether
    it's listed alone or in the whole song.
13. Every call is played whole or not at all, and no written bar drops out of the whole song's list.

## Other rules
Declarations
- Talk of a capo or tuning that isn't a plain declaration changes nothing, and gets a warning.
  That includes any line with "tuned", one that starts with "tune", and an interval that goes down, such
  as `two steps lower`, unless it's about a bend or a slide. Beside a declared tuning, such an interval
  puts that in doubt too, unless it's standard tuning lowered, as `Eb standard` is.
- A tuning shares its line with a capo or a time signature in any order, with commas between. Among other
  text, even a lyric, it gets that warning once for its line, unless it's set off with the word "tuning", as
  in `Everlong (Drop D tuning)`. A capo or time signature on the line is still read.
- `Guitar in half step down` is a plain declaration, though `Guitar in Drop D` isn't. So is a tuning that
  starts its line and comes just before a capo, whatever follows.
- `Open G` alone may be a chord, so it changes nothing and gets a warning. `FACADE` is just text.
- `Drop A`, `Double drop C` and `B standard` aren't known by name, so they change nothing and get a
  warning. They need their notes, as in `B standard (BEADF#B)`.
- An unknown word before notes in parentheses, as in `Orkney (CGDGCD)`, changes nothing and gets a
  warning, since it can't be told from `Form (AABABA)`.
- A name that isn't declared alone, such as `Open G` or `Drop A`, may get no warning among other text.
- A line that declares one tuning and names another, as `Drop D, capo 2, then DADGAD` does, gets a
  warning that says which is followed.
- A line that sends a string to a note by "to" or `=` changes nothing and gets a warning, unless a tuning on
  that line has the note, as in `Drop D tuning (6th string to D)`. That tuning is followed either way.
- Such a string is named like `low E`, `high e`, `6th string`, `string 6` or `G string`. A bare number, as in
  `6 = D`, has to start its line or be set off beside a tuning. There may be no warning if there's a comma
  before the "to", or two words besides the likes of "dropped" and "down a whole step".
- A tuning that's written beside a string holds from the next stave.
- A capo, or no capo, is only talk if its phrase runs straight on into a lower-case word, as in `Capo 2 please`,
  other than "for", "to", "and", "needed", "throughout", a count, a tuning or a time. The last two may start
  with "in". Punctuation or two spaces end the phrase, and only the next word is looked at.
- A capo's phrase takes in a "fret" or "position" after its number, and all of `Capo: no capo`. `first`,
  `second` and the like need "fret" after them, though `2nd` doesn't.
- A second capo on a line that declares one is passed over, with no warning. After one that's only
  reported, or after `Da capo`, it changes nothing either, and the line gets the warning.
- A time signature goes on a line of text, and holds from the next stave. After `Time:` or `Time signature:`,
  its slash may have spaces around it.
- "in" and a time signature set the time just before a comma or at the end of a line, even an indented one
  or one with closing punctuation. So `bend in 3/4` does too. `in 1/4` never does, since that's a bend's size.
- `Lesson 3/4`, `Bend in 1/4 steps` and a bare `3/4` that's indented by four columns or more set nothing,
  and get no warning.

Staves
- A file may be UTF-8, UTF-16 with a byte-order mark, or Windows-1252, and may mix UTF-8 and
  Windows-1252 line by line. Tab stops are 8 columns apart.
- Labels give the tuning, but standard labels give way to a declared one. A conflict gets a warning.
- A string's octave, if it isn't written, puts it from 7 semitones below standard to 4 above.
- A label may have the string's number, as in `1e|`, `G (3)|` or `2nd|`, and strings that are numbered
  down to 1 are turned over. The digit of `e1|` is an octave, unless the stave's digits count its
  strings.
- Four or five strings are a bass, unless their labels are other strings of the guitar's tuning, or a
  tuning was declared that they fit.
- Labels that skip one of the guitar's strings, repeat themselves, or are out of order both ways up are
  still read as a tuning, with a warning. Drawing every string, or adding octaves, settles it.
- A stave whose labels show the thickest string on top is turned over, even if it's double-spaced.
  That's when they're a standard or declared tuning's that way up, or only then in order of pitch. A
  declared tuning may also start from either end.
- Square brackets that touch the tab and hold tab, as in `e|-0-|[-2-]` or `e|--[12]--`, are bar lines.
- If a string's last bar line is a square bracket, or it has none, more brackets are a remark only if
  they hold words or a time, or are a count after a space.
- Text with a dash that follows the last bar line is an open bar, unless it starts with an arrow, is
  all in parentheses, or has words, a time or an arrow but no rule of dashes, as `let-ring` does.
- Frets with marks that touch the last bar line, as in `|5h7`, are an open bar too. Other numbers after
  the tab, such as `12` or `5 7 8`, are a remark, with a warning.
- A line in square brackets with no dash, such as `[1:23]`, isn't a string of the whole stave that it
  touches. `[x3]` there is a count.
- A `|` is a bar line even in brackets, so `[Am7|G7]` isn't a remark.
- A chord shape is a whole line, which may be indented: a chord's name, one or more spaces, and six frets or
  `x`s between bar lines, with one dash between each and none at either end. The name is a capital note and
  what may follow one in a chord, so `Fill |0-2-2-1-0-0|` is text, with no warning.
- Shapes that would be a stave of their own are a chart, with one warning, even if they touch a ruled line or
  another stave. Shapes with blank lines between them are a chart each. A shape is a string if its stave has a
  string that isn't one.
- A stave with no bar lines is one bar, and its two dashes in a row have to be on a string with a note.
- Touching lines with only single dashes, such as `G-2-4-5-`, give no notes and get the "looks like tab"
  warning. So do lines that are all like `1990--1995`, `A5--D5` or `E 0--2--2--1--0--0`, which need three
  dashes or a bar line. Lines that are all like `2020-01-01` or `E 0-2-2-1-0-0` are text with no warning.
- A double-spaced stave is read as one, with a warning, only if there's exactly one blank line between each
  string and the next, and its labels name, in order, all the strings of the standard guitar or of the
  declared tuning. Otherwise each string is a stave. Durations, endings and counts still have to touch it.
- Uneven strings are lined up bar by bar, from the bar's start unless they all end together.
- Pitches are named with sharps, unless the tuning is written with flats.

Notes
- Frets count from the capo.
- A harmonic or a bend is listed at its fret's pitch, with the technique beside it.
- Two digits from 10 to 24 are one fret, unless another string shows two notes there, as `00` does.
- Three or more digits are split in the way that's easier on the hand, with a warning if there was a
  choice. `09` under a two-digit fret is 9.
- Numbers that start or end in the same column are a chord.
- The number after `b` or `r` is the size of a bend, and not a note. It may be in brackets, or be part
  of a step, as in `7b(1/2)` and `7b1.5`. `pb` is a bend too.
- Words in parentheses inside a string, as in `-(let ring)-`, are a comment, which gets a warning if it
  has a digit.
- A capital O in a string is no fret, so `1O` is fret 1. Outside a comment or a remark, it gets one warning
  for its string, and so does `(O)`. Among frets and marks it's still tab, as in `e|O-O|` or an open bar.

Rhythm
- An estimate uses the coarsest notes that fit the spacing. Only a bar of exactly three even notes to
  each beat is estimated as triplets.
- Dashes at the start of a bar are a rest if there are three or more, and no fewer than the columns
  from one note to the next.
- A row of only `E`, `H`, `S` and `T` may be chords or techniques. It's read as durations if it times a
  whole bar exactly, or starts with `r:` or `Rhythm:`. So is a row with a `q` and an English word, such
  as `the q`, which gets a warning if it isn't used.
- A bar with as many letters as chords pairs them off in order, wherever they stand, so it has no rests. That
  gets a warning if it gives a chord another duration than the one over it or a column away.
- The letters go by their places if the counts differ, or if some chords have no letter over them or a column
  away, and each of those ends a slide, a hammer-on or a pull-off.
- A row that starts well before its bar, with its second letter no later than the bar's first column, is
  still paired off, with no warning.
- A slide's end is a note with a slide sign before it, or the next note after `5/`, even in the next bar.
- If each struck note has its letter right over it, a slur's end doesn't count another note's letter as
  its own, though it's a column away.
- If every note of a bar ends a slur, and a row that starts well before it has letters too long to stand
  over them, no tidy copy could pair them off. They go by their places, with a warning.
- A letter that would be a rest is held, as if it had a `+`, if it stands over a bend or release mark, its
  size with any brackets or "full", or a vibrato's `~` or `v`, on any string. It stays held if it shares its
  time with a note that has none.
- Written durations that don't add up are kept, with a warning, since the bar may be a pickup.
- If they leave no time for a note without a letter, it shares the time of the note before it, or else
  the whole bar is estimated. Both get a warning.

Repeats
- A closing sign with no opening one goes back to the end of the last repeat, or to the first bar, and
  repeats any calls since then.
- A dot is a repeat sign's only if it stands alone between a dash and the bar line on two strings, as in `-.|`
  and `|.-`. Other dots, such as those of `-...|`, `-etc.|` and `7.|`, stay as typed.
- A star that touches a fret or its marks, as in `7*|`, is a footnote unless another string has a star on the
  same side of that bar line.
- Endings go on an indented line that touches the stave and has no other words. Those without a dot go up to
  `[9` and `9th`, in any case, and name one pass each.
- `[1-----`, `2nd|-----|` and `|-----| 2nd time` are strings, and not endings, if they touch a string
  that starts in the same column and is drawn the same way.
- A count, from 1 to 999, is the number of times in all. With no closing sign it repeats its stave.
- Any line with the word "repeat" or a count that isn't followed gets one warning, even a lyric. Next to
  a stave, so do "repeats" and "repeated". Chord shapes such as `x32010` aren't counts.
- A number beside a count isn't part of it, so `Riff 1 4x` is four times. An `x` between two numbers goes
  with the second, as in `Riff 1 x 4`, unless brackets part them or the remark starts like `4 x 2 bars`.
- Six frets and `x`s with spaces between are a chord's shape. In any row of four or more, the only count
  that's played is a last `x 3`, after a whole shape or up to three numbers. Any other is reported, unless
  the row is just shapes.
- Of two counts for one repeat, the later is played, and the other gets that warning. One that's
  beside a string beats one over or under the stave.
- A count inside a string's tab, as in `e[-0-][x3]` or `-(x3)-`, is read as notes, with that warning.
  `-x3-` is just a muted note and a fret.

Sections
- A heading's name in square brackets starts with a letter. The usual names are Intro, Verse, Pre-chorus,
  Chorus, Bridge, Solo, Outro and Riff, perhaps with a number or one letter.
- A declaration such as `[Solo, capo 2]`, a jump such as `[To Coda]`, a bare count and a duration row are
  neither headings nor calls. A line that only talks of a tuning, such as `[Drop D riff]`, may be one, and keeps
  its warning. A line that starts with `Play` or `Repeat` is never a heading.
- An indented line is neither if it touches a stave, with at most durations, chord names and the like between.
- A call may be all in parentheses or square brackets. Each of its names may be in square brackets, and have
  "the" before it and a count after it. `Play the end` means `[The End]` if there is one, or else `[End]`.
- Case and extra spaces don't matter in a name, and `Verse1` is `Verse 1`.
- A call plays the latest section of each name that has ended, once or by the call's own count, in the tuning,
  capo and time that it was written with.
- A heading with no stave or played call under it isn't a section, and calls its name if there's such a
  section. Without a count, that gets a warning with "guess".
- `Verse` or `Chorus`, numbered or not, means the latest of its kind if no section has that name, with the
  "guess" warning. `Verse A` can be the latest verse, but a call of an unknown `Verse B` is refused.
- A call is refused whole if a name is unknown, or a repeat or an ending has just one end in a section that it
  names. A refused call is text, so it ends no section.
- A heading's count may be inside its brackets or before its colon, as in `[Intro x2]` and `Intro x2:`.
  One that's in the middle of a name isn't played, and gets the "followed" warning.
- `[Bars 9-12]` isn't a string, even if it touches a stave, unless that's drawn with brackets too.
- A call may end in one full stop, inside or outside its brackets. `Play Intro.` means `[Intro.]` if there
  is one, or else `[Intro]`. Any other closing punctuation is part of the name.
- A `%` just after a call repeats the bar that's written before it, and not the call's last bar.
- A refused call gets the "followed" warning if it has the word "repeat", a count, a usual name among its
  words, or the name of any section in the file. So does a count on the heading of a section with just one end
  of a repeat. `Play slowly` gets none.
- A call gets a warning with "as written" if the tuning or capo that holds there differs from that of any bar
  that it plays. So a capo that was put on and taken off again gets none.
- `--only form` prints nothing for a song with no sections.

One section alone
- `--section` takes the first section with the name, even if that one is refused. Nothing is guessed, so
  `Verse` doesn't find `Verse 1`, and both "the" and brackets are part of the name. A file with no
  tablature has no section, so the exit code is 2.
- The other options and the warnings are as they are for the whole song.
- The section is refused if a call of it would be. So a `|:` that's never closed doesn't refuse it.
- It's listed as often as its heading says, even inside a longer repeat, and has no later playings. Bars keep
  their numbers and lines, and `pass` and `chord` start from 1. No slide carries in from the bar before.
- Its lines of the form are its heading's and those of the calls inside it.
- Its copy has every line from its heading to the next heading, or to the call that ends it. A line
  that declares something after its last stave or call is left out whole, whatever else it says. It
  leaves a blank line if a count, an ending or durations come next.
- A call in it becomes the called name in parentheses, and then the staves that it plays, with their
  captions and remarks but no other text. Its count becomes repeat signs, unless the staves end in one.
- A `%` is written out if the bar that it repeats no longer comes before it, or if the copy may have to
  declare a tuning between them.
- If the repeat signs would be read another way without the rest of the song, the copy has none, and has
  its bars in the order of play.
- A refused call that would be followed in the copy is put in quotes.
- Where a slide from the bar before decides how a bar's letters are read, the copy draws that slide, or
  moves the letters, so that they're read the same.

The tidy copy
- The spacing inside a bar is kept, even in `1214`, since it may be the only record of the rhythm.
- Letters that pair off are moved over their chords, or else before them all, if they'd otherwise be read
  back by their places.
- A bar gets more dashes at an end that its durations run past, if they wouldn't fit over it.
- A stave's lines start with `|-|` if one of them, such as `e|%|`, would otherwise be read as text.
- A `*`, `:` or dot that would become a repeat sign by touching a bar line is drawn as a dash.
- Double bar lines become single. Staves are split to fit the page, and never merged.
- A double-spaced stave is drawn without its blank lines. One-string staves that would be read back as
  one get a second blank line.
- Text is wrapped at its spaces, but a ruled line such as `------` is shortened.
- An indented or gapped line that touches a stave is wrapped along with its notes.
- A remark loses the count that's played, but not its square brackets. It moves under the stave if it
  doesn't fit beside its string, or would change the music there.
- A bar that's wider than the page is broken with `...`, which is read back as one bar. A piece
  that would look like a lyric starts with `..>`.
- A scrap of wrapped text that would be read as music, a heading or a call, such as a lyric's `x2` or a
  comment's `dropped D`, is put in quotes, and broken again if that isn't enough. One that sets a capo or a
  time signature is undone by a `Capo:` or `Time:` line.
- A heading or a call that's followed is never wrapped, but gives up its extra spaces to fit.
- A line that looks like a string, but wasn't read as one, is put in quotes if it would now make a
  stave or join one.
- These may be wider than the page: tab that couldn't be read, a quoted line that looks like a string,
  a heading, a call, an added `Tuning:` line, and a chain of overlapping frets that has nowhere to
  break.
