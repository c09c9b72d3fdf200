# Reviews

## 2027-01-07, at 126223d

I ran the built program on about 200 small files: declarations among prose, remarks, counts, endings,
duration rows, bends, legends, drum tabs, chord lines, headings, calls and `--section`. I also tried its
own output as input, a file cut at every byte, a link, UTF-16, a full disk, and 16 large or lopsided
files, of which the slowest took 2 seconds. For 100,000 generated songs, I read back the tidy copy of the
whole song and of each section. Two differed, as in bug 7. Nothing panicked, and I found no bug in
`--section` itself.

### Bugs, worst first

Each input is a whole file. All of them exit with 0, and **none gets a warning**.

1. **A comment about the capo changes every pitch.**

       Capo 3
       Put your capo on first.
       e|-0-|

   The note should be G4, with a warning at most: "talk of a capo that isn't a plain declaration changes
   nothing, and gets a warning" (NOTES.md). It's listed as F4, under capo 1. In place of line 2,
   `Without the capo this would be in G` gives capo 0, and `Capo 5 also works if the key is too low` gives
   capo 5. With no capo declared, `Use the capo the second time` gives capo 2.

2. **A string that starts with a fret and has few dashes is dropped, and its chord comes apart.**

       e|0-----------|
       B|1-----------|
       G|2(let ring)-|
       D|2-----------|

   This is one bar with a chord of four notes (rule 5, and NOTES.md's comments in a string), as it is with a
   dash after each first `|`. The list has no A3, and has two bars: E4 and C4, and then E3. The same
   happens with `G|7b(full)|`, `G|2 (hold)|` and `G|2=======|` among strings of their length. The tidy copy
   then wraps the strings above and below the lost one separately, which parts the chord (rule 4).

3. **A number before a count in a remark changes the count.**

   | Input | Should be played | Is played | The tidy copy's remark |
   |-|-|-|-|
   | `e\|-0-2-\| Riff 1 4x` | 4 times | 14 times | `x14 Riff` |
   | `e\|-0-2-\| bar 12 (2x)` | twice | 122 times | `x122 bar` |
   | `e\|-0-2-\| Riff 1 x 4` | 4 times | once | `x1 Riff 4` |
   | `e\|-0-2-\| C = x 3 2 0 1 0` | once | 3 times | `x3 C = 2 0 1 0` |

   A count is "either played or reported" (rule 9), and headings and calls read `Riff 2 2x` and
   `Riff 1 x 4` rightly. The last row is a chord's shape, which isn't a count. In each, the tidy copy also
   loses some of what the teacher wrote.

4. **"Standard tuning" hides a retuned string on the same line.**

       Standard tuning, low E dropped to D
       E|-0-|

   The note should be D2, or else the line should get a warning, by the rule quoted in bug 1. It's E2.
   So it is under `Tuning: Standard (6th string to D)`, and on a six-string stave with no labels.

5. **The word "time" anywhere in a comment makes a slide or a date the time signature.**

       Slide 2/4 on the G string the second time
       e|-0-2-3-5-|

   These should be four quarter notes in 4/4, since the line is none of README.md's declarations. They're
   eighths in 2/4, which holds for the rest of the file. `Next lesson 12/8, same time` gives 12/8, and
   `Second time, bend 3/4 of a step` gives 3/4.

6. **A bend or a release just after a bar line becomes a struck note.**

       e|-5---7b9---|-r7---5---|

   Three notes are struck, as they are without the middle bar line: "the number after `b` or `r` is the
   size of a bend, and not a note" (NOTES.md). The list has a fourth, a plain B4 that starts bar 2, and no
   release. `e|-5---7---|b9---5---|` likewise gains a plain C#5, and loses the bend.

7. **The tidy copy can lose a tuning that's beside an empty stave.** This one is rare.

       |--| Drop D
       |--|
       |--|
       |--|
       |--|
       |--|

       G|-0-|
       D|---|
       A|---|
       D|-0-|

   The list has G3 and D2, so the tidy copy should read back as those (rule 6). Its first line is
   `"|--| Drop D"`, and it reads back as a bass's G2 and D1.

### For the owner to decide

These follow README.md or NOTES.md, or neither covers them. I ran each, and each could mislead a student.
None gets a warning unless it says so.

Sections
- A line that isn't quite a heading doesn't end the section before it. After `[Intro]` and its stave, a
  stave under `[Solo, capo 2]`, `[Bridge] (3/4)`, `[Verse] 0:45`, `Verse 1 - softly` or `Interlude` is part
  of the intro. So `Repeat Intro` plays it, and `--section intro` hands it out.
- `[Verse 2]` over lyrics, followed by `Repeat Chorus`, plays only the chorus. A later `[Verse 3]` over
  lyrics is then guessed to be Verse 2, with a warning, and so plays the chorus too.
- `[Chorus]` over `Repeat chorus x2` becomes the latest chorus. Written a second time it plays the chorus 4
  times, and a third time 8.
- `--section` says "no section" for a heading that has only lyrics, or a `Chords:` line before its stave.
- A section's copy ends with a `Capo 2` that was meant for the next section.
- A misspelled `Play Chrous` is passed over.

Pitches
- Labels hold for one stave. After a stave labeled `e B G D A D`, one with no labels is in standard tuning.
  So is one under `Song (Open G)`.
- Drop G, as `Tuning: G D G C E A` or as labels, is turned upside down, and read as A1 E2 C3 G3 D4 G4.
- Under `Tuning: Standard`, a bass's `G D A E` stave is an octave too high.
- A capo holds into the next song of a file, and a lone `:|` there repeats the song before.
- The second capo of `Capo 2, then capo 4 for the last verse` is passed over.

Notes and repeats
- Notes are lost from a stave that's drawn with `_` or `.`, from a letter `O` that's typed for 0, and from
  the trill `5tr7`, which is listed as 5 with a release.
- Notes are made from the chord line `A7---|D7---|A7---|A7---|`, the chart `G|3-2-0-0-0-3|`, the words of
  `e|-0-fix 2-|`, and the count of `e|-0-0-0-|-x4`.
- Two staves side by side get a bar's rest between them, and a double-spaced bass's chords come apart.
- Endings written `[1,2` and `[3]` are passed over. With `1,2.` and `3.`, an `x3` at the end of the line
  plays the whole stave three times, so its first bar comes nine times.
- Any count in a remark is played, even in `practice 10 times a day`. `last bar x3` repeats every bar.
