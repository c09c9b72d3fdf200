# Reviews

Bugs 1, 3, 4, 8 and 9 have been fixed since. So have three of the cases for the owner: a section's copy that
ends with the next one's capo, and, by a warning, a letter `O` for 0 and `6th string = D`. The rest are open.

## 2027-01-07, at 126223d

I ran the built program on about 200 small files: declarations among prose, remarks, counts, endings,
duration rows, bends, legends, drum tabs, chord lines, headings, calls and `--section`. I also tried its
own output as input, a file cut at every byte, a link, UTF-16, a full disk, and 16 large or lopsided
files, of which the slowest took 2 seconds. For 100,000 generated songs, I read back the tidy copy of the
whole song and of each section. Two differed, as in bug 7. Nothing panicked, and I found no bug in
`--section` itself.

### Bugs, worst first

Each input is a whole file. All of them exit with 0, and **none gets a warning**.

1. **A comment about the capo changes every pitch.**

       Capo 3
       Put your capo on first.
       e|-0-|

   The note should be G4, with a warning at most: "talk of a capo that isn't a plain declaration changes
   nothing, and gets a warning" (NOTES.md). It's listed as F4, under capo 1. In place of line 2,
   `Without the capo this would be in G` gives capo 0, and `Capo 5 also works if the key is too low` gives
   capo 5. With no capo declared, `Use the capo the second time` gives capo 2.

2. **A string that starts with a fret and has few dashes is dropped, and its chord comes apart.**

       e|0-----------|
       B|1-----------|
       G|2(let ring)-|
       D|2-----------|

   This is one bar with a chord of four notes (rule 5, and NOTES.md's comments in a string), as it is with a
   dash after each first `|`. The list has no A3, and has two bars: E4 and C4, and then E3. The same
   happens with `G|7b(full)|`, `G|2 (hold)|` and `G|2=======|` among strings of their length. The tidy copy
   then wraps the strings above and below the lost one separately, which parts the chord (rule 4).

3. **A number before a count in a remark changes the count.**

   | Input | Should be played | Is played | The tidy copy's remark |
   |-|-|-|-|
   | `e\|-0-2-\| Riff 1 4x` | 4 times | 14 times | `x14 Riff` |
   | `e\|-0-2-\| bar 12 (2x)` | twice | 122 times | `x122 bar` |
   | `e\|-0-2-\| Riff 1 x 4` | 4 times | once | `x1 Riff 4` |
   | `e\|-0-2-\| C = x 3 2 0 1 0` | once | 3 times | `x3 C = 2 0 1 0` |

   A count is "either played or reported" (rule 9), and headings and calls read `Riff 2 2x` and
   `Riff 1 x 4` rightly. The last row is a chord's shape, which isn't a count. In each, the tidy copy also
   loses some of what the teacher wrote.

4. **"Standard tuning" hides a retuned string on the same line.**

       Standard tuning, low E dropped to D
       E|-0-|

   The note should be D2, or else the line should get a warning, by the rule quoted in bug 1. It's E2.
   So it is under `Tuning: Standard (6th string to D)`, and on a six-string stave with no labels.

5. **The word "time" anywhere in a comment makes a slide or a date the time signature.**

       Slide 2/4 on the G string the second time
       e|-0-2-3-5-|

   These should be four quarter notes in 4/4, since the line is none of README.md's declarations. They're
   eighths in 2/4, which holds for the rest of the file. `Next lesson 12/8, same time` gives 12/8, and
   `Second time, bend 3/4 of a step` gives 3/4.

6. **A bend or a release just after a bar line becomes a struck note.**

       e|-5---7b9---|-r7---5---|

   Three notes are struck, as they are without the middle bar line: "the number after `b` or `r` is the
   size of a bend, and not a note" (NOTES.md). The list has a fourth, a plain B4 that starts bar 2, and no
   release. `e|-5---7---|b9---5---|` likewise gains a plain C#5, and loses the bend.

7. **The tidy copy can lose a tuning that's beside an empty stave.** This one is rare.

       |--| Drop D
       |--|
       |--|
       |--|
       |--|
       |--|

       G|-0-|
       D|---|
       A|---|
       D|-0-|

   The list has G3 and D2, so the tidy copy should read back as those (rule 6). Its first line is
   `"|--| Drop D"`, and it reads back as a bass's G2 and D1.

### For the owner to decide

These follow README.md or NOTES.md, or neither covers them. I ran each, and each could mislead a student.
None gets a warning unless it says so.

Sections
- A line that isn't quite a heading doesn't end the section before it. After `[Intro]` and its stave, a
  stave under `[Solo, capo 2]`, `[Bridge] (3/4)`, `[Verse] 0:45`, `Verse 1 - softly` or `Interlude` is part
  of the intro. So `Repeat Intro` plays it, and `--section intro` hands it out.
- `[Verse 2]` over lyrics, followed by `Repeat Chorus`, plays only the chorus. A later `[Verse 3]` over
  lyrics is then guessed to be Verse 2, with a warning, and so plays the chorus too.
- `[Chorus]` over `Repeat chorus x2` becomes the latest chorus. Written a second time it plays the chorus 4
  times, and a third time 8.
- `--section` says "no section" for a heading that has only lyrics, or a `Chords:` line before its stave.
- A section's copy ends with a `Capo 2` that was meant for the next section.
- A misspelled `Play Chrous` is passed over.

Pitches
- Labels hold for one stave. After a stave labeled `e B G D A D`, one with no labels is in standard tuning.
  So is one under `Song (Open G)`.
- Drop G, as `Tuning: G D G C E A` or as labels, is turned upside down, and read as A1 E2 C3 G3 D4 G4.
- Under `Tuning: Standard`, a bass's `G D A E` stave is an octave too high.
- A capo holds into the next song of a file, and a lone `:|` there repeats the song before.
- The second capo of `Capo 2, then capo 4 for the last verse` is passed over.

Notes and repeats
- Notes are lost from a stave that's drawn with `_` or `.`, from a letter `O` that's typed for 0, and from
  the trill `5tr7`, which is listed as 5 with a release.
- Notes are made from the chord line `A7---|D7---|A7---|A7---|`, the chart `G|3-2-0-0-0-3|`, the words of
  `e|-0-fix 2-|`, and the count of `e|-0-0-0-|-x4`.
- Two staves side by side get a bar's rest between them, and a double-spaced bass's chords come apart.
- Endings written `[1,2` and `[3]` are passed over. With `1,2.` and `3.`, an `x3` at the end of the line
  plays the whole stave three times, so its first bar comes nine times.
- Any count in a remark is played, even in `practice 10 times a day`. `last bar x3` repeats every bar.

## 2027-01-07, second review, at 7a6845a

The code is as it was for the review above, so its bugs are still open, and aren't repeated here. I ran
about 350 small files, on what that review left: staves with no bar lines or other ones, marks that touch a
bar line, where a count stands, bends' sizes, rows with a slip or a bar line in them, staves that are
broken in two, tunings' wordings, and the options' limits. For 15,000 generated songs with chord names and
lyrics, under `--tuning`, `--capo`, `--time` and `--section`, every tidy copy read back the same with no
options, and no whole song's copy lost a lyric. In 20,000 bars that were typed to scale, every estimate
filled its bar, and 98% were the rhythm that was typed. Nothing panicked, and the slowest large file, 3 MB
of random bytes, took 3 seconds.

### Bugs, worst first

Each input is a whole file, and exits with 0. **Only bug 14 gets a warning.**

8. **A stave with no bar lines is dropped if it never has three dashes in a row.**

       e|-5-|

       G--2--4--5--
       D--2--4--5--
       A--0--2--3--

   The list should have ten notes: "a stave with no bar lines is one bar" (NOTES.md, and rule 5). It has
   only the first. With one more dash at the end of each string, it has all ten. Six strings of strummed
   chords, from `e--0--0--0--0--` down, are lost in the same way. If such a stave is wider than the page,
   the tidy copy breaks each string into quoted scraps, one string after another, which parts every chord
   (rule 4).

9. **Dots for "and so on" repeat the song from its first bar.**

       e|-0-|-1-|
       B|---|---|

       e|-5-7-...|
       B|-6-8-...|

   There's no repeat sign here, since README.md's are drawn with `:`, `*` or `o`. So the bars should be
   1 2 3. They're 1 2 3 1 2 3, and the tidy copy has a sign that the teacher never wrote, `e|-5-7-.-:|`.
   `-etc.|` on two strings does the same. If that last stave is a section, `--section` refuses it for
   holding "just one end of a repeat". Two footnote stars do it too, even in different bars:
   `e|-0-|-7*|-3-|---|` over `B|---|---|---|-5*|` is played 1 2 1 2 3 4 3 4.

10. **A count just after a closing sign goes to the wrong bars if the stave has one more bar.**

                 x3
        e|:-0-2-:|-3-5-|

    The bars should be 1 1 1 2. That's how they start if the stave has a third bar, or if the count is one
    column to the left. They're 1 1 2 1 1 2 1 1 2, and the tidy copy is `e|::-0-2-:|-3-5-:| x3`. Over
    `e|:-0-2-:|:-3-5-:|`, the same count goes to the second repeat.

11. **`Tune down 1.5 steps` is followed as one step.**

        Tune down 1.5 steps
        |-0-|
        |---|
        |---|
        |---|
        |---|
        |-0-|

    The notes should be C#4 and C#2, or else the line should get the warning that `Tune down 1 1/2 step`
    and `Tune down 2.5 steps` get. They're D4 and D2, so every pitch in the song is a semitone sharp.
    `Tuning: Drop D, down 1.5 steps` is likewise read as drop C, and not drop B.

12. **Some sizes of a bend or a release become struck notes.**

    | Input | The note that's added |
    |-|-|
    | `e\|-7b7.5-\|`, `e\|-7b(7.5)-\|`, `e\|-7b8.5-\|` | fret 5 |
    | `e\|-7b1/2r1/2-\|` | fret 2, "slide in from below" |
    | `e\|-7b3/2-\|`, `e\|-7b11/2-\|` | the same |
    | `e\|-7b0.75-\|` | frets 7 and 5 |

    Each has one note: "the number after `b` or `r` is the size of a bend, and not a note", and it may be
    "part of a step" (NOTES.md). `7b7.5` is a usual way to write a quarter-tone bend.

13. **A duration row with a slip or a remark is dropped in silence, unless it has a `q`.**

        r: h e e e e  (swing)
        e|-0-2-3-5-7-|

    The first note should be a half and the last an eighth, or else the row should get a warning: "a
    duration that I wrote is never changed without a warning" (rule 3). They're estimated the other way
    round. So they are under `r: h e e e z`. `r: h e e q  (swing)` does get "these durations aren't used".

14. **A row of half notes with bar lines becomes a seventh string.**

        Time: 2/4
           h   | h   |
        e|-0---|-2---|
        B|-----|-----|
        G|-----|-----|
        D|-----|-----|
        A|-----|-----|
        E|-0---|-2---|

    The first chord should be E4 and E2, with a written length of 1/2. The row times each bar exactly
    (NOTES.md), and `h    | q  q |` is read as durations. The chord is E3 and E1, with an estimate, and the
    tidy copy has seven strings, the first of them `B|-----|-h---|`. The warnings speak of labels and bar
    lines. A chord's name that's held, as in `A   |     |`, also becomes a string.

### For the owner to decide

I ran each of these. None gets a warning unless it says so.

Staves
- A page break or a comment inside a stave makes two staves of it, so its chords come apart. If that's
  after the B string, the `G D A E` below is a bass, an octave too low.
- A stave with colons for bar lines, as in `e:-0---2-:`, is played twice. One with `I` or `l` for bar lines,
  or `=` for dashes, gives no notes. With `!` or `+`, its bars are run together.
- Under `DADGAD`, a stave of just `D` and `A` is the thick pair, though the thin pair has the same names.
- The strumming line `E | / / / / | / / / / |` becomes two bars of rest.

Pitches and time
- `Drop D` and then `Half step down` on the next line is Eb standard, so the drop is lost.
- `Tuning: Open D (minor)` is open D major. `Tuning: EADGBE (flat)`, `Tuning: Standard, 2 frets lower` and
  `Tuning: Standard, half a step higher` are all standard tuning.
- `6th string = D` and `Gtr I (D A D G B E)` declare nothing.
- A number that's set off by brackets or a dash is a time signature, as in `Slide (2/4) with the third
  finger` and `Lesson 5 - 12/8`. This is like bug 5, but needs no word "time".
- `Time: C`, `Time: 3:4`, `Timing: 3/4` and `6/8 feel` set nothing. Of `3/4` and `4/4` over two bars of one
  stave, the first holds for both, and for the rest of the file.

Repeats and marks
- An opening sign at the very end of a line, as in `e|-0-|-1-|:`, is a remark. So its closing sign on the
  next stave goes back to the first bar. A sign that's drawn `|:|` is passed over.
- Endings `1,3.` and `2,4.` get a warning, but the tidy copy rewrites them as `1-3.` and `2-4.`.
- `%%` repeats one bar, and not two.
- The hammer-on of `5h|7` is lost. The 9 of `7b-9` or `7bu9`, and the 17 of the harmonic `5(17)`, are struck.
