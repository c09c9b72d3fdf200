# Notes

## Open questions
- **Are frets counted from the capo?** The spec adds the capo to every fret, so they are. A tab that
  counts its frets from the nut, and also declares a capo, comes out too high.
- **What pitch has a harmonic or a bend?** The spec's sum is used for them too, so `<7>` and `7b9`
  are listed at the pitch of fret 7, with the technique beside it.

## Rules that must always hold
1. Every pitch is the string's tuning, plus the fret, plus the capo.
2. Durations that were guessed fill their bar exactly, and every note gets some time.
3. A guess is always labeled as an estimate, and a duration that I wrote is never changed without a
   warning.
4. Wrapping never separates the notes of a chord, or the digits of a fret.
5. No note of mine is lost, and none is made up from lyrics or comments.
6. The tidy copy is the same music: reading it gives the same notes and rhythm.
7. My original file is never changed.
