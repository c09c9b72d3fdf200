#!/bin/sh
# Runs a songbook, one enormous bar, a long repeat and many calls through the built program.
set -eu

expect_count() {
  [ "$2" -eq "$3" ] || { echo "$1: expected $2, but got $3"; exit 1; }
}

count_notes() { "$PROGRAM" --only notes "$1" | grep -c '^[0-9]'; }

# Checks the number of notes in a file and in its tidy copy, and that the copy fits the page.
check() {
  expect_count "notes in $1" "$2" "$(count_notes "$1")"
  "$PROGRAM" --only tidy --width 40 "$1" > "$1.tidy"
  expect_count "wide lines in the copy of $1" 0 "$(awk 'length > 40' "$1.tidy" | wc -l)"
  expect_count "notes in the copy of $1" "$2" "$(count_notes "$1.tidy")"
}

awk 'BEGIN {
  split("e B G D A E", labels, " ")
  for (stave = 0; stave < 5000; stave++) {
    print "\nVerse " stave "\n   Am          C\n   q  q  q  q"
    for (string = 1; string <= 6; string++) {
      print labels[string] "|-0--12-5--7-|-0--12-5/7--|-0--12-5--7-|-0--12-5--7-|"
    }
  }
}' > songbook
check songbook 480000

awk '{ print } /^[eBGDA][|]/ { print "" }' songbook > double_spaced
check double_spaced 480000 2> warnings
expect_count "double-spaced staves" 5000 "$(sort -u warnings | grep -c double-spaced)"

awk '/^Verse/ { $0 = $0 " (Drop D), which is played a half step down" }
  /^e[|]/ { $0 = $0 " [Riff 1]" } /^B[|]/ { $0 = $0 "[1:23]" } { print }' songbook > remarks
check remarks 480000 2> warnings
expect_count "titles with a tuning" 5000 \
  "$("$PROGRAM" --only notes remarks 2>&1 > /dev/null | grep -c 'declare a tuning')"

# Staves with no bar lines, each with a letter O, a count and talk that has to be reported.
awk 'BEGIN {
  for (stave = 0; stave < 5000; stave++) {
    print "\nCapo 5 also works\nStandard tuning, low E dropped to D"
    print "G--2--4--O--4-- Riff 1 4x\nD--2--4--5--4-- C = x 3 2 0 1 0\nA--0--2--3--2--"
  }
}' > slips
check slips 220000 2> warnings
expect_count "warnings of slips" 15000 "$("$PROGRAM" --only notes slips 2>&1 > /dev/null | wc -l)"

awk 'BEGIN {
  printf "e|"; for (bar = 0; bar < 20000; bar++) printf "-7*|-..|"
  printf "\nB|"; for (bar = 0; bar < 20000; bar++) printf "-..|-5*|"
  print ""
}' > footnotes
check footnotes 40000

awk 'BEGIN {
  printf "r:"; for (note = 0; note < 50000; note++) printf " e "
  printf "\n  "; for (note = 0; note < 50000; note++) printf " la"
  printf "\ne|"; for (note = 0; note < 50000; note++) printf "-12"
  printf "|\nB|"; for (note = 0; note < 50000; note++) printf "--9"
  print "|"
}' > one_bar
check one_bar 100000 2> warnings

printf 'e|::-1-:| x999\n\ne|-2-:| x500\n' > repeats
check repeats 500000

# Each verse is called once more, and an indented name over each stave is only a caption.
awk '/^   Am/ { print "   Chorus" } { print } /^E[|]/ { print "\nRepeat the verse " stave++ }' \
  songbook > calls
check calls 960000
expect_count "rows of the form" 10000 "$("$PROGRAM" --only form calls | wc -l)"

# Each section calls the one before it, and the repeat's 50,000 calls of itself are refused.
awk 'BEGIN {
  print "[Part 0]\ne|-0-|"
  for (part = 1; part <= 1000; part++) print "[Part " part "]\nPlay part " (part - 1)
  print "[Loop]\ne|:-1-|"
  for (call = 0; call < 50000; call++) print "Play loop\ne|-2-|"
  print "\ne|-3-:|"
}' > chain
check chain 101005 2> warnings

# Checks the number of notes in one section of a file, and in that section's tidy copy.
check_section() {
  expect_count "notes in $2" "$3" "$("$PROGRAM" --only notes --section "$2" "$1" | grep -c '^[0-9]')"
  "$PROGRAM" --only tidy --width 40 --section "$2" "$1" > section
  expect_count "notes in the copy of $2" "$3" "$(count_notes section)"
}

check_section chain "part 1000" 1 2> warnings
check_section chain loop 100004 2> warnings

# One section calls every verse of the songbook.
awk '{ print } END { print "\n[Medley]"; for (verse = 0; verse < 5000; verse++) print "Play verse " verse "." }' \
  songbook > medley
check_section medley medley 480000
