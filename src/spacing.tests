fn divided(gaps: [Positive], beats: Positive = 4) -> Text {
  division = divide(gaps, beats)
  "{division.lengths.map(length => "{length}").join(" ")} of {division.steps_per_beat}"
}

test "even notes are equal, whatever the gap before the bar line" {
  gap = each(2..9)
  expect divided([gap, gap, gap, each(1, gap, gap + 1, gap + 2)]) == "1 1 1 1 of 1"
}

expect divided([9]) == "4 of 1"
expect divided([8, 9]) == "2 2 of 1"
expect divided([4, 5, 4, 4]) == "1 1 1 1 of 1"
expect divided([3, 3, 2]) == "3 3 2 of 2"
expect divided([4, 2, 2, 8]) == "2 1 1 4 of 2"
expect divided([10, 6]) == "5 3 of 2"
expect divided([3, 3, 3, 3, 3]) == "1 1 1 1 4 of 2"
expect divided([3, 3, 3], beats: 3) == "1 1 1 of 1"
expect divided(List.filled(12, 2)) == "{"1 ".repeat(12)}of 3"
expect divided([3, 3, 4, 3, 3, 2, 4, 3, 3, 3, 3, 6]) == "1 1 2 1 1 1 2 1 1 1 1 3 of 4"
expect divided([3, 1, 4, 8, 16]) == "3 1 4 8 16 of 8"

type Gap = Int where 1 <= it <= 40
type Beats = Int where 1 <= it <= 12

test "a much wider gap never gives a shorter note" (first: Gap, more: List<Gap>, beats: Beats) {
  gaps = ([first] + more).map(gap => Positive(gap))
  division = divide(gaps, beats)
  expect division.steps_per_beat <= max(2 * gaps.sum(), 3)
  for i in 0..more.size {
    for j in 0..more.size {
      if gaps[i] >= 2 * gaps[j] + 2 { expect division.lengths[i] >= division.lengths[j] }
    }
  }
}
