// The ordinals that name a fret, a string or an ending.

const in_words: List<Text> = [
  "first", "second", "third", "fourth", "fifth", "sixth", "seventh", "eighth", "ninth", "tenth",
  "eleventh", "twelfth",
]

const with_digit: List<Text> = ["1st", "2nd", "3rd", "4th", "5th", "6th", "7th", "8th", "9th"]

// For a reader that takes any of them after any number, as in "12th" or the slip "2th".
pub const suffixes: List<Text> = ["st", "nd", "rd", "th"]

// Each of these takes lower case.
pub fn from_word(word: Str) -> Int? { 1 + try in_words.find_where(ordinal => ordinal == word) }
pub fn from_digit(word: Str) -> Int? { 1 + try with_digit.find_where(ordinal => ordinal == word) }

expect from_word("first") == 1 and from_word("twelfth") == 12 and from_word("1st") is none
expect from_digit("1st") == 1 and from_digit("9th") == 9
expect from_digit(each("first", "2th", "10th")) is none
