// The bytes from 0x80 to 0x9f, with a ? for each that Windows-1252 leaves out.
const windows_1252 = "€?‚ƒ„…†‡ˆ‰Š‹Œ?Ž??‘’“”•–—˜™š›œ?žŸ"

test "all of Windows-1252's own characters are read" {
  for at, char in windows_1252.char_list() {
    expect texts([u8(0x80 + at)]) == [if char == '?' { "\u{fffd}" } else { "{char}" }]
  }
}

fn sample(index: Int) -> List<u8> {
  match index {
    0 => concat(["e|–5–|\nCafé\n"])
    1 => concat(["\u{feff}e│-5-│\r\n"])
    2 => concat(["Caf", [u8(0xe9), 0x96], "\r\n"])
    else => concat(["♭\r", [u8(0x95)], "\r\n"])
  }
}

test "files that are joined read as they do apart, whatever their encodings" {
  first = sample(each(0..4))
  second = sample(each(0..4))
  expect texts(first + second) == texts(first) + texts(second)
}
