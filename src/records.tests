// What a word processor, a phone or a paste can leave in a name without changing how it reads.
const spacing: List<Text> = [
  " ", "\t", "\u{a0}", "\u{2009}", "\u{202f}", "\u{3000}", "\u{ad}", "\u{200b}", "\u{200e}",
  "\u{2060}", "\u{feff}",
]

// Each row has the ways to type one character. No two rows read the same.
const characters: List<List<Text>> = [
  ["a", "A"],
  ["à", "À", "a\u{300}"],
  ["e", "E"],
  ["3"],
  ["5"],
  ["%"],
  [","],
  ["'", "’", "‘"],
]

data Keystroke { character: u8, way: u8, then: List<u8> }

fn row_of(stroke: Keystroke) -> Int { Int(stroke.character) % characters.size }

fn typed(strokes: [Keystroke]) -> Text {
  var name = ""
  for stroke in strokes {
    ways = characters[row_of(stroke)]
    name.add(ways[Int(stroke.way) % ways.size])
    for gap in stroke.then { name.add(spacing[Int(gap) % spacing.size]) }
  }

  name
}

test "a name has one key, however it's typed" (strokes: List<Keystroke>) {
  plainly = strokes.map(it => Keystroke { ..it, way: 0, then: [] })
  expect key_of(typed(strokes)) == key_of(typed(plainly))
}

test "names that read differently have different keys" (a: List<Keystroke>, b: List<Keystroke>) {
  // Short ones, so that they often differ in just one character.
  (first, second) = (a[..min(a.size, 2)], b[..min(b.size, 2)])
  if first.map(row_of) != second.map(row_of) {
    expect key_of(typed(first)) != key_of(typed(second))
  }
}
