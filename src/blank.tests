// White space, zero-width characters, direction marks, fillers and control codes.
const unseen = " \n\u{a0}\u{3000}\u{200b}\u{200d}\u{2060}\u{feff}\u{ad}\u{202e}\u{fe0f}\u{3164}\u{2800}\u{0}\u{7f}"

test "a text is blank until it has something to see" (picks: List<u8>) {
  chars = unseen.char_list()
  padding = picks.map(pick => "{chars[Int(pick) % chars.size]}").join("")
  expect is_blank(padding)
  expect not is_blank(padding + each("a", "?", "7", "麦", "گ", "🌾", "⠁") + padding)
}
