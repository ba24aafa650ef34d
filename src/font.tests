const plain = Style { color: shading.black, scale: 1 }

fn sketch(text: Str, width: Size, height: Size, direction: Direction) -> List<Text> {
  var canvas = Canvas(width, height, shading.white), rows = List<Text>.filled(height, "")
  write(edit canvas, text, plain, Rect { left: 0, top: 0, width, height }, direction)
  for y in 0..height {
    for x in 0..width {
      rows[y].push(if canvas.pixel(x, y) == shading.black { '#' } else { '.' })
    }
  }

  rows
}

test "text is centered in its area" {
  expect sketch("LT", 13, 9, :right)[..7] == [
    ".#.....#####.",
    ".#.......#...",
    ".#.......#...",
    ".#.......#...",
    ".#.......#...",
    ".#.......#...",
    ".#####...#...",
  ]
}

test "text that goes up is turned, and not mirrored" {
  expect sketch("L", 9, 5, :up) == ["......#..", "......#..", "......#..", "......#..", "#######.."]
}

test "each printable character has its own glyph, and the others are question marks" {
  glyphs = List.filled_by(95, index => sketch("{Char(u8(32 + index))}", 5, 9, :right))
  expect Set.of(glyphs).size == 95
  expect sketch(each("é", "\t"), 5, 9, :right) == sketch("?", 5, 9, :right)
}

test "a long name is shortened, or left out" {
  expect plain.fitted("plasmid_1", 53) == "plasmid_1"
  expect plain.fitted("plasmid_1", 52) == "plasmi.."
  expect plain.fitted("plasmid_1", 34) is none
}

test "fitted text always fits" (text: Text, room: u8, scale: Scale) {
  style = Style { ..plain, scale }
  if style.fitted(text, room) is some(fitted) { expect style.width_of(fitted) <= room }
}
