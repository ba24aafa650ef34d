// Writes text on a canvas, in a small bitmap font.
import shading { Rgb }
import ./canvas { Canvas, Rect }

// The printable ASCII characters, in blocks of 16. Each block's first line is a heading.
const sheet: Str = embed "font.txt"
const sheet_lines: List<Text> = sheet.lines().map(line => Text(line))

const glyph_width = 5
const glyph_height = 9
const advance = glyph_width + 1

// A scale is the number of pixels along each side of one of a glyph's squares.
pub type Scale = Int where 1 <= it <= 2

pub data Style { color: Rgb, scale: Scale }

// Text that goes up is turned a quarter of a turn counterclockwise.
pub type Direction = right | up

pub fn Style.width_of(self, text: Str) -> Size { max(text.char_count() * advance - 1, 0) * @scale }

// The text, shortened if it's wider than `room`. None if too little of it would be left to read.
pub fn Style.fitted(self, text: Str, room: Size) -> Text? {
  if @width_of(text) <= room { return text }
  kept = (room / @scale + 1) / advance - 2
  if kept < 4 { return none }
  var shortened = ""
  for letter in text.char_list()[..kept] { shortened.push_char(letter) }
  shortened + ".."
}

// Centers the text in an area, which has to be large enough.
pub fn write(edit canvas: Canvas, text: Str, style: Style, area: Rect, direction: Direction) {
  (room, thickness) = if direction == :right {
    (area.width, area.height)
  } else {
    (area.height, area.width)
  }

  start = (room - style.width_of(text)) / 2
  top = (thickness - glyph_height * style.scale) / 2
  for index, letter in text.char_list() {
    for y in 0..glyph_height * style.scale {
      for x in 0..glyph_width * style.scale {
        if not is_inked(letter, x / style.scale, y / style.scale) { continue }
        along = start + index * advance * style.scale + x
        match direction {
          :right => canvas.paint(area.left + along, area.top + top + y, style.color)
          :up => canvas.paint(area.left + top + y, area.top + room - 1 - along, style.color)
        }
      }
    }
  }
}

fn is_inked(letter: Char, column: Int, row: Int) -> Bool {
  index = Int(if letter is ' '..='~' { letter } else { '?' }) - 32
  sheet_lines[index / 16 * (glyph_height + 1) + 1 + row][index % 16 * advance + column] == '#'
}
