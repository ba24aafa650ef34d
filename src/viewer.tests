// Looks at a finished picture as a person would. It has its own numbers for the layout and the
// colors, so that a slip in the code that draws can't also move the place where a test looks.
import shading
import ./axis { Side }
import ./canvas { Canvas, Rect }
import ./contigs { Contig }
import ./font
import ./genes { Gene }
import ./margins { Edge }
import ./picture
import ./regions { Region }
import ./search { Criteria }
import ./survey

// The x and the y of the plot's top left pixel.
pub const corner = 88

pub fn picture_of(contigs: [Contig], genes: [Gene], side: Side, region: Region? = none) -> Canvas {
  criteria = Criteria { k: 8, minimum: 0 }
  picture.draw(contigs, genes, criteria, survey.of(contigs, criteria, 0, side, region).dots)
}

// Opens a PPM that the command saved.
pub fn opened(ppm: [u8]) -> Canvas {
  [width, height] = [1, 2].map(at => ppm.words().get(at)?.to_int() else panic("not a PPM"))
    else panic("there are two")
  pixels = ppm.last_items(3 * width * height)
  var canvas = Canvas(width, height, shading.black)
  for at in 0..width * height {
    hex = u32(pixels[3 * at]) * 0x10000 + u32(pixels[3 * at + 1]) * 0x100 + u32(pixels[3 * at + 2])
    canvas.paint(at % width, at / width, shading.srgb(hex))
  }

  canvas
}

// A pixel's color as one character.
pub fn mark_at(canvas: Canvas, x: Int, y: Int) -> u8 {
  [red, green, blue, _] = canvas.pixel(x, y).opaque().to_packed().le_bytes()
  match Int(red) * 0x10000 + Int(green) * 0x100 + Int(blue) {
    0xffffff => '.'  // white
    0x30343b => '#'  // nearly black
    0x1050c8 => 'B'  // blue
    0xe8420c => 'O'  // orange
    0xab4993 => 'P'  // purple
    0x12805c => 'G'  // green
    0x8f6a00 => 'Y'  // ochre
    0x6b7280 => 'U'  // dark gray
    0x275c4a => 'g'  // the end of a green gene
    0x644f2d => 'y'  // the end of an ochre one
    0x4e545e => 'u'  // the end of a dark gray one
    0xc4c4c4 => 'S'  // pale gray
    else => '?'
  }
}

// The marks along a margin, `gap` pixels from the plot, beside the plot's pixels `start..end`.
pub fn beside(canvas: Canvas, edge: Edge, gap: Size, start: Int, end: Int) -> Text {
  var marks = ""
  for along in corner + start..corner + end {
    marks.push(match edge {
      :top => mark_at(canvas, along, corner - 1 - gap)
      :left => mark_at(canvas, corner - 1 - gap, along)
    })
  }

  marks
}

// Some words, and the pixel that's at their middle.
pub data Label { text: Text, middle: Int }

// Text can only be centered to the nearest pixel.
pub fn expect_labels(found: [Label], expected: [(Str, Int)]) {
  expect found.map(label => label.text) == expected.map(label => Text(label.0))
  for index, label in found { expect (label.middle - expected[index].1).abs() <= 1 }
}

// How a line of text looks. `ink` is the mark of its color.
pub data Print { ink: u8, scale: Size }

pub const small = Print { ink: '#', scale: 1 }
pub const large = Print { ink: '#', scale: 2 }

// Reads the line of a margin that's `gap` pixels from the plot. The labels are in the order of the
// axis, and are placed by the plot's pixels.
pub fn labels_beside(canvas: Canvas, edge: Edge, gap: Size, print: Print) -> List<Label> {
  top = corner - gap - 9 * print.scale
  match edge {
    :top => labels_across(canvas, top, print)
      .map(label => Label { ..label, middle: label.middle - corner })
    :left => {
      last = canvas.height - 1
      read_line(canvas.height, print, (along, down) => mark_at(canvas, top + down, last - along))
        .map(label => Label { ..label, middle: last - label.middle - corner })
        .reversed()
    }
  }
}

// Reads a line from left to right.
pub fn labels_across(canvas: Canvas, top: Int, print: Print) -> List<Label> {
  read_line(canvas.width, print, (along, down) => mark_at(canvas, along, top + down))
}

// A glyph is five squares wide and nine high, and one more square sets it off from the next.
fn read_line(length: Size, print: Print, mark: fn(Int, Int) -> u8) -> List<Label> {
  scale = print.scale
  columns =
    List.filled_by(length, along => { column_bits(down => mark(along, down * scale) == print.ink) })

  var labels = List<Label>(), start = 0
  while start < length {
    var text = ""
    while glyph_at(columns, start + text.size * 6 * scale, scale) is some(letter) {
      if letter == ' ' and (text.is_empty() or text.ends_with(" ")) { break }
      text.push(letter)
    }

    words = text.trim()
    if words.is_empty() {
      start += 1
    } else {
      width = (words.size * 6 - 1) * scale
      labels.push(Label { text: words, middle: start + width / 2 })
      start += width
    }
  }

  labels
}

fn column_bits(is_inked: fn(Int) -> Bool) -> Int {
  var bits = 0
  for down in 0..9 { bits = 2 * bits + Int(is_inked(down)) }
  bits
}

fn glyph_at(columns: [Int], start: Int, scale: Size) -> u8? {
  if start + 4 * scale >= columns.size { return none }
  letter_by_columns.get(List.filled_by(5, across => columns[start + across * scale]))
}

const letter_by_columns: Map<List<Int>, u8> =
  Map.of_pairs(List.filled_by(95, index => (columns_of(u8(32 + index)), u8(32 + index))))

fn columns_of(letter: u8) -> List<Int> {
  var canvas = Canvas(5, 9, shading.white)
  style = font.Style { color: shading.black, scale: 1 }
  font.write(
    edit canvas,
    "{Char(letter)}",
    style,
    Rect { left: 0, top: 0, width: 5, height: 9 },
    :right,
  )
  List.filled_by(5, x => column_bits(y => canvas.pixel(x, y) == shading.black))
}
