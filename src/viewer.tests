// Looks at a finished picture as a person would. It has its own numbers for the layout and the
// colors, so that a slip in the code that draws can't also move the place where a test looks.
import ./axis { Side }
import ./canvas { Canvas }
import ./contigs { Contig }
import ./genes { Gene }
import ./margins { Edge }
import ./picture
import ./search { Criteria }
import ./survey

// The x and the y of the plot's top left pixel.
pub const corner = 88

pub fn picture_of(contigs: [Contig], genes: [Gene], side: Side) -> Canvas {
  criteria = Criteria { k: 8, minimum: 0 }
  picture.draw(contigs, genes, criteria, survey.of(contigs, criteria, 0, side).dots)
}

// A pixel's color as one character.
pub fn mark_at(canvas: Canvas, x: Int, y: Int) -> u8 {
  [red, green, blue, _] = canvas.pixel(x, y).opaque().to_packed().le_bytes()
  match Int(red) * 0x10000 + Int(green) * 0x100 + Int(blue) {
    0xffffff => '.'  // white
    0x30343b => '#'  // nearly black
    0x1050c8 => 'B'  // blue
    0xe8420c => 'O'  // orange
    0xab4993 => 'P'  // purple
    0x12805c => 'G'  // green
    0x8f6a00 => 'Y'  // ochre
    0x6b7280 => 'U'  // gray
    else => '?'
  }
}

// The marks along a margin, `gap` pixels from the plot, beside the plot's pixels `start..end`.
pub fn beside(canvas: Canvas, edge: Edge, gap: Size, start: Int, end: Int) -> Text {
  var marks = ""
  for along in corner + start..corner + end {
    marks.push(match edge {
      :top => mark_at(canvas, along, corner - 1 - gap)
      :left => mark_at(canvas, corner - 1 - gap, along)
    })
  }

  marks
}
