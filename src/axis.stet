// Both axes of the plot are the contigs laid end to end, or else one region of a contig.
import ./contigs { Contig, Place, Stretch }
import ./regions { Region }

// The number of pixels along one side of the plot.
pub type Side = Int where 16 <= it <= 4096

// A position counts bases from the start of the axis. The positions are divided among cells, and
// the cells among pixels. A long axis has one cell for each pixel, and a short one has one cell for
// each base. The scale goes on past both ends, so what's outside a region has a position, a cell
// and a pixel too. They're negative if it's before the region.
pub type Axis {
  contig_starts: List<Int>,
  pub readonly region: Region?,
  pub readonly bases: Size,
  pub readonly cells: Size,
  pub readonly pixels: Side,
}
  claim @cells <= @pixels

pub fn Axis.new(contigs: [Contig], pixels: Side, region: Region? = none) -> Axis {
  var contig_starts = List<Int>(), bases = 0
  for contig in contigs {
    contig_starts.push(bases)
    bases += contig.bases.size
  }

  if region is some(shown) {
    skipped = contig_starts[shown.contig] + shown.start
    for edit start in contig_starts { start -= skipped }
    bases = shown.size()
  }

  Axis { contig_starts, region, bases, cells: min(bases, pixels), pixels }
}

pub fn Axis.position(self, place: Place) -> Int { @contig_starts[place.contig] + place.offset }

// Whether any of these bases are on the axis.
pub fn Axis.shows(self, stretch: Stretch) -> Bool {
  -stretch.length < @position(stretch.start) < @bases
}

pub fn Axis.cell_of(self, position: Int) -> Int { (position * @cells).floor_div(@bases) }

// The first position that's in this cell.
pub fn Axis.cell_start(self, cell: Size) -> Size { (cell * @bases).ceil_div(@cells) }

pub fn Axis.cell_at_pixel(self, pixel: Int) -> Int { (pixel * @cells).floor_div(@pixels) }

// The first pixel that shows this position. The end of the axis is just past the last pixel.
pub fn Axis.pixel_of(self, position: Int) -> Int { @first_pixel(@cell_of(position)) }

fn Axis.first_pixel(self, cell: Int) -> Int { (cell * @pixels).ceil_div(@cells) }

// The pixels from `start` up to `end`.
pub data Span { start: Int, end: Int }

pub fn Span.size(self) -> Int { @end - @start }

pub fn Span.covers(self, other: Span) -> Bool { @start <= other.start and other.end <= @end }

// The pixels of these bases, including any that are past the ends of the axis.
pub fn Axis.span_of(self, stretch: Stretch) -> Span {
  require stretch.length > 0

  // A pixel is in the span just if its cell is one of those from the first base's to the last's.
  claim every pixel in 0..@pixels {
    (result.start <= pixel < result.end)
      == (@cell_of(@position(stretch.start))
        <= @cell_at_pixel(pixel)
        <= @cell_of(@position(stretch.start) + stretch.length - 1))
  }

  claim @cell_at_pixel(result.start) == @cell_of(@position(stretch.start))
  claim @cell_at_pixel(result.end - 1) == @cell_of(@position(stretch.start) + stretch.length - 1)

  first = @position(stretch.start)
  Span { start: @pixel_of(first), end: @first_pixel(@cell_of(first + stretch.length - 1) + 1) }
}
