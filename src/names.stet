// Finds room in the gene bands for the genes' names.
import ./axis { Span }
import ./contigs { Strand }
import ./font
import ./palette

pub const style = font.Style { color: palette.paper, scale: 1 }

// The clear pixels that a label needs on each side.
const padding = 1

// A piece of a gene as it's drawn. `is_marked` is whether the gene is long enough to show its ends.
// The span goes past the plot's edge if a region cuts the gene there.
pub data Band { name: Text, strand: Strand?, span: Span, is_marked: Bool }

// The lane is none for a label that's across the middle of both.
pub data Label { text: Text, lane: Strand?, span: Span }

// A part of a lane that nothing crosses, for the genes on `strand`. It's wholly inside or outside
// each of those that's marked. The names that share it are written side by side.
data Room { lane: Strand, strand: Strand?, span: Span, text: Text = "" }

fn Room.is_inside(self, band: Band) -> Bool { @strand == band.strand and band.span.covers(@span) }

fn Room.text_with(self, name: Str) -> Text {
  if @text.is_empty() { name } else { "{@text} {name}" }
}

// The pixels that would be left over.
fn Room.spare_with(self, name: Str) -> Int {
  @span.size() - style.width_of(@text_with(name)) - 2 * padding
}

pub fn place(bands: [Band], pixels: Size) -> List<Label> {
  var rooms = Strand.all.flat_map(lane => {
    rooms_in(lane, lane, bands, pixels) + rooms_in(lane, none, bands, pixels)
  })

  indexes = List.filled_by(rooms.size, index => index)
  var genes_over = List.filled(rooms.size, 0), waiting = List<(Band, List<Int>)>()
  for band in bands {
    if not band.is_marked { continue }
    inside = indexes.filter(index => rooms[index].is_inside(band))
    for index in inside { genes_over[index] += 1 }
    if band.name.is_empty() { continue }
    waiting.push((band, inside.filter(index => rooms[index].spare_with(band.name) >= 0)))
  }

  // The names with the least choice go first. Each goes where the fewest other genes are, so that
  // it's plain whose it is.
  waiting.sort_by(((band, choices)) => (choices.size, band.span.size()))
  for (band, choices) in waiting {
    best = choices
      .filter(index => rooms[index].spare_with(band.name) >= 0)
      .min_by(index => (genes_over[index], -rooms[index].spare_with(band.name)))
    if best is some(index) { rooms[index].text = rooms[index].text_with(band.name) }
  }

  rooms.filter(room => not room.text.is_empty()).map(room => room.label(rooms))
}

// Genes with no strand have room in both lanes, wherever the lane's own genes don't cover them.
fn rooms_in(lane: Strand, strand: Strand?, bands: [Band], pixels: Size) -> List<Room> {
  var is_crossed = List.filled(pixels, false)
  for band in bands {
    if band.strand == strand and band.is_marked {
      for mark in [band.span.start, band.span.end - 1] {
        if 0 <= mark < pixels { is_crossed[mark] = true }
      }
    } else if strand is none and band.strand == lane {
      for pixel in max(band.span.start, 0)..min(band.span.end, pixels) { is_crossed[pixel] = true }
    }
  }

  var rooms = List<Room>(), start = 0
  for end in 0..=pixels {
    if end < pixels and not is_crossed[end] { continue }
    if end > start { rooms.push(Room { lane, strand, span: Span { start, end } }) }
    start = end + 1
  }

  rooms
}

// A gene with no strand is named across the middle, if the other lane is clear there too.
fn Room.label(self, rooms: [Room]) -> Label {
  width = style.width_of(@text)
  start = @span.start + (@span.size() - width) / 2
  padded = Span { start: start - padding, end: start + width + padding }
  is_in_middle = @strand is none
    and rooms.any(
      other => other.strand is none and other.text.is_empty() and other.span.covers(padded)
    )
  Label {
    text: @text,
    lane: if is_in_middle { none } else { @lane },
    span: Span { start, end: start + width },
  }
}
