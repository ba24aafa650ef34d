// Labels both axes with the contigs' names, and with positions within each contig.
import ./axis { Axis }
import ./canvas { Canvas }
import ./contigs { Contig, Place }
import ./font { Style }
import ./margins { Edge, Lane }
import ./palette
import ./regions { Region }

const small = Style { color: palette.ink, scale: 1 }
const large = Style { color: palette.ink, scale: 2 }

const tick_lane = Lane { gap: 35, thickness: 5 }
const position_lane = Lane { gap: 40, thickness: 11 }
const bar_lane = Lane { gap: 55, thickness: 3 }
const name_lane = Lane { gap: 60, thickness: 20 }

// The most pixels that a region's position may need. Its labels can be far longer than a whole
// assembly's, since its ticks may be close together however far along its contig they are.
pub fn position_width(axis: Axis) -> Size {
  if axis.region is some(region) { small.width_of(region.end.with_commas()) } else { 0 }
}

// The fewest pixels between two ticks, which leaves more than a space between any two labels.
fn tick_spacing(axis: Axis) -> Size { max(70, position_width(axis) + 12) }

pub fn draw(edit canvas: Canvas, axis: Axis, contigs: [Contig]) {
  step = tick_step(axis)
  reach = tick_spacing(axis) / 2
  for edge in Edge.all {
    for part in parts_of(axis, contigs) {
      first = axis.position(Place { contig: part.contig, offset: 0 })
      start = axis.pixel_of(first + part.start)
      end = axis.pixel_of(first + part.end)
      draw_name(edit canvas, edge, contigs[part.contig].name, start, end)
      for number in (part.start + 1).round_up(step)..=part.end by step {
        // Positions count from 1, and a tick points at the middle of its base.
        at = (axis.pixel_of(first + number - 1) + axis.pixel_of(first + number)) / 2
        canvas.fill(edge.area(tick_lane, at, at + 1), palette.ink)
        area = edge.area(position_lane, at - reach, at + reach)
        font.write(edit canvas, position_text(number, step), small, area, edge.direction())
      }
    }
  }
}

// What the axis shows: its region, or else all of each contig that has any bases.
fn parts_of(axis: Axis, contigs: [Contig]) -> List<Region> {
  if axis.region is some(region) { return [region] }
  var parts = List<Region>()
  for index, contig in contigs {
    if contig.bases.is_empty() { continue }
    parts.push(Region { contig: index, start: 0, end: contig.bases.size })
  }

  parts
}

// Draws a bar along the contig, with as much of its name as there's room for.
fn draw_name(edit canvas: Canvas, edge: Edge, name: Str, start: Size, end: Size) {
  room = end - start - 2
  if room <= 0 { return }
  canvas.fill(edge.area(bar_lane, start + 1, end - 1), palette.ink)
  style = if large.width_of(name) <= room { large } else { small }
  text = style.fitted(name, room) else return
  font.write(edit canvas, text, style, edge.area(name_lane, start, end), edge.direction())
}

// The smallest of 1, 2, 5, 10, 20 and so on that keeps the ticks far enough apart.
fn tick_step(axis: Axis) -> Size {
  var power = 1
  loop {
    for step in [power, 2 * power, 5 * power] {
      if step * axis.pixels >= tick_spacing(axis) * axis.bases { return step }
    }

    power *= 10
  }
}

fn position_text(number: Size, step: Size) -> Text {
  if step >= 1_000_000 { return "{(number / 1_000_000).with_commas()} Mb" }
  if step >= 1000 { "{(number / 1000).with_commas()} kb" } else { number.with_commas() }
}
