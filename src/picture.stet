// Draws the plot. Its x axis runs to the right and its y axis runs down.
import shading { Rgb }
import ./bands
import ./canvas { Canvas, Rect }
import ./contigs { Contig, Place }
import ./dots { Dots }
import ./genes { Gene }
import ./labels
import ./legend { Legend }
import ./margins
import ./palette
import ./search { Criteria }

const margin = margins.size

// The room to the right of the plot, which the last position's label may reach into.
const padding = 32
const legend_gap = 14

pub fn draw(contigs: [Contig], genes: [Gene], criteria: Criteria, dots: Dots) -> Canvas {
  axis = dots.axis
  legend = Legend(criteria, axis.bases, not genes.is_empty(), axis.pixels)
  legend_top = margin + axis.pixels + legend_gap
  width = margin + max(axis.pixels, legend.width()) + padding
  var canvas = Canvas(width, legend_top + legend.height() + legend_gap, palette.paper)
  draw_grid(edit canvas, contigs, dots)
  draw_dots(edit canvas, dots)
  bands.draw(edit canvas, axis, genes)
  labels.draw(edit canvas, axis, contigs)
  legend.draw(edit canvas, margin, legend_top)
  canvas
}

// Lines between contigs that are narrower than this would merge, and turn the plot gray.
const ruled_pixels = 4

// Draws a frame around the plot, and a line where each contig starts.
fn draw_grid(edit canvas: Canvas, contigs: [Contig], dots: Dots) {
  axis = dots.axis
  for contig in 1..contigs.size {
    wider = max(contigs[contig - 1].bases.size, contigs[contig].bases.size)
    if wider * axis.pixels < ruled_pixels * axis.bases { continue }
    at = margin + axis.pixel_of(axis.position(Place { contig, offset: 0 }))
    canvas.fill(Rect { left: at, top: margin, width: 1, height: axis.pixels }, palette.rule)
    canvas.fill(Rect { left: margin, top: at, width: axis.pixels, height: 1 }, palette.rule)
  }

  for at in [margin - 1, margin + axis.pixels] {
    canvas.fill(Rect { left: at, top: margin - 1, width: 1, height: axis.pixels + 2 }, palette.ink)
    canvas.fill(Rect { left: margin - 1, top: at, width: axis.pixels + 2, height: 1 }, palette.ink)
  }
}

// How strongly a pixel shows each strand's hue, from 0 to 1.
data Shade { forward: F32 = 0, reverse: F32 = 0 }

// Even one dot in a cell of millions of pairs has to be visible.
const faintest: F32 = 0.7

// Each pixel lends this much of its shade to its neighbors, so that a short repeat is more than a
// speck.
const halo: F32 = 0.65

fn draw_dots(edit canvas: Canvas, dots: Dots) {
  side = dots.axis.pixels
  shades = List.filled_by(side * side, at => shade_at(dots, at % side, at / side))
  for y in 0..side {
    for x in 0..side {
      var shade = shades[y * side + x]
      if shade == Shade {} { shade = halo_at(shades, side, x, y) }
      if shade == Shade {} { continue }
      canvas.paint(margin + x, margin + y, shade.hue(), max(shade.forward, shade.reverse))
    }
  }
}

fn shade_at(dots: Dots, x: Size, y: Size) -> Shade {
  axis = dots.axis
  counts = dots.in_cell(axis.cell_at_pixel(x), axis.cell_at_pixel(y))
  full = F32(axis.bases) / F32(axis.cells)
  Shade { forward: strength(counts.forward, full), reverse: strength(counts.reverse, full) }
}

// Reaches 1 at `full` dots, which is as many as a run leaves when it crosses a whole cell.
fn strength(count: Size, full: F32) -> F32 {
  if count == 0 { return 0 }
  shading.mix(faintest, 1, shading.saturate(shading.ln(F32(count) + 1) / shading.ln(full + 1)))
}

fn halo_at(shades: [Shade], side: Size, x: Size, y: Size) -> Shade {
  var shade = Shade {}
  for near_y in max(y - 1, 0)..min(y + 2, side) {
    for near_x in max(x - 1, 0)..min(x + 2, side) {
      near = shades[near_y * side + near_x]
      weight = if near_x == x or near_y == y { halo } else { halo * halo }
      shade.forward = max(shade.forward, near.forward * weight)
      shade.reverse = max(shade.reverse, near.reverse * weight)
    }
  }

  shade
}

fn Shade.hue(self) -> Rgb {
  palette.forward_match.mix(palette.reverse_match, @reverse / (@forward + @reverse))
}
