// Draws the plot. Its x axis runs to the right and its y axis runs down.
import shading
import ./bands
import ./canvas { Canvas, Rect }
import ./contigs { Contig, Place }
import ./dots { Dots }
import ./genes { Gene }
import ./labels
import ./legend { Legend }
import ./margins
import ./palette
import ./search { Criteria }

const margin = margins.size
const legend_gap = 14

pub fn draw(contigs: [Contig], genes: [Gene], criteria: Criteria, dots: Dots) -> Canvas {
  axis = dots.axis
  shown = genes.filter(gene => gene.pieces().any(piece => axis.shows(piece)))
  range = axis.region.map(region => region.text_in(contigs))
  legend = Legend(criteria, axis.bases, shown, axis.pixels, range)
  legend_top = margin + axis.pixels + legend_gap

  // The last position's label may reach past the plot's right side.
  padding = max(32, labels.position_width(axis) / 2)
  width = margin + max(axis.pixels, legend.width()) + padding
  var canvas = Canvas(width, legend_top + legend.height() + legend_gap, palette.paper)
  draw_grid(edit canvas, contigs, dots)
  draw_dots(edit canvas, dots)
  bands.draw(edit canvas, axis, shown)
  labels.draw(edit canvas, axis, contigs)
  legend.draw(edit canvas, margin, legend_top)
  canvas
}

// Lines between contigs that are narrower than this would merge, and turn the plot gray.
const ruled_pixels = 4

// Draws a frame around the plot, and a line where each contig starts, unless it shows a region.
fn draw_grid(edit canvas: Canvas, contigs: [Contig], dots: Dots) {
  axis = dots.axis
  for contig in 1..contigs.size {
    wider = max(contigs[contig - 1].bases.size, contigs[contig].bases.size)
    if axis.region is not none or wider * axis.pixels < ruled_pixels * axis.bases { continue }
    at = margin + axis.pixel_of(axis.position(Place { contig, offset: 0 }))
    canvas.fill(Rect { left: at, top: margin, width: 1, height: axis.pixels }, palette.rule)
    canvas.fill(Rect { left: margin, top: at, width: axis.pixels, height: 1 }, palette.rule)
  }

  for at in [margin - 1, margin + axis.pixels] {
    canvas.fill(Rect { left: at, top: margin - 1, width: 1, height: axis.pixels + 2 }, palette.ink)
    canvas.fill(Rect { left: margin - 1, top: at, width: axis.pixels + 2, height: 1 }, palette.ink)
  }
}

// `reverse_share` is the part of a cell's hue that's for reverse-complement matches.
data Shade { opacity: F32 = 0, reverse_share: F32 = 0 }

// How much one dot shows: its opacity if it's alone in its cell, and its share of the hue however
// many dots the other strand has there.
data Faintest { opacity: F32, share: F32 }

// In a clear plot one dot has to stand out, but in one that's crowded with chance matches, it has
// to fade so that the real repeats do.
fn Faintest.new(crowding: F32) -> Faintest {
  fade = shading.smoothstep(0.005, 0.1, crowding)
  Faintest { opacity: shading.mix(0.7, 0.15, fade), share: shading.mix(0.3, 0.05, fade) }
}

// Each pixel lends this much of its opacity to its neighbors, so that a short repeat is more than a
// speck.
const halo: F32 = 0.65

fn draw_dots(edit canvas: Canvas, dots: Dots) {
  side = dots.axis.pixels
  faintest = Faintest(dots.crowding())
  shades = List.filled_by(side * side, at => shade_at(dots, faintest, at % side, at / side))
  for y in 0..side {
    row = dots.axis.cell_at_pixel(y)
    for x in 0..side {
      // A pixel's own dots go over a neighbor's halo, which would otherwise hide them.
      own = shades[y * side + x]
      strongest = strongest_near(shades, side, x, y)
      if strongest.opacity > own.opacity { paint_shade(edit canvas, x, y, strongest) }
      if own.opacity > 0 { paint_shade(edit canvas, x, y, own) }

      // Gray that showed through a dot or a halo would dull its hue.
      if strongest.opacity == 0
          and dots.axis.cell_at_pixel(x) == row
          and dots.on_diagonal(row) > 0 {
        canvas.paint(margin + x, margin + y, palette.self_match)
      }
    }
  }
}

fn paint_shade(edit canvas: Canvas, x: Size, y: Size, shade: Shade) {
  canvas.paint(margin + x, margin + y, palette.match_hue(shade.reverse_share), shade.opacity)
}

// A cell is opaque once it has as many dots as a run leaves when it crosses the whole of it.
fn shade_at(dots: Dots, faintest: Faintest, x: Size, y: Size) -> Shade {
  axis = dots.axis
  counts = dots.in_cell(axis.cell_at_pixel(x), axis.cell_at_pixel(y))
  if counts.forward + counts.reverse == 0 { return Shade {} }
  total = F32(counts.forward + counts.reverse)
  fullness = shading.ln(total + 1) / shading.ln(F32(axis.bases) / F32(axis.cells) + 1)
  share = F32(counts.reverse) / total
  is_mixed = counts.forward > 0 and counts.reverse > 0
  Shade {
    opacity: shading.mix(faintest.opacity, 1, shading.saturate(fullness)),
    reverse_share: if is_mixed { share.clamp(faintest.share, 1 - faintest.share) } else { share },
  }
}

// The pixel's own shade, or a neighbor's halo if that's stronger.
fn strongest_near(shades: [Shade], side: Size, x: Size, y: Size) -> Shade {
  var strongest = shades[y * side + x]
  for near_y in max(y - 1, 0)..min(y + 2, side) {
    for near_x in max(x - 1, 0)..min(x + 2, side) {
      near = shades[near_y * side + near_x]
      opacity = near.opacity * if near_x == x or near_y == y { halo } else { halo * halo }
      if opacity > strongest.opacity { strongest = Shade { ..near, opacity } }
    }
  }

  strongest
}
