// Draws the genes as bands along both axes, in a lane for each strand.
import shading { Rgb }
import ./axis { Axis, Span }
import ./canvas { Canvas }
import ./contigs { Strand }
import ./font
import ./genes { Gene }
import ./margins { Edge, Lane }
import ./palette

data Track { strand: Strand?, lane: Lane, color: Rgb }

// A gene with no strand lies across both lanes, under the others.
const tracks = [
  Track { strand: none, lane: Lane { gap: 4, thickness: 28 }, color: palette.unstranded_gene },
  Track { strand: :forward, lane: Lane { gap: 19, thickness: 13 }, color: palette.forward_gene },
  Track { strand: :reverse, lane: Lane { gap: 4, thickness: 13 }, color: palette.reverse_gene },
]

// The opacity of a cell that genes only just touch.
const faintest: F32 = 0.4

// A gene that's at least this many pixels long has its ends marked, to set it off from the others.
const marked_pixels = 6

const name_style = font.Style { color: palette.paper, scale: 1 }

pub fn draw(edit canvas: Canvas, axis: Axis, genes: [Gene]) {
  for track in tracks {
    on_track = genes.filter(gene => gene.strand == track.strand)
    covered = covered_bases(axis, on_track)
    ends = on_track.filter(gene => is_marked(axis, gene)).flat_map(gene => end_pixels(axis, gene))
    end_color = track.color.mix(palette.ink, 0.6)
    for edge in Edge.all {
      for pixel in 0..axis.pixels {
        cell = axis.cell_at_pixel(pixel)
        if covered[cell] == 0 { continue }
        share = F32(covered[cell]) / F32(axis.cell_start(cell + 1) - axis.cell_start(cell))
        opacity = shading.mix(faintest, 1, shading.saturate(share))
        canvas.fill(edge.area(track.lane, pixel, pixel + 1), track.color, opacity)
      }

      for pixel in ends {
        canvas.fill(edge.area(track.lane, pixel, pixel + 1), end_color)
      }

      label(edit canvas, axis, edge, track.lane, on_track)
    }
  }
}

// The genes' bases in each cell. A base counts once for each gene that it's in.
fn covered_bases(axis: Axis, genes: [Gene]) -> List<Int> {
  var covered = List.filled(axis.cells, 0)
  for piece in genes.flat_map(gene => gene.pieces()) {
    start = axis.position(piece.start)
    end = start + piece.length
    for cell in axis.cell_of(start)..=axis.cell_of(end - 1) {
      covered[cell] += min(end, axis.cell_start(cell + 1)) - max(start, axis.cell_start(cell))
    }
  }

  covered
}

fn is_marked(axis: Axis, gene: Gene) -> Bool {
  marked_pixels <= gene.pieces().sum(piece => {
    start = axis.position(piece.start)
    axis.pixel_of(start + piece.length) - axis.pixel_of(start)
  })
}

fn spans_of(axis: Axis, gene: Gene) -> List<Span> {
  gene.pieces().map(piece => axis.span_of(piece.start, piece.length))
}

// The pixels of its first base and its last. Where a gene wraps, the origin is neither.
fn end_pixels(axis: Axis, gene: Gene) -> List<Int> {
  spans = spans_of(axis, gene)
  [spans[0].start, spans[spans.size - 1].end - 1]
}

// Writes each gene's name if there's room. A gene that overlaps an earlier one only gets the room
// that's left.
fn label(edit canvas: Canvas, axis: Axis, edge: Edge, lane: Lane, genes: [Gene]) {
  var free_from = 0
  pieces = genes.flat_map(gene => gene.pieces()
    .map(piece => Gene { ..gene, start: piece.start, length: piece.length }))
  for gene in pieces.sorted_by(gene => (gene.start, -gene.length)) {
    position = axis.position(gene.start)
    start = max(axis.pixel_of(position), free_from)
    end = axis.pixel_of(position + gene.length)
    if name_style.width_of(gene.name) > end - start - 4 { continue }
    free_from = end
    font.write(edit canvas, gene.name, name_style, edge.area(lane, start, end), edge.direction())
  }
}
