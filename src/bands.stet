// Draws the genes as bands along both axes, in a lane for each strand.
import shading { Rgb }
import ./axis { Axis, Span }
import ./canvas { Canvas }
import ./contigs { Strand }
import ./font
import ./genes { Gene }
import ./margins { Edge, Lane }
import ./names { Band }
import ./palette

data Track { strand: Strand?, lane: Lane, color: Rgb }

// A gene with no strand lies across both lanes, under the others.
const tracks = [
  Track { strand: none, lane: Lane { gap: 4, thickness: 28 }, color: palette.unstranded_gene },
  Track { strand: :forward, lane: Lane { gap: 19, thickness: 13 }, color: palette.forward_gene },
  Track { strand: :reverse, lane: Lane { gap: 4, thickness: 13 }, color: palette.reverse_gene },
]

// The opacity of a cell that genes only just touch.
const faintest: F32 = 0.4

// A gene that's at least this many pixels long has its ends marked, to set it off from the others.
const marked_pixels = 6

pub fn draw(edit canvas: Canvas, axis: Axis, genes: [Gene]) {
  for track in tracks {
    on_track = genes.filter(gene => gene.strand == track.strand)
    covered = covered_bases(axis, on_track)
    ends = on_track.filter(gene => is_marked(axis, gene)).flat_map(gene => marks_of(axis, gene))
    end_color = track.color.mix(palette.ink, 0.6)
    for edge in Edge.all {
      for pixel in 0..axis.pixels {
        cell = axis.cell_at_pixel(pixel)
        if covered[cell] == 0 { continue }
        share = F32(covered[cell]) / F32(axis.cell_start(cell + 1) - axis.cell_start(cell))
        opacity = shading.mix(faintest, 1, shading.saturate(share))
        canvas.fill(edge.area(track.lane, pixel, pixel + 1), track.color, opacity)
      }

      for pixel in ends {
        canvas.fill(edge.area(track.lane, pixel, pixel + 1), end_color)
      }
    }
  }

  for label in names.place(genes.flat_map(gene => bands_of(axis, gene)), axis.pixels) {
    track = tracks.first_where(track => track.strand == label.lane) else panic("each has a track")
    for edge in Edge.all {
      area = edge.area(track.lane, label.span.start, label.span.end)
      font.write(edit canvas, label.text, names.style, area, edge.direction())
    }
  }
}

// The genes' bases in each cell. A base counts once for each gene that it's in.
fn covered_bases(axis: Axis, genes: [Gene]) -> List<Int> {
  var covered = List.filled(axis.cells, 0)
  for piece in genes.flat_map(gene => gene.pieces()) {
    if not axis.shows(piece) { continue }
    start = max(axis.position(piece.start), 0)
    end = min(axis.position(piece.start) + piece.length, axis.bases)
    for cell in axis.cell_of(start)..=axis.cell_of(end - 1) {
      covered[cell] += min(end, axis.cell_start(cell + 1)) - max(start, axis.cell_start(cell))
    }
  }

  covered
}

// All of the gene counts, even what's outside a region.
fn is_marked(axis: Axis, gene: Gene) -> Bool {
  marked_pixels <= gene.pieces().sum(piece => {
    start = axis.position(piece.start)
    axis.pixel_of(start + piece.length) - axis.pixel_of(start)
  })
}

fn spans_of(axis: Axis, gene: Gene) -> List<Span> {
  gene.pieces().map(piece => axis.span_of(piece))
}

// The pixels of its first base and its last. Where a gene wraps, the origin is neither.
fn end_pixels(axis: Axis, gene: Gene) -> List<Int> {
  spec first = axis.position(gene.start)
  spec last = if gene.past_origin == 0 {
    first + gene.length - 1
  } else {
    first - gene.start.offset + gene.past_origin - 1
  }

  claim result.size == 2
  claim axis.cell_at_pixel(result[0]) == axis.cell_of(first)
  claim axis.cell_at_pixel(result[1]) == axis.cell_of(last)

  spans = spans_of(axis, gene)
  [spans[0].start, spans[spans.size - 1].end - 1]
}

// An end that's outside a region has no mark, and nor does the place where the region cuts the
// gene.
fn marks_of(axis: Axis, gene: Gene) -> List<Int> {
  end_pixels(axis, gene).filter(pixel => 0 <= pixel < axis.pixels)
}

fn bands_of(axis: Axis, gene: Gene) -> List<Band> {
  spans_of(axis, gene).map(span => {
    Band { name: gene.name, strand: gene.strand, span, is_marked: is_marked(axis, gene) }
  })
}
