import random
import shading { Rgb }
import ./axis { Axis, Side }
import ./contigs { Strand }
import ./kmer
import ./model
import ./runs { Run }
import ./samples { assembly, at }
import ./survey
import ./viewer

fn plotted(sequences: [Text], k: kmer.Length, minimum: Size, side: Side) -> Canvas {
  contigs = assembly(sequences)
  criteria = Criteria { k, minimum }
  draw(contigs, [], criteria, survey.of(contigs, criteria, 0, side).dots)
}

fn Canvas.in_plot(self, x: Int, y: Int) -> Rgb { @pixel(viewer.corner + x, viewer.corner + y) }

fn looks_like(a: Rgb, b: Rgb) -> Bool { a.opaque().to_packed() == b.opaque().to_packed() }

fn is_blank(color: Rgb) -> Bool { color == palette.paper or looks_like(color, palette.rule) }

// The plot as text, with a sample from the middle of each base's square of pixels.
fn sketch(sequences: [Text], k: kmer.Length, minimum: Size) -> Text {
  bases = sequences.join("").size
  canvas = plotted(sequences, k, minimum, 5 * bases)
  marks = [
    (palette.paper, '.'),
    (palette.self_match, 'S'),
    (palette.forward_match, 'F'),
    (palette.reverse_match, 'R'),
    (palette.forward_match.mix(palette.reverse_match, 0.5), 'X'),
  ]

  var rows = List<Text>.filled(bases, "")
  for y in 0..bases {
    for x in 0..bases {
      color = canvas.in_plot(5 * x + 2, 5 * y + 2)
      rows[y].push_char(marks.first_where(mark => looks_like(mark.0, color))?.1 else '?')
    }
  }

  rows.join(" ")
}

test "repeats and inversions have their own hues, and a dot that's both has their blend" {
  expect sketch(["AAC", "AAC"], 2, 0) == "S..F.. .S..F. ...... F..S.. .F..S. ......"
  expect sketch(["AAC", "GTT"], 2, 0) == "S...R. .S.R.. ...... .R.S.. R...S. ......"
  expect sketch(["AT", "AT"], 2, 0) == "R.X. .... X.R. ...."
}

test "a stretch that's its own reverse complement is an inversion, on the main diagonal too" {
  expect sketch(["CATG"], 2, 0) == "S.R. .R.. R.S. ...."
}

test "the main diagonal breaks at an N, and obeys the minimum" {
  expect sketch(["AACNAG"], 2, 0) == "S..... .S.... ...... ...... ....S. ......"
  expect sketch(["AACNAG"], 2, 3) == "S..... .S.... ...... ...... ...... ......"
}

test "a suppressed run leaves the picture, and the others stay where they were" {
  expect sketch(["AACG", "GTT"], 3, 0) == "S...R.. .S..... ....... ....... R...S.. ....... ......."
  expect sketch(["AACG", "GTT"], 3, 4) == "S...... .S..... ....... ....... ....... ....... ......."
}

type TinySide = Int where 16 <= it <= 60

test "the model's dots are painted in their strands' hues, and nothing is far from one" (
  steps: [model.Step; 6],
  seed: u8,
  k: kmer.Length,
  minimum: u8,
  side: TinySide,
) {
  sequences = model.grown(steps, seed)
  cells = min(side, sequences.join("").size)
  var dotted = Set<(Int, Int, Strand)>(), on_diagonal = Set<(Int, Int)>()
  for line in model.lines_of_dots(sequences, k, minimum / 4) {
    for dot in line {
      (column, row) =
        (model.cell_of(sequences, dot.x, cells), model.cell_of(sequences, dot.y, cells))
      if dot.is_self() {
        on_diagonal.add((column, row))
      } else {
        dotted.add((column, row, dot.strand))
      }
    }
  }

  canvas = plotted(sequences, k, minimum / 4, side)
  for y in 0..side {
    for x in 0..side {
      near = Strand.all.filter(strand => [-1, 0, 1].any(dx => [-1, 0, 1].any(dy => {
        dotted.has((((x + dx) * cells).floor_div(side), ((y + dy) * cells).floor_div(side), strand))
      })))

      color = canvas.in_plot(x, y)
      is_gray = near.is_empty() and on_diagonal.has((x * cells / side, y * cells / side))
      expect looks_like(color, palette.self_match) == is_gray
      expect is_blank(color) == (near.is_empty() and not is_gray)
      if near == [:forward] { expect color.b > color.r }
      if near == [:reverse] { expect color.r > color.b }
    }
  }
}

test "the main diagonal is gray where it has a dot, and changes no pixel that a repeat colors" (
  steps: [model.Step; 6],
  seed: u8,
  k: kmer.Length,
  minimum: u8,
  side: TinySide,
) {
  sequences = model.grown(steps, seed)
  contigs = assembly(sequences)
  cells = min(side, sequences.join("").size)
  var repeats = Dots(Axis(contigs, side)), on_diagonal = Set<Int>()
  for run in model.expected_runs(sequences, k, minimum / 4) {
    if model.is_repeat(run) {
      repeats.add_run(run, k)
      continue
    }

    for offset in run.x.offset..=run.x.offset + run.length - k {
      on_diagonal.add(model.cell_of(sequences, at(run.x.contig, offset), cells))
    }
  }

  with_it = plotted(sequences, k, minimum / 4, side)
  without = draw(contigs, [], Criteria { k, minimum: minimum / 4 }, repeats)
  for y in 0..side {
    for x in 0..side {
      (column, row) = (x * cells / side, y * cells / side)
      if column == row and on_diagonal.has(row) and is_blank(without.in_plot(x, y)) {
        expect viewer.mark_at(with_it, viewer.corner + x, viewer.corner + y) == 'S'
      } else {
        expect with_it.in_plot(x, y) == without.in_plot(x, y)
      }
    }
  }
}

test "one shared k-mer in a long contig is still visible" {
  var rng = random.new(2)
  letters = model.random_letters(edit rng, 20_000)
  canvas = plotted([letters + model.reverse_complement(letters[5000..5032])], 32, 0, 100)
  for (x, y) in [(24, 99), (99, 24)] {
    color = canvas.in_plot(x, y)
    expect color.r > 0.7 and color.g < 0.4 and color.b < 0.4
  }

  expect canvas.in_plot(60, 20) == palette.paper
}

test "chance matches fade, so that an inversion stands out among them" {
  var rng = random.new(3)
  letters = model.random_letters(edit rng, 18_000)
  canvas = plotted([letters + model.reverse_complement(letters[4000..6000])], 9, 0, 100)
  inversion = canvas.in_plot(25, 94)
  expect inversion.r > 0.75 and inversion.g < 0.1 and inversion.b < 0.05
  background = List.filled_by(400, at => canvas.in_plot(60 + at % 20, 10 + at / 20))
  expect background.any(color => color != palette.paper)
  expect background.all(color => color.g > 0.5)
}

test "a faint inversion still shows beside a strong repeat, in a crowded plot" {
  // A pixel is 200 bases wide, and the long tandem repeat crowds the plot.
  var rng = random.new(4)
  first = model.random_letters(edit rng, 20) + model.random_letters(edit rng, 90).repeat(2)
  rest = model.random_letters(edit rng, 1780) + "AACCG".repeat(240)
  with_it = plotted([first + model.reverse_complement(first[..20]) + rest], 20, 0, 16)
  without = plotted([first + model.random_letters(edit rng, 20) + rest], 20, 0, 16)

  // This pixel is next to the duplication in `first`, which tints it blue. The inversion adds
  // orange.
  (shown, tinted) = (with_it.in_plot(1, 0), without.in_plot(1, 0))
  expect shown.r > tinted.r + 0.05 and shown.b < tinted.b - 0.05
}

test "a short inversion shows in a pixel that the main diagonal crosses" {
  // A pixel is 20,000 bases wide.
  var rng = random.new(6)
  letters = model.random_letters(edit rng, 19_968)
  rest = "N".repeat(15 * 20_000)
  with_it = plotted([letters + model.reverse_complement(letters[..32]), rest], 32, 0, 16)
  without = plotted([letters + model.random_letters(edit rng, 32), rest], 32, 0, 16)
  expect with_it.in_plot(0, 0).r > without.in_plot(0, 0).r + 0.1
}

// How much redder than blue a pixel is in the saved file, from -255 to 255.
fn warmth(color: Rgb) -> Int {
  [red, _, blue, _] = color.opaque().to_packed().le_bytes()
  Int(red) - Int(blue)
}

type PixelBases = Int where 1 <= it <= 5000
type Near = Int where 0 <= it <= 3

// A run between two offsets. If that would be the main diagonal, it's one base off it.
fn repeat_at(x: Size, y: Size, length: Size, strand: Strand) -> Run {
  Run { x: at(0, x), y: at(0, y + Int(x == y and strand == :forward)), length, strand }
}

// Each pile is a pixel's x and y, and a number of runs that cross the whole of it.
test "however many dots the other strand has, one dot moves its pixel toward its own hue" (
  strand: Strand,
  x: Near,
  y: Near,
  piles: [(Near, Near, u8); 12],
  pixel_bases: PixelBases,
) {
  // The piles crowd the smaller plot, where a lone dot is meant to be faint.
  (side, least_change) = each((16, 8), (80, 40))
  contigs = [Contig { name: "", bases: List.filled(side * pixel_bases, 0) }]
  criteria = Criteria { k: 1, minimum: 0 }
  other: Strand = if strand == :forward { :reverse } else { :forward }
  var dots = Dots(Axis(contigs, side))
  for (column, row, runs) in piles {
    pile = repeat_at(column * pixel_bases, row * pixel_bases, pixel_bases, other)
    for _ in 0..runs { dots.add_run(pile, 1) }
  }

  dot = repeat_at(x * pixel_bases, y * pixel_bases, 1, strand)
  dot_y = dot.y.offset / pixel_bases
  without = warmth(draw(contigs, [], criteria, dots).in_plot(x, dot_y))
  dots.add_run(dot, 1)
  change = warmth(draw(contigs, [], criteria, dots).in_plot(x, dot_y)) - without
  expect (if strand == :reverse { change } else { -change }) >= least_change
}

test "a pixel with more dots is darker, and tints its sides more than its corners" {
  var rng = random.new(5)
  letters = model.random_letters(edit rng, 4000)
  copies = [letters[400..420], letters[1200..1225], letters[2000..2059]].map(
    part => part.pad_end(200, 'N')
  )
  canvas = plotted([letters, copies.join(""), "N".repeat(200)], 20, 0, 120)
  expect canvas.in_plot(110, 50).g < canvas.in_plot(105, 30).g < canvas.in_plot(100, 10).g

  (center, side, corner) =
    (canvas.in_plot(105, 30), canvas.in_plot(104, 30), canvas.in_plot(104, 29))
  expect center.g < side.g < corner.g < 1
  expect canvas.in_plot(105, 31) == side
}

test "a frame goes all the way around the plot" {
  canvas = plotted(["N"], 2, 0, 16)
  for y in -2..18 {
    for x in -2..18 {
      is_frame = min(x, y) >= -1 and max(x, y) <= 16 and (min(x, y) == -1 or max(x, y) == 16)
      expect viewer.mark_at(canvas, viewer.corner + x, viewer.corner + y)
        == if is_frame { '#' } else { '.' }
    }
  }
}

test "a line marks where each contig starts" {
  canvas = plotted(["NNN", "N", ""], 2, 0, 40)
  expect looks_like(canvas.in_plot(30, 5), palette.rule)
    and looks_like(canvas.in_plot(5, 30), palette.rule)
  expect looks_like(canvas.in_plot(40, 5), palette.ink)
}

test "a crowd of tiny contigs has a line only at its edge" {
  canvas = plotted(["N".repeat(20)] + List<Text>.filled(20, "N"), 2, 0, 40)
  expect List.filled_by(40, x => x).filter(x => canvas.in_plot(x, 5) != palette.paper) == [20]
}

test "a contig needs four pixels to be ruled off from a narrower one" {
  canvas = plotted(["NNN", "NNN", "NNNN", "NNN", "NNN"], 2, 0, 16)
  expect List.filled_by(16, x => x).filter(x => canvas.in_plot(x, 1) != palette.paper) == [6, 10]
}

type SmallSide = Int where 16 <= it <= 150

// Painting outside the canvas panics.
test "any names and genes fit in the picture" (
  parts: [(Text, u8, u8, Strand?); 3],
  side: SmallSide,
) {
  var contigs = assembly(["A"]), genes = List<Gene>()
  for (name, size, offset, strand) in parts {
    if offset < size {
      start = Place { contig: contigs.size, offset }
      genes.push(Gene { name, start, length: size - offset, strand })
    }

    contigs.push(Contig { name, bases: List.filled(size, 0) })
  }

  criteria = Criteria { k: 64, minimum: 0 }
  canvas = draw(contigs, genes, criteria, survey.of(contigs, criteria, 0, side).dots)
  expect canvas.width > margin + side and canvas.height > margin + side
}
