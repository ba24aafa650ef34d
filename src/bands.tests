import random
import ./model
import ./regions { Region }
import ./samples { assembly, at, genes_in }
import ./viewer

// One lane of the picture as text, with # for a pixel that's painted. The plot is 20 pixels wide.
fn sketch(sequences: [Text], genes: [Gene], edge: Edge, strand: Strand) -> Text {
  canvas = viewer.picture_of(assembly(sequences), genes, 20)
  var text = ""
  for mark in viewer.beside(canvas, edge, if strand == :forward { 25 } else { 10 }, 0, 20).bytes {
    text.push(if mark == '.' { '.' } else { '#' })
  }

  text
}

test "a band is beside its gene's bases on both axes, in its strand's lane" {
  sequences: List<Text> = ["AAAA", "AAAAAA"]
  genes = [
    Gene { name: "", start: at(0, 1), length: 2, strand: :forward },
    Gene { name: "", start: at(1, 2), length: 4, strand: :reverse },
    Gene { name: "", start: at(1, 0), length: 1, strand: none },
  ]

  edge = each(Edge.all)
  expect sketch(sequences, genes, edge, :forward) == "..####..##.........."
  expect sketch(sequences, genes, edge, :reverse) == "........##..########"
}

test "genes are green on +, ochre on - and gray with no strand, all the way across their lanes" {
  genes = [
    Gene { name: "", start: at(0, 0), length: 2, strand: :forward },
    Gene { name: "", start: at(0, 3), length: 2, strand: :reverse },
    Gene { name: "", start: at(0, 6), length: 3, strand: none },
    Gene { name: "", start: at(0, 8), length: 2, strand: :forward },
  ]

  canvas = viewer.picture_of(assembly(["N".repeat(16)]), genes, 16)
  edge = each(Edge.all)
  for gap in 1..35 {
    expect viewer.beside(canvas, edge, gap, -2, 12) == match gap {
      4..=16 => ".....YY.UUU..."
      17..=18 => "........UUU..."
      19..=31 => "..GG....UUGG.."
      else => ".............."
    }
  }
}

test "the ends of a gene are marked if it's six pixels long, to set it off from the next" {
  genes = [
    Gene { name: "", start: at(0, 0), length: 6, strand: :forward },
    Gene { name: "", start: at(0, 6), length: 7, strand: :forward },
    Gene { name: "", start: at(0, 14), length: 5, strand: :forward },
  ]

  canvas = viewer.picture_of(assembly(["N".repeat(20)]), genes, 20)
  expect viewer.beside(canvas, each(Edge.all), 25, 0, 20) == "gGGGGggGGGGGg.GGGGG."
}

// Each base has three pixels.
fn overlapping_genes() -> Canvas {
  contigs = assembly(["N".repeat(200), "N".repeat(100)])
  lines: List<Text> = [
    "c1|10|120|alpha|0|+",
    "c1|60|160|beta|0|+",
    "c1|70|90|nested|0|+",
    "c1|100|190|gamma|0|.",
  ]

  viewer.picture_of(contigs, genes_in(contigs, lines), 900)
}

fn pixels_with(mark: u8, marks: Str) -> List<Int> {
  List.filled_by(marks.size, pixel => pixel).filter(pixel => marks[pixel] == mark)
}

test "genes that overlap each have both of their ends marked" {
  canvas = overlapping_genes()
  edge = each(Edge.all)
  expect pixels_with('g', viewer.beside(canvas, edge, 31, 0, 900)) == [30, 180, 210, 269, 359, 479]
  expect pixels_with('u', viewer.beside(canvas, edge, 4, 0, 900)) == [300, 569]
}

test "a gene that crosses the origin is marked at its own ends, and not at its contig's" {
  contigs = assembly(["N".repeat(20)])
  (range, expected) = each(("13|28", "GGGGGGGg....gGGGGGGG"), ("18|23", "GGg..............gGG"))
  genes = genes_in(contigs, ["c1|.|gene|{range}|.|+|.|Is_circular=true"])
  expect viewer.beside(viewer.picture_of(contigs, genes, 20), each(Edge.all), 25, 0, 20) == expected
}

test "a gene that ends partway through a pixel is marked in that pixel" {
  genes = [Gene { name: "", start: at(0, 15), length: 74, strand: :forward }]
  canvas = viewer.picture_of(assembly(["N".repeat(200)]), genes, 20)
  expect viewer.beside(canvas, each(Edge.all), 25, 0, 20) == ".gGGGGGGg..........."
}

// A slow model of genes on two circular contigs of the same size. `start` counts from 0 within the
// contig, and the gene may wrap.
data Row { contig: Size, start: Size, length: Size, strand: Strand?, name: Text = "" }

type ContigBases = Int where 1 <= it <= 900
type SmallSide = Int where 16 <= it <= 200

data Scene { size: ContigBases, side: SmallSide, rows: List<Row>, region: Region? }

fn Scene.new(size: ContigBases, side: SmallSide, seed: u16, is_zoomed: Bool) -> Scene {
  var rng = random.new(seed), rows = List<Row>()
  strands: List<Strand?> = [none, :forward, :reverse]
  for _ in 0..1 + rng.below(8) {
    rows.push(Row {
      contig: rng.below(2),
      start: rng.below(size),
      length: 1 + rng.below(size),
      strand: strands[rng.below(3)],
    })
  }

  contig = rng.below(2)
  region = model.some_region_of(edit rng, contig, size)
  Scene { size, side, rows, region: if is_zoomed { region } else { none } }
}

fn Scene.picture(self) -> Canvas {
  contigs = assembly(["N".repeat(@size), "N".repeat(@size)])
  lines = @rows.map(row => {
    range = "{row.start + 1}|{row.start + row.length}"
    sign = row.strand?.sign else "."
    "c{row.contig + 1}|.|gene|{range}|.|{sign}|.|Name={row.name};Is_circular=true"
  })

  viewer.picture_of(contigs, genes_in(contigs, lines), @side, @region)
}

// The pixels that show a base, or that would if the plot went on past its edges.
fn Scene.pixels_of(self, position: Size) -> List<Int> {
  (first, bases) = match @region {
    some(region) => (region.contig * @size + region.start, region.end - region.start)
    none => (0, 2 * @size)
  }

  cells = min(@side, bases)
  cell = ((position - first) * cells).floor_div(bases)
  List
    .filled_by(@side / cells + 4, step => cell * @side / cells - 1 + step)
    .filter(pixel => (pixel * cells).floor_div(@side) == cell)
}

fn Scene.in_plot(self, pixels: [Int]) -> Set<Int> {
  Set.of(pixels.filter(pixel => 0 <= pixel < @side))
}

// The positions of a gene's bases, from its start.
fn Scene.bases_of(self, row: Row) -> List<Int> {
  List.filled_by(row.length, step => row.contig * @size + (row.start + step) % @size)
}

fn Scene.marked(self, strand: Strand?) -> Set<Int> {
  var marked = Set<Int>()
  for row in @rows.filter(row => row.strand == strand) {
    bases = @bases_of(row)
    if bases.sum(base => @pixels_of(base + 1)[0] - @pixels_of(base)[0]) < 6 { continue }
    marked.add(@pixels_of(bases[0])[0])
    marked.add(@pixels_of(bases[bases.size - 1]).reversed()[0])
  }

  @in_plot(marked.keys())
}

fn Scene.covered(self, strand: Strand?) -> Set<Int> {
  on_strand = @rows.filter(row => row.strand == strand)
  @in_plot(on_strand.flat_map(row => @bases_of(row)).flat_map(base => @pixels_of(base)))
}

test "the marks are the two ends of each gene of six pixels, and nothing else" (
  size: ContigBases,
  side: SmallSide,
  seed: u16,
) {
  scene = Scene(size, side, seed, is_zoomed: each(false, true))
  canvas = scene.picture()
  unstranded = scene.marked(none)
  for edge in Edge.all {
    expect Set.of(pixels_with('u', viewer.beside(canvas, edge, 17, 0, side))) == unstranded
    for (strand, gap, mark) in [(Strand.forward, 25, u8('g')), (Strand.reverse, 10, u8('y'))] {
      lane = viewer.beside(canvas, edge, gap, 0, side)
      expect Set.of(pixels_with(mark, lane)) == scene.marked(strand)
      expect Set.of(pixels_with('u', lane)) == unstranded.difference(scene.covered(strand))
    }
  }
}

test "a region's bands are beside the genes' bases that are in it, and nowhere else" (
  size: ContigBases,
  side: SmallSide,
  seed: u16,
) {
  scene = Scene(size, side, seed, is_zoomed: true)
  canvas = scene.picture()
  for edge in Edge.all {
    for (strand, gap) in [(Strand.forward, 25), (Strand.reverse, 10)] {
      blank = Set.of(pixels_with('.', viewer.beside(canvas, edge, gap, 0, side)))
      expect Set.of(List.filled_by(side, pixel => pixel)).difference(blank)
        == scene.covered(strand).union(scene.covered(none))
      expect viewer.beside(canvas, edge, gap, -3, 0) == "..."
      expect viewer.beside(canvas, edge, gap, side, side + 3) == "..."
    }
  }
}

test "a gene that a region cuts is marked just at its own ends, however little of it shows" {
  contigs = assembly(["N".repeat(100), "N".repeat(100)])
  (range, expected) = each(
    ("31|42", "Gg.................."),
    ("58|70", ".................gGG"),
    ("11|90", "GGGGGGGGGGGGGGGGGGGG"),
    ("41|60", "gGGGGGGGGGGGGGGGGGGg"),
    ("40|61", "GGGGGGGGGGGGGGGGGGGG"),
    ("11|40", "...................."),
    ("61|90", "...................."),
    ("56|143", "GGg............gGGGG"),
  )
  genes = genes_in(contigs, ["c2|.|gene|{range}|.|+|.|Is_circular=true", "c1|0|100|other|0|+"])
  canvas = viewer.picture_of(contigs, genes, 20, Region { contig: 1, start: 40, end: 60 })
  expect viewer.beside(canvas, each(Edge.all), 25, 0, 20) == expected
}

test "a gene that's much smaller than a pixel still shows" {
  genes = [Gene { name: "", start: at(0, 19_999), length: 1, strand: :forward }]
  expect sketch(["A".repeat(20_000)], genes, each(Edge.all), :forward) == "...................#"
}

test "a pixel is fainter if a gene covers less of it" {
  genes = [Gene { name: "", start: at(0, 9), length: 16, strand: :forward }]
  canvas = viewer.picture_of(assembly(["N".repeat(200)]), genes, 20)
  [tenth, whole, half] = [0, 1, 2].map(x => canvas.pixel(viewer.corner + x, viewer.corner - 25).r)
    else panic("there are three")
  expect whole < half < tenth < 1
}

test "a gene's bases are shared among the cells that it crosses" {
  genes = [Gene { name: "", start: at(0, 7), length: 15, strand: none }]
  expect covered_bases(Axis(assembly(["A".repeat(200)]), 20), genes)[..4] == [3, 10, 2, 0]
}

const white = viewer.Print { ink: '.', scale: 1 }

test "each gene has its own name on its band, if there's room" {
  genes = [
    Gene { name: "repA", start: at(1, 20), length: 30, strand: :forward },
    Gene { name: "dnaA", start: at(0, 0), length: 40, strand: :forward },
    Gene { name: "gyrB", start: at(0, 20), length: 30, strand: :reverse },
    Gene { name: "tnpA", start: at(1, 10), length: 26, strand: :reverse },
  ]

  canvas = viewer.picture_of(assembly(["N".repeat(50), "N".repeat(50)]), genes, 100)
  edge = each(Edge.all)
  viewer.expect_labels(viewer.labels_beside(canvas, edge, 21, white), [("dnaA", 20), ("repA", 85)])
  viewer.expect_labels(viewer.labels_beside(canvas, edge, 6, white), [("gyrB", 35)])
}

test "overlapping genes' names move to where nothing crosses them" {
  canvas = overlapping_genes()
  edge = each(Edge.all)
  viewer.expect_labels(viewer.labels_beside(canvas, edge, 21, white), [
    ("alpha", 105),
    ("nested", 240),
    ("beta", 420),
  ])

  viewer.expect_labels(viewer.labels_beside(canvas, edge, 6, white), [("gamma", 435)])
}

// A word in the bands. `gap` is its distance from the plot, and it's beside the pixels
// `start..end`.
data Word { text: Text, gap: Size, start: Int, end: Int }

// Those in the - lane, across the middle and in the + lane.
fn words_beside(canvas: Canvas, edge: Edge) -> List<Word> {
  var words = List<Word>()
  for gap in [6, 14, 21] {
    for label in viewer.labels_beside(canvas, edge, gap, white) {
      var start = label.middle - (6 * label.text.size - 1) / 2
      in_order = label.text.words().list()
      for text in if edge == :top { in_order } else { in_order.reversed() } {
        words.push(Word { text, gap, start, end: start + 6 * text.size - 1 })
        start += 6 * (text.size + 1)
      }
    }
  }

  words
}

fn Row.color(self) -> u8 {
  match @strand {
    :forward => 'G'
    :reverse => 'Y'
    none => 'U'
  }
}

// Whether a line of text there would have only the gene's plain color behind it.
fn Row.is_clear(self, canvas: Canvas, edge: Edge, gap: Size, start: Int, end: Int) -> Bool {
  List
    .filled_by(9, down => viewer.beside(canvas, edge, gap + down, start, end))
    .all(marks => marks.bytes.all(mark => mark == @color()))
}

// The pixels of each piece of a gene that are in the plot, without the piece's first and its last.
fn Scene.insides_of(self, row: Row) -> List<(Int, Int)> {
  bases = @bases_of(row)
  turn = min(row.length, @size - row.start)
  [bases[..turn], bases[turn..]].filter(piece => not piece.is_empty()).map(piece => {
    (first, last) = (@pixels_of(piece[0])[0], @pixels_of(piece[piece.size - 1]).reversed()[0])
    (max(first + 1, 0), min(last, @side))
  })
}

test "a name is whole, in its own gene and crossed by nothing, or else there's no room for it" (
  size: ContigBases,
  side: SmallSide,
  seed: u16,
  are_all_named: Bool,
) {
  var scene = Scene(size, side, seed, is_zoomed: each(false, true))
  unnamed = scene.picture()
  named = if are_all_named { scene.rows.size } else { 1 }
  for index in 0..named {
    scene.rows[index].name = "{Char(u8(65 + index))}".repeat(1 + index % 3)
  }

  canvas = scene.picture()
  edge = each(Edge.all)
  words = words_beside(canvas, edge)
  var erased = List.filled_by(35, gap => viewer.beside(canvas, edge, gap, 0, side).into_bytes())
  for row in scene.rows[..named] {
    insides = scene.insides_of(row)
    own = words.filter(word => word.text == row.name)
    for word in own {
      expect insides.any(((start, end)) => start < word.start and word.end < end)
      expect row.is_clear(unnamed, edge, word.gap, word.start - 1, word.end + 1)
      for edit marks in erased[word.gap..word.gap + 9] {
        for edit mark in marks[word.start..word.end] { mark = row.color() }
      }
    }

    if not own.is_empty() { continue }

    // A name needs a pixel to spare on each side, or a space if it's next to another name.
    needed = 6 * row.name.size - 1 + 2 * if are_all_named { 7 } else { 1 }
    for (start, end) in insides {
      for from in start..=end - needed {
        expect not [6, 21].any(gap => row.is_clear(canvas, edge, gap, from, from + needed))
      }
    }
  }

  // Nothing else was written, such as a part of a name.
  for gap, marks in erased {
    expect marks == viewer.beside(unnamed, edge, gap, 0, side).bytes
  }
}

// The names in the - lane, across the middle and in the + lane, on a contig of 100 bases and
// pixels.
fn names_shown(lines: [Text]) -> List<Text> {
  contigs = assembly(["N".repeat(100)])
  words = words_beside(viewer.picture_of(contigs, genes_in(contigs, lines), 100), :top)
  [6, 14, 21].map(gap => words.filter(word => word.gap == gap).map(word => word.text).join(" "))
}

test "a name goes where its gene is alone, even if an inner gene has more room" {
  contigs = assembly(["N".repeat(100)])
  canvas =
    viewer.picture_of(contigs, genes_in(contigs, ["c1|0|100|out|0|+", "c1|25|95|.|0|+"]), 100)
  viewer.expect_labels(viewer.labels_beside(canvas, each(Edge.all), 21, white), [("out", 12)])
}

test "names that need the same room share it, or else the inner gene has it" {
  expect names_shown(["c1|0|45|abc|0|+", "c1|0|45|def|0|+"]) == ["", "", "abc def"]
  expect names_shown(["c1|0|44|abc|0|+", "c1|0|44|def|0|+"]) == ["", "", "abc"]
  expect names_shown(["c1|0|50|outer|0|-", "c1|5|45|inner|0|-"]) == ["inner", "", ""]
}

test "a name that has only one place isn't crowded out by one that has two" {
  // The shorter gene would rather be named from 25 to 55, where the other has to be.
  lines: List<Text> = ["c1|0|55|two|0|+", "c1|0|25|.|0|+", "c1|25|85|one|0|+", "c1|65|75|.|0|+"]
  expect names_shown(lines) == ["", "", "two one"]
}

test "a gene with no strand is named across the middle, or in whichever lane is clear" {
  (forward, reverse_gene) = ("c1|0|100|.|0|+", "c1|0|100|.|0|-")
  expect names_shown(["c1|10|60|abc"]) == ["", "abc", ""]
  expect names_shown(["c1|10|60|abc", forward]) == ["abc", "", ""]
  expect names_shown(["c1|10|60|abc", reverse_gene]) == ["", "", "abc"]
  expect names_shown(["c1|10|60|abc", forward, reverse_gene]) == ["", "", ""]
  expect names_shown(["c1|10|35|abc", "c1|10|35|def"]) == ["def", "", "abc"]
}

test "a region names the genes that now have room, in the part of each that it shows" {
  contigs = assembly(["N".repeat(10_000)])
  genes =
    genes_in(contigs, ["c1|4900|5030|cut|0|+", "c1|5040|5080|whole|0|+", "c1|5090|5900|late|0|+"])
  edge = each(Edge.all)
  expect words_beside(viewer.picture_of(contigs, genes, 100), edge).is_empty()
  canvas = viewer.picture_of(contigs, genes, 100, Region { contig: 0, start: 5000, end: 5100 })
  viewer.expect_labels(viewer.labels_beside(canvas, edge, 21, white), [("cut", 14), ("whole", 60)])
}
