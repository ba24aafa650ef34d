import ./dots { Dots }
import ./picture
import ./samples { assembly }
import ./search { Criteria }
import ./viewer { expect_labels, labels_beside }

test "ticks are at round positions" {
  expect tick_step(Axis(assembly(["A".repeat(10)]), 1000)) == 1
  expect tick_step(Axis(assembly(["A".repeat(2000)]), 700)) == 200
  expect tick_step(Axis(assembly(["A".repeat(2001)]), 700)) == 500
  expect position_text(1500, 500) == "1,500"
  expect position_text(3000, 1000) == "3 kb"
  expect position_text(3_000_000, 1_000_000) == "3 Mb"
  expect position_text(1_500_000, 500_000) == "1,500 kb"
  expect position_text(4_000_000, 2_000_000) == "4 Mb"
}

// One pixel for each base.
fn picture_of(contigs: [(Str, Int)]) -> Canvas {
  named = contigs.map(((name, size)) => Contig { name, bases: List.filled(size, 4) })
  viewer.picture_of(named, [], contigs.sum(contig => contig.1))
}

test "positions start again with each contig" {
  canvas = picture_of([("a", 150), ("b", 250)])
  edge = each(Edge.all)
  marks = viewer.beside(canvas, edge, 37, 0, 400)
  expect List.filled_by(400, at => at).filter(at => marks[at] != '.') == [99, 249, 349]
  expect_labels(labels_beside(canvas, edge, 41, viewer.small), [
    ("100", 99),
    ("100", 249),
    ("200", 349),
  ])
}

test "a contig's last base has a tick if its position is round" {
  canvas = picture_of([("a", 100), ("b", 100)])
  expect_labels(labels_beside(canvas, each(Edge.all), 41, viewer.small), [
    ("100", 99),
    ("100", 199),
  ])
}

test "each contig has its own name, at the middle of a bar along it" {
  canvas = picture_of([("chr", 60), ("empty", 0), ("pX", 40), ("scaffold_17", 100)])
  edge = each(Edge.all)
  expect viewer.beside(canvas, edge, 56, 0, 200)
    == [58, 38, 98].map(size => ".{"#".repeat(size)}.").join("")
  expect_labels(labels_beside(canvas, edge, 61, viewer.large), [("chr", 30), ("pX", 80)])
  expect_labels(labels_beside(canvas, edge, 66, viewer.small), [("scaffold_17", 150)])
}

test "a name that's too long for its contig is shortened, or left out" {
  canvas = picture_of([("scaffold_17", 50), ("scaffold_18", 20), ("é1", 20)])
  expect_labels(labels_beside(canvas, each(Edge.all), 66, viewer.small), [
    ("scaffo..", 25),
    ("?1", 80),
  ])
}

// A picture of these positions of c2, which count from 1. Its bases are never looked at, so it can
// be longer than a test could hold.
fn zoomed(first: Size, last: Size, side: Size) -> Canvas {
  contigs = assembly(["NNNNNNN", "N", "NNN"])
  axis = Axis(contigs, side, Region { contig: 1, start: first - 1, end: last })
  picture.draw(contigs, [], Criteria { k: 8, minimum: 0 }, Dots(axis))
}

test "a region's ticks are at its contig's round positions, and only its contig is named" {
  canvas = zoomed(690_000, 920_000, 400)
  edge = each(Edge.all)
  expect_labels(labels_beside(canvas, edge, 41, viewer.small), [
    ("700 kb", 17),
    ("750 kb", 104),
    ("800 kb", 191),
    ("850 kb", 278),
    ("900 kb", 365),
  ])

  expect viewer.beside(canvas, edge, 56, -10, 410)
    == "{".".repeat(11)}{"#".repeat(398)}{".".repeat(11)}"
  expect_labels(labels_beside(canvas, edge, 61, viewer.large), [("c2", 200)])
}

test "a region's first and last bases may have ticks, and those just outside it don't" {
  edge = each(Edge.all)
  expect_labels(labels_beside(zoomed(1100, 1300, 201), edge, 41, viewer.small), [
    ("1,100", 0),
    ("1,200", 100),
    ("1,300", 200),
  ])

  expect_labels(labels_beside(zoomed(1101, 1299, 199), edge, 41, viewer.small), [("1,200", 99)])
  expect_labels(labels_beside(zoomed(80, 80, 100), edge, 41, viewer.small), [("80", 50)])
}

test "positions of ten digits are whole and apart, even at the picture's edge" {
  canvas = zoomed(1_234_567_001, 1_234_568_000, 700)
  expect_labels(labels_beside(canvas, each(Edge.all), 41, viewer.small), [
    ("1,234,567,200", 139),
    ("1,234,567,400", 279),
    ("1,234,567,600", 419),
    ("1,234,567,800", 559),
    ("1,234,568,000", 699),
  ])
}

test "long positions are more than a space apart, so that two don't read as one" {
  (first, last, expected) = each(
    (999_999_993, 1_000_000_010, "1,000,000,000|1,000,000,010"),
    (123_456_001, 123_456_125, "123,456,050|123,456,100"),
    (123_456_001, 123_456_083, "123,456,050"),
  )
  labels = labels_beside(zoomed(first, last, 300), each(Edge.all), 41, viewer.small)
  expect labels.map(label => label.text).join("|") == expected
}

type RegionBases = Int where 1 <= it <= 30_000

test "wherever a region starts, each tick is at the position that its label gives" (
  start: u32,
  size: RegionBases,
) {
  side = 300
  canvas = zoomed(Int(start) + 1, Int(start) + size, side)
  edge = each(Edge.all)
  marks = viewer.beside(canvas, edge, 37, 0, side)
  ticks = List.filled_by(side, at => at).filter(at => marks[at] != '.')
  labels = labels_beside(canvas, edge, 41, viewer.small)
  expect ticks.size == labels.size and not ticks.is_empty()
  for index, label in labels {
    digits = label.text.replace(",", "").replace(" kb", "000")
    offset = (digits.to_int() else panic("{label.text} isn't a position")) - 1 - start
    expect 0 <= offset < size
    expect offset * side / size <= ticks[index] <= ((offset + 1) * side).ceil_div(size)
    expect (label.middle - ticks[index]).abs() <= 1
  }
}
