import ./samples { assembly }
import ./viewer { expect_labels, labels_beside }

test "ticks are at round positions" {
  expect tick_step(Axis(assembly(["A".repeat(10)]), 1000)) == 1
  expect tick_step(Axis(assembly(["A".repeat(2000)]), 700)) == 200
  expect tick_step(Axis(assembly(["A".repeat(2001)]), 700)) == 500
  expect position_text(1500, 500) == "1,500"
  expect position_text(3000, 1000) == "3 kb"
  expect position_text(3_000_000, 1_000_000) == "3 Mb"
  expect position_text(1_500_000, 500_000) == "1,500 kb"
  expect position_text(4_000_000, 2_000_000) == "4 Mb"
}

// One pixel for each base.
fn picture_of(contigs: [(Str, Int)]) -> Canvas {
  named = contigs.map(((name, size)) => Contig { name, bases: List.filled(size, 4) })
  viewer.picture_of(named, [], contigs.sum(contig => contig.1))
}

test "positions start again with each contig" {
  canvas = picture_of([("a", 150), ("b", 250)])
  edge = each(Edge.all)
  marks = viewer.beside(canvas, edge, 37, 0, 400)
  expect List.filled_by(400, at => at).filter(at => marks[at] != '.') == [99, 249, 349]
  expect_labels(labels_beside(canvas, edge, 41, viewer.small), [
    ("100", 99),
    ("100", 249),
    ("200", 349),
  ])
}

test "a contig's last base has a tick if its position is round" {
  canvas = picture_of([("a", 100), ("b", 100)])
  expect_labels(labels_beside(canvas, each(Edge.all), 41, viewer.small), [
    ("100", 99),
    ("100", 199),
  ])
}

test "each contig has its own name, at the middle of a bar along it" {
  canvas = picture_of([("chr", 60), ("empty", 0), ("pX", 40), ("scaffold_17", 100)])
  edge = each(Edge.all)
  expect viewer.beside(canvas, edge, 56, 0, 200)
    == [58, 38, 98].map(size => ".{"#".repeat(size)}.").join("")
  expect_labels(labels_beside(canvas, edge, 61, viewer.large), [("chr", 30), ("pX", 80)])
  expect_labels(labels_beside(canvas, edge, 66, viewer.small), [("scaffold_17", 150)])
}

test "a name that's too long for its contig is shortened, or left out" {
  canvas = picture_of([("scaffold_17", 50), ("scaffold_18", 20), ("é1", 20)])
  expect_labels(labels_beside(canvas, each(Edge.all), 66, viewer.small), [
    ("scaffo..", 25),
    ("?1", 80),
  ])
}
