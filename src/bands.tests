import ./samples { assembly, at }

// One lane as text, with # for a pixel that's painted. The plot is 20 pixels wide.
fn sketch(sequences: [Text], genes: [Gene], edge: Edge, strand: Strand) -> Text {
  var canvas = Canvas(margins.size + 20, margins.size + 20, palette.paper), text = ""
  draw(edit canvas, Axis(assembly(sequences), 20), genes)
  track = tracks.first_where(track => track.strand == strand) else panic("a strand has no track")
  for pixel in 0..20 {
    area = edge.area(track.lane, pixel, pixel + 1)
    text.push(if canvas.pixel(area.left, area.top) == palette.paper { '.' } else { '#' })
  }

  text
}

test "a band is beside its gene's bases on both axes, in its strand's lane" {
  sequences: List<Text> = ["AAAA", "AAAAAA"]
  genes = [
    Gene { name: "", start: at(0, 1), length: 2, strand: :forward },
    Gene { name: "", start: at(1, 2), length: 4, strand: :reverse },
    Gene { name: "", start: at(1, 0), length: 1, strand: none },
  ]

  edge = each(Edge.all)
  expect sketch(sequences, genes, edge, :forward) == "..####..##.........."
  expect sketch(sequences, genes, edge, :reverse) == "........##..########"
}

test "a gene that's much smaller than a pixel still shows" {
  genes = [Gene { name: "", start: at(0, 19_999), length: 1, strand: :forward }]
  expect sketch(["A".repeat(20_000)], genes, each(Edge.all), :forward) == "...................#"
}

test "a gene's bases are shared among the cells that it crosses" {
  genes = [Gene { name: "", start: at(0, 7), length: 15, strand: none }]
  expect covered_bases(Axis(assembly(["A".repeat(200)]), 20), genes)[..4] == [3, 10, 2, 0]
}

fn painted(genes: [Gene]) -> List<u8> {
  var canvas = Canvas(margins.size + 100, margins.size + 100, palette.paper)
  draw(edit canvas, Axis(assembly(["A".repeat(100)]), 100), genes)
  canvas.to_ppm()
}

test "a gene's name is written, and one that's inside it doesn't garble that" {
  outer = Gene { name: "outer", start: at(0, 10), length: 80, strand: :forward }
  inner = Gene { name: "inner", start: at(0, 30), length: 40, strand: :forward }
  expect painted([outer]) != painted([Gene { ..outer, name: "" }])
  expect painted([inner, outer]) == painted([outer])
}
