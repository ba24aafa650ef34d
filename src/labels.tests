import ./samples { assembly }

test "ticks are at round positions" {
  expect tick_step(Axis(assembly(["A".repeat(10)]), 1000)) == 1
  expect tick_step(Axis(assembly(["A".repeat(2000)]), 700)) == 200
  expect tick_step(Axis(assembly(["A".repeat(2001)]), 700)) == 500
  expect position_text(1500, 500) == "1,500"
  expect position_text(1_500_000, 500_000) == "1,500 kb"
  expect position_text(4_000_000, 2_000_000) == "4 Mb"
}

test "positions start again with each contig" {
  contigs = assembly(["A".repeat(150), "A".repeat(250)])
  var canvas = Canvas(margins.size + 450, margins.size + 450, palette.paper)
  draw(edit canvas, Axis(contigs, 400), contigs)
  edge = each(Edge.all)
  ticks = List.filled_by(400, at => at).filter(at => {
    area = edge.area(tick_lane, at, at + 1)
    canvas.pixel(area.left, area.top) != palette.paper
  })

  expect ticks == [99, 249, 349]
}
