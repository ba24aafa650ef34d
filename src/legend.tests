test "the caption gives the shortest run that can be shown" {
  expect Legend(Criteria { k: 21, minimum: 0 }, 48_502, true, 1000).caption
    == "48,502 bases, k = 21, runs of at least 21 bases"
  expect Legend(Criteria { k: 21, minimum: 50 }, 1, true, 1000).caption
    == "1 base, k = 21, runs of at least 50 bases"
}

test "a legend stays within its own size" (
  criteria: Criteria,
  bases: Size,
  has_genes: Bool,
  room: u16,
) {
  legend = Legend(criteria, bases, has_genes, room)
  var canvas = Canvas(legend.width(), legend.height(), palette.paper)
  legend.draw(edit canvas, 0, 0)
  expect legend.width() <= room or legend.style.scale == 1
}
