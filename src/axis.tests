import ./samples { assembly, at }

test "each contig starts where the last one ends" {
  axis = Axis(assembly(["ACG", "", "TTNA"]), 100)
  expect axis.position(at(2, 1)) == 4
  expect axis.bases == 7
}

type Bases = Int where 1 <= it <= 5000

test "every base is in a cell, and every cell has a pixel" (bases: Bases, pixels: Side) {
  axis = Axis(assembly(["A".repeat(bases)]), pixels)
  shown = Set.of(List.filled_by(pixels, pixel => axis.cell_at_pixel(pixel)))
  for position in 0..bases {
    cell = axis.cell_of(position)
    expect axis.cell_start(cell) <= position < axis.cell_start(cell + 1)
    expect shown.has(cell)
    expect axis.cell_at_pixel(axis.pixel_of(position)) == cell
  }
}

test "a region fills the axis, and the scale goes on past its ends" {
  axis = Axis(assembly(["ACG", "A".repeat(100)]), 20, Region { contig: 1, start: 30, end: 70 })
  expect axis.bases == 40
  expect [27, 29, 30, 31, 32, 69, 70].map(offset => axis.pixel_of(axis.position(at(1, offset))))
    == [-2, -1, 0, 0, 1, 19, 20]
}
