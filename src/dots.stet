// Counts the dots in each cell of the plot. A dot lies at the lowest base of each of its k-mers.
import ./axis { Axis }
import ./contigs { Strand }
import ./kmer
import ./runs { Run }

pub data Counts { forward: Size = 0, reverse: Size = 0 }

// The dots where a base just matches itself aren't repeats, so they're kept apart, in `diagonal`.
// A zoomed run crosses many more cells, so where each starts is worked out once, in `cell_starts`.
pub type Dots {
  pub readonly axis: Axis,
  cells: List<Counts>,
  diagonal: List<Size>,
  cell_starts: List<Size>,
}

pub fn Dots.new(take axis: Axis) -> Dots {
  cells = List.filled(axis.cells * axis.cells, Counts {})
  diagonal = List<Size>.filled(axis.cells, 0)
  cell_starts = List.filled_by(axis.cells + 1, cell => axis.cell_start(cell))
  Dots { axis, cells, diagonal, cell_starts }
}

pub fn Dots.in_cell(self, column: Size, row: Size) -> Counts { @cells[row * @axis.cells + column] }

// The main diagonal's dots in the cell that has this column and this row.
pub fn Dots.on_diagonal(self, cell: Size) -> Size { @diagonal[cell] }

// The share of the cells that have a repeat's dot, from 0 to 1.
pub fn Dots.crowding(self) -> F32 {
  F32(@cells.count(counts => counts != Counts {})) / F32(@cells.size)
}

// Adds as much of the run and its mirror image as is in the plot, a cell at a time.
pub fn Dots.add_run(edit self, run: Run, k: kmer.Length) {
  require run.length >= k

  // The main diagonal adds nothing to the counts that a pixel's shade and the crowding come from.
  claim if run.strand == :forward and run.x == run.y { @cells == old @cells }

  is_forward = run.strand == :forward
  dots = run.length - k + 1
  (from, to) = if @axis.region is some(region) { region.dots_of(run, k) } else { (0, dots) }
  var left = to - from, x = @axis.position(run.x) + from
  var y = @axis.position(run.y) + if is_forward { from } else { dots - 1 - from }
  var column = @axis.cell_of(x), row = @axis.cell_of(y)
  while left > 0 {
    x_room = @cell_starts[column + 1] - x
    y_room = if is_forward { @cell_starts[row + 1] - y } else { y - @cell_starts[row] + 1 }
    count = min(left, min(x_room, y_room))
    if run.is_trivial() {
      @diagonal[column] += count
    } else {
      @add(column, row, run.strand, count)
      if run.x != run.y { @add(row, column, run.strand, count) }  // Else it's its own mirror image.
    }

    left -= count
    x += count
    y += if is_forward { count } else { -count }
    if count == x_room { column += 1 }
    if count == y_room {
      row += if is_forward { 1 } else { -1 }
    }
  }
}

fn Dots.add(edit self, column: Size, row: Size, strand: Strand, count: Size) {
  edit counts = @cells[row * @axis.cells + column]
  match strand {
    :forward => counts.forward += count
    :reverse => counts.reverse += count
  }
}
