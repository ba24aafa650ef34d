import ./block_model { Room, Row, RunCount, SmallGap }
import ./samples { at }

fn run_at(x: Size, y: Size, length: Size, strand: Strand = :forward) -> Run {
  Run { x: at(0, x), y: at(1, y), length, strand }
}

test "a base that's in two runs is matched once, and one between them isn't" {
  // They overlap by 5 on x and are 5 apart on y, so 35 + 40 of 35 + 45 bases are matched.
  expect of([run_at(25, 125, 20), run_at(10, 100, 20)], 5) == [
    Block {
      x: Stretch { start: at(0, 10), length: 35 },
      y: Stretch { start: at(1, 100), length: 45 },
      strand: :forward,
      runs: 2,
      matched: 93,
    },
  ]
}

test "a run that's inside another doesn't shorten their block" {
  found = of([run_at(0, 100, 50), run_at(45, 144, 3)], 6)
  expect found.map(block => (block.x.end().offset, block.y.end().offset, block.matched))
    == [(50, 150, 100)]
}

// Two runs side by side from the contigs' starts, and one that follows both from about `fork`.
fn forked(fork: Size, x: Size, y: Size, length: Size) -> List<Run> {
  [run_at(0, 1, fork - 1), run_at(1, 0, fork - 1), run_at(x, y, length)]
}

test "blocks that tie on length, starts and strand go by x_end, y_end, runs and matched" {
  runs = forked(10, 10, 10, 90)
    + forked(20, 21, 21, 79)
    + [run_at(0, 0, 100)]
    + forked(30, 31, 30, 69)
    + forked(40, 39, 40, 60)
  found = of(if each(false, true) { runs.reversed() } else { runs }, 2)
  expect found.map(block => (block.x.end().offset, block.y.end().offset, block.runs, block.matched))
    == [
      (99, 100, 3, 100),
      (100, 99, 3, 99),
      (100, 100, 1, 100),
      (100, 100, 3, 99),
      (100, 100, 3, 100),
    ]
}

fn Block.row(self) -> Row {
  Row {
    length: @length(),
    strand: @strand,
    x_contig: @x.start.contig,
    x_start: @x.start.offset + 1,
    x_end: @x.end().offset,
    y_contig: @y.start.contig,
    y_start: @y.start.offset + 1,
    y_end: @y.end().offset,
    runs: @runs,
    matched: @matched,
  }
}

test "the blocks and their order are the model's" (
  count: RunCount,
  room: Room,
  seed: u8,
  gap: SmallGap,
) {
  runs = block_model.scattered(count, room, seed)
  expect of(runs, gap).map(block => block.row()) == block_model.expected_rows(runs, gap)
}
