import ./dots { Counts }
import ./model
import ./samples { assembly, at }

test "lists the longest first, and ties in order of position" {
  contigs = assembly(["GATTACANCCCTGAG", "CTCAGGGNGATTACA", "GATTA"])
  found = of(contigs, Criteria { k: 5, minimum: 0 }, 3, 16)
  expect found.longest == [
    Run { x: at(0, 0), y: at(1, 8), length: 7, strand: :forward },
    Run { x: at(0, 8), y: at(1, 0), length: 7, strand: :reverse },
    Run { x: at(0, 0), y: at(2, 0), length: 5, strand: :forward },
  ]

  expect (found.forward_runs, found.reverse_runs) == (3, 1)
}

test "runs that start at the same x are listed by y, and then forward first" {
  // Each copy of this palindrome matches the others, and itself, on both strands.
  found = of(assembly(["GAATTCNGAATTC", "GAATTC"]), Criteria { k: 6, minimum: 0 }, 5, 16)
  expect found.longest.map(run => (run.x, run.y, run.strand)) == [
    (at(0, 0), at(0, 0), :reverse),
    (at(0, 0), at(0, 7), :forward),
    (at(0, 0), at(0, 7), :reverse),
    (at(0, 0), at(1, 0), :forward),
    (at(0, 0), at(1, 0), :reverse),
  ]
}

// Each sort keeps the order of its ties, so the last one counts most.
fn ranked(runs: [Run]) -> List<Run> {
  (runs.filter(run => run.strand == :forward) + runs.filter(run => run.strand == :reverse))
    .sorted_by(run => (run.y.contig, run.y.offset))
    .sorted_by(run => (run.x.contig, run.x.offset))
    .sorted_by(run => -run.length)
}

type Top = Int where 0 <= it <= 12

test "the list is the top of the model's ranking" (steps: [model.Step; 6], seed: u8, top: Top) {
  sequences = model.grown(steps, seed)
  found = of(assembly(sequences), Criteria { k: 4, minimum: 5 }, top, 16)
  expected = model.expected_repeats(sequences, 4, 5)
  expect found.longest == ranked(expected).first_items(top)
  expect found.forward_runs == expected.count(run => run.strand == :forward)
  expect found.reverse_runs == expected.count(run => run.strand == :reverse)
}

fn expect_the_models_dots(
  found: Dots,
  sequences: [Text],
  criteria: Criteria,
  side: Side,
  region: Region?,
) {
  cells = min(side, model.bases_shown(sequences, region))
  var expected = List.filled(cells, List.filled(cells, Counts {}))
  var on_diagonal = List.filled(cells, 0)
  for line in model.lines_of_dots(sequences, criteria.k, criteria.minimum) {
    for dot in line.filter(dot => dot.is_shown(region)) {
      column = model.cell_of(sequences, dot.x, cells, region)
      row = model.cell_of(sequences, dot.y, cells, region)
      if dot.is_self() {
        on_diagonal[column] += 1
      } else if dot.strand == :forward {
        expected[row][column].forward += 1
      } else {
        expected[row][column].reverse += 1
      }
    }
  }

  for row in 0..cells {
    expect List.filled_by(cells, column => found.in_cell(column, row)) == expected[row]
    expect found.on_diagonal(row) == on_diagonal[row]
  }
}

type Minimum = Int where 0 <= it <= 80
type SmallSide = Int where 16 <= it <= 100

test "each cell has just the model's dots" (
  steps: [model.Step; 6],
  seed: u8,
  k: kmer.Length,
  minimum: Minimum,
  side: SmallSide,
) {
  sequences = model.grown(steps, seed)
  criteria = Criteria { k, minimum }
  found = of(assembly(sequences), criteria, 0, side)
  expect_the_models_dots(found.dots, sequences, criteria, side, region: none)
}

type ShortKmer = Int where 2 <= it <= 16

test "a region's cells have just the model's dots, and its list is the top of their runs" (
  steps: [model.Step; 6],
  seed: u8,
  k: ShortKmer,
  minimum: Minimum,
  side: SmallSide,
  top: Top,
) {
  sequences = model.grown(steps, seed)
  region = model.some_region(sequences, seed)
  criteria = Criteria { k, minimum: minimum / 3 }
  found = of(assembly(sequences), criteria, top, side, region)
  expect_the_models_dots(found.dots, sequences, criteria, side, region)

  repeats = model.expected_repeats(sequences, k, criteria.minimum, region)
  expect found.longest == ranked(repeats).first_items(top)
  expect found.forward_runs == repeats.count(run => run.strand == :forward)
  expect found.reverse_runs == repeats.count(run => run.strand == :reverse)
}
