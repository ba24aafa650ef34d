import ./contigs { Place }
import ./dots { Counts }
import ./kmer
import ./model
import ./samples { assembly, at }

test "lists the longest first, and ties in order of position" {
  contigs = assembly(["GATTACANCCCTGAG", "CTCAGGGNGATTACA", "GATTA"])
  found = of(contigs, Criteria { k: 5, minimum: 0 }, 3, 16)
  expect found.longest == [
    Run { x: at(0, 0), y: at(1, 8), length: 7, strand: :forward },
    Run { x: at(0, 8), y: at(1, 0), length: 7, strand: :reverse },
    Run { x: at(0, 0), y: at(2, 0), length: 5, strand: :forward },
  ]

  expect (found.forward_runs, found.reverse_runs) == (3, 1)
}

type Top = Int where 0 <= it <= 12

test "no run that's left out is longer than one that's listed" (
  steps: [model.Step; 6],
  seed: u8,
  top: Top,
) {
  sequences = model.grown(steps, seed)
  found = of(assembly(sequences), Criteria { k: 4, minimum: 5 }, top, 16)
  expected =
    model.expected_runs(sequences, 4, 5).filter(run => run.x != run.y or run.strand == :reverse)
  expect found.longest.map(run => run.length)
    == expected.map(run => run.length).sorted().reversed().first_items(top)
  expect found.longest.all(
    run => expected.has(run) and found.longest.count(other => other == run) == 1
  )
  expect found.forward_runs == expected.count(run => run.strand == :forward)
  expect found.reverse_runs == expected.count(run => run.strand == :reverse)
}

type Minimum = Int where 0 <= it <= 80
type SmallSide = Int where 16 <= it <= 100

test "each cell has just the model's dots" (
  steps: [model.Step; 6],
  seed: u8,
  k: kmer.Length,
  minimum: Minimum,
  side: SmallSide,
) {
  sequences = model.grown(steps, seed)
  cells = min(side, sequences.join("").size)
  var expected = List.filled(cells, List.filled(cells, Counts {}))
  for line in model.lines_of_dots(sequences, k, minimum) {
    for dot in line {
      edit counts = expected[cell_of(sequences, dot.y, cells)][cell_of(sequences, dot.x, cells)]
      if dot.strand == :forward { counts.forward += 1 } else { counts.reverse += 1 }
    }
  }

  found = of(assembly(sequences), Criteria { k, minimum }, 0, side)
  for row in 0..cells {
    expect List.filled_by(cells, column => found.dots.in_cell(column, row)) == expected[row]
  }
}

fn cell_of(sequences: [Text], place: Place, cells: Size) -> Size {
  position = sequences[..place.contig].sum(letters => letters.size) + place.offset
  position * cells / sequences.sum(letters => letters.size)
}
