import ./model
import ./samples { assembly, at }

test "lists the longest first, and ties in order of position" {
  contigs = assembly(["GATTACANCCCTGAG", "CTCAGGGNGATTACA", "GATTA"])
  expect of(contigs, Criteria { k: 5, minimum: 0 }, 3) == Survey {
    longest: [
      Run { x: at(0, 0), y: at(1, 8), length: 7, strand: :forward },
      Run { x: at(0, 8), y: at(1, 0), length: 7, strand: :reverse },
      Run { x: at(0, 0), y: at(2, 0), length: 5, strand: :forward },
    ],
    forward_runs: 3,
    reverse_runs: 1,
  }
}

type Top = Int where 0 <= it <= 12

test "no run that's left out is longer than one that's listed" (
  steps: [model.Step; 6],
  seed: u8,
  top: Top,
) {
  sequences = model.grown(steps, seed)
  found = of(assembly(sequences), Criteria { k: 4, minimum: 5 }, top)
  expected =
    model.expected_runs(sequences, 4, 5).filter(run => run.x != run.y or run.strand == :reverse)
  expect found.longest.map(run => run.length)
    == expected.map(run => run.length).sorted().reversed().first_items(top)
  expect found.longest.all(
    run => expected.has(run) and found.longest.count(other => other == run) == 1
  )
  expect found.forward_runs == expected.count(run => run.strand == :forward)
  expect found.reverse_runs == expected.count(run => run.strand == :reverse)
}
