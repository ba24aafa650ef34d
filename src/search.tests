import random
import ./model
import ./samples { assembly, at, in_order }

fn all_runs(sequences: [Text], k: kmer.Length, minimum: Size) -> List<Run> {
  var found = List<Run>()
  each_run(assembly(sequences), Criteria { k, minimum }, run => found.push(run))
  in_order(found)
}

fn expect_the_models_runs(sequences: [Text], k: kmer.Length, minimum: Size) {
  expect all_runs(sequences, k, minimum) == in_order(model.expected_runs(sequences, k, minimum))
}

test "finds a contig itself, a repeat and an inversion" {
  expect all_runs(["CGATTACAC", "TTGATTACAGNCTGTAAG"], 4, 5) == [
    Run { x: at(0, 0), y: at(0, 0), length: 9, strand: :forward },
    Run { x: at(0, 1), y: at(1, 2), length: 7, strand: :forward },
    Run { x: at(0, 3), y: at(1, 12), length: 5, strand: :reverse },
    Run { x: at(1, 0), y: at(1, 0), length: 10, strand: :forward },
    Run { x: at(1, 4), y: at(1, 11), length: 6, strand: :reverse },
    Run { x: at(1, 11), y: at(1, 11), length: 7, strand: :forward },
  ]
}

test "a palindrome is found once" {
  found = all_runs(["CGAATTCC"], each(3, 4, 5, 6), 0).filter(run => run.strand == :reverse)
  expect found == [Run { x: at(0, 1), y: at(0, 1), length: 6, strand: :reverse }]
}

test "a run of just the minimum is kept, and one base fewer isn't" {
  var rng = random.new(1)
  length = each(20, 63, 64, 65, 200)
  shared = model.random_letters(edit rng, length)
  other = each(shared, model.reverse_complement(shared))
  expect all_runs([shared, other], 12, length).count(run => run.x.contig != run.y.contig) == 1
  expect all_runs([shared, other], 12, length + 1).is_empty()
}

test "agrees with the model on every short sequence" {
  for number in 0..5.pow(5) {
    var letters = ""
    for place in 0..5 { letters.push("ACGTN"[number / 5.pow(place) % 5]) }
    for k in 1..=4 { expect_the_models_runs([letters, letters[1..3]], k, 0) }
  }
}

type Minimum = Int where 0 <= it <= 100

test "agrees with the model on assemblies full of repeats" (
  steps: [model.Step; 6],
  seed: u8,
  k: kmer.Length,
  minimum: Minimum,
) {
  expect_the_models_runs(model.grown(steps, seed), k, minimum)
}

test "raising the minimum only removes runs" (
  steps: [model.Step; 6],
  seed: u8,
  k: kmer.Length,
  minimum: Minimum,
) {
  sequences = model.grown(steps, seed)
  expect all_runs(sequences, k, minimum)
    == all_runs(sequences, k, 0).filter(run => run.length >= minimum)
}

type Unit = Int where 1 <= it <= 4
type LongMinimum = Int where 65 <= it <= 500

// The model is too slow for these. But a minimum of k leaves the search nothing to skip.
test "raising the minimum only removes runs of a satellite" (
  unit: Unit,
  minimum: LongMinimum,
  seed: u8,
) {
  var rng = random.new(seed), satellite = ""
  letters = model.random_letters(edit rng, unit).repeat(2400 / unit)
  for letter in letters.bytes {
    satellite.push(if rng.below(150) == 0 { "ACGTN"[rng.below(5)] } else { letter })
  }

  contigs = assembly([satellite, model.reverse_complement(satellite[rng.below(2400)..])])
  var long = List<Run>(), expected = Set<Run>()
  each_run(contigs, Criteria { k: 64, minimum }, run => long.push(run))
  each_run(contigs, Criteria { k: 64, minimum: 64 }, run => {
    if run.length >= minimum { expected.add(run) }
  })

  expect long.size == expected.size and Set.of(long) == expected
}
