import random
import ./contigs { Strand }
import ./kmer
import ./model
import ./samples { assembly, at, in_order }

fn shown(sequences: [Text], region: Region, k: kmer.Length, minimum: Size) -> List<Run> {
  var found = List<Run>()
  contigs = assembly(sequences)
  Zoom(contigs, region, Criteria { k, minimum }).each_run(run => found.push(run))
  in_order(found)
}

fn repeats(letters: Str, start: Size, end: Size, k: kmer.Length, minimum: Size = 0) -> List<Run> {
  shown(["ACGT", letters], Region { contig: 1, start, end }, k, minimum)
    .filter(run => not run.is_trivial())
}

test "a run is whole if the region has any of its dots, and is left out if it has none" {
  letters = "CCGATTACAGNTGATTACAA"
  run = Run { x: at(1, 2), y: at(1, 12), length: 7, strand: :forward }
  expect repeats(letters, 0, 20, 5) == [run]
  expect repeats(letters, 2, 13, 5) == [run]
  expect repeats(letters, 4, 15, 5) == [run]
  expect repeats(letters, 0, 12, 5).is_empty()
  expect repeats(letters, 5, 20, 5).is_empty()

  // Some of each stretch is in this region, but not of parts that match each other.
  expect repeats(letters, 3, 13, 5).is_empty()
}

test "one dot of a long run is enough, whatever the minimum asks of the rest" {
  var rng = random.new(1)
  unit = model.random_letters(edit rng, 200)
  (other, strand, start, end) = each(
    (unit, Strand.forward, 0, 202),
    (unit, Strand.forward, 188, 390),
    (model.reverse_complement(unit), Strand.reverse, 188, 202),
  )
  expect repeats("{unit}N{other}", start, end, 12, 200)
    == [Run { x: at(1, 0), y: at(1, 201), length: 200, strand }]
  expect repeats("{unit}N{other}", start, end, 12, each(201, Size.largest())).is_empty()
  expect repeats("{unit}N{other}", start, end - 1, 12).is_empty()
}

fn expect_the_models_runs(sequences: [Text], region: Region, k: kmer.Length, minimum: Size) {
  expect shown(sequences, region, k, minimum)
    == in_order(model.expected_runs(sequences, k, minimum, region))
}

test "agrees with the model on every region of every short sequence" {
  for number in 0..3.pow(5) {
    var letters = ""
    for place in 0..5 { letters.push("ATN"[number / 3.pow(place) % 3]) }
    for end in 1..=5 {
      for start in 0..end {
        for (k, minimum) in [(1, 0), (1, 3), (2, 0), (2, 4), (3, 0)] {
          expect_the_models_runs(["AT", letters], Region { contig: 1, start, end }, k, minimum)
        }
      }
    }
  }
}

type Minimum = Int where 0 <= it <= 100

test "agrees with the model on assemblies full of repeats" (
  steps: [model.Step; 6],
  seed: u8,
  k: kmer.Length,
  minimum: Minimum,
) {
  sequences = model.grown(steps, seed)
  region = model.some_region(sequences, seed)
  expect_the_models_runs(sequences, region, k, minimum)
  expect_the_models_runs(sequences, region, 1 + k % 8, minimum / 4)
}
