import ./samples { assembly, at }

fn shared(sequences: [Text], length: kmer.Length) -> List<List<(Place, Orientation)>> {
  seeds = sorted(assembly(sequences), length)
  shared_groups(seeds).map(group => group.map(seed => (seed.place, seed.orientation)))
}

test "no k-mer includes an unknown base" {
  contigs = assembly(["ACGNTTNACC"])
  found = Kmers(contigs[0].bases, 3).map(((offset, packed)) => (offset, packed.bits.low))
  expect found == [(0, 0b00_01_10), (7, 0b00_01_01)]
}

test "a k-mer is grouped with its copies and its reverse complements" {
  expect shared(["AACC", "GTTAAC"], 3)
    .has([(at(0, 0), :canonical), (at(1, 0), :flipped), (at(1, 3), :canonical)])
}

test "a k-mer that occurs once is left out, unless it's a palindrome" {
  expect shared(["AACC"], 3).is_empty()
  expect shared(["CGAATTCC"], 6) == [[(at(0, 1), :palindrome)]]
}

test "no k-mer spans two contigs" { expect shared(["AAC", "A", "AC"], 3).is_empty() }

test "k-mers of 64 bases that differ only in their first aren't grouped" {
  rest = "AAC".repeat(21)
  expect shared(["A" + rest, "C" + rest], 64).is_empty()
  expect shared(["C" + rest, "C" + rest], 64).size == 1
}
