fn pack(codes: [Code]) -> Kmer {
  var kmer = Kmer.all_a(codes.size)
  for code in codes { kmer = kmer.slide(code) }
  kmer
}

fn pack_letters(letters: Str) -> Kmer {
  pack(letters.bytes.map(letter => Code("ACGT".find(letter) else panic("not a base"))))
}

test "packs two bits for each base" {
  expect pack_letters("ACGT").bits == U128 { low: 0b00_01_10_11 }
  expect pack_letters("T".repeat(64)).bits == u128.max_value
  expect pack_letters("G" + "A".repeat(32)).bits == U128 { high: 2 }
}

test "sliding forgets the first base" { expect pack_letters("TCG").slide(0) == pack_letters("CGA") }

test "the canonical value is the strand that's first in the alphabet" {
  expect pack_letters("GATTACA").reverse_complement() == pack_letters("TGTAATC")
  expect pack_letters("TGTAATC").canonical() == pack_letters("GATTACA").bits
  expect pack_letters("GAATTC").reverse_complement() == pack_letters("GAATTC")
}

test "agrees with reversing and complementing a list" (codes: [Code; 64], length: Length) {
  kmer = pack(codes[..length])
  other_strand = pack(codes[..length].reversed().map(code => Code(3 - code)))
  expect kmer.reverse_complement() == other_strand
  expect kmer.canonical() == other_strand.canonical()
}
