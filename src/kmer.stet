// K-mers of up to 64 bases, packed at two bits for each base.
import u128 { U128 }

pub const max_length = 64

pub type Length = Int where 1 <= it <= max_length

// A, C, G and T are 0 to 3, so a base and its complement add up to 3.
pub type Code = u8 where it <= 3

// The last base is in the lowest two bits, so k-mers of one length sort alphabetically.
pub type Kmer { pub readonly length: Length, pub readonly bits: U128 }
  claim @bits.shr(2 * @length) == u128.zero

// The code of the base that's `index` places from the k-mer's start.
pub spec fn Kmer.code_at(self, index: Int) -> Int {
  if not (0 <= index < @length) { return 0 }
  code_from_end(@bits, @length - 1 - index)
}

spec fn code_from_end(bits: U128, index: Int) -> Int {
  if not (0 <= index < max_length) { return 0 }
  Int(bits.shr(2 * index).low & 3)
}

pub fn Kmer.all_a(length: Length) -> Kmer {
  claim result.length == length

  Kmer { length, bits: u128.zero }
}

// Drops the first base and adds one at the end.
pub fn Kmer.slide(self, code: Code) -> Kmer {
  claim result.length == @length
  claim result.code_at(@length - 1) == code
  claim every i in 0..63 {
    if i < @length - 1 { result.code_at(i) == @code_at(i + 1) }
  }

  mask = u128.max_value.shr(128 - 2 * @length)
  Kmer { length: @length, bits: @bits.shl(2).bit_or(U128 { low: code }).bit_and(mask) }
}

// Reverses the order of the 32 bases in a word.
fn reverse_bases(word: u64) -> u64 {
  pairs = ((word >> 2) & 0x3333_3333_3333_3333) | ((word & 0x3333_3333_3333_3333) <<% 2)
  bytes = ((pairs >> 4) & 0x0f0f_0f0f_0f0f_0f0f) | ((pairs & 0x0f0f_0f0f_0f0f_0f0f) <<% 4)
  bytes.swap_bytes()
}

pub fn Kmer.reverse_complement(self) -> Kmer {
  claim result.length == @length
  claim every i in 0..64 {
    if i < @length { result.code_at(i) == 3 - @code_at(@length - 1 - i) }
  }

  // Reversing all 64 places leaves the k-mer at the top, so it has to move back down.
  reversed = U128 { high: reverse_bases(~@bits.low), low: reverse_bases(~@bits.high) }
  Kmer { length: @length, bits: reversed.shr(128 - 2 * @length) }
}

// The value that stands for this k-mer on either strand.
pub fn Kmer.canonical(self) -> U128 {
  other = @reverse_complement().bits
  if other.less(@bits) { other } else { @bits }
}

pub proof fn same_bases_pack_alike(a: Kmer, b: Kmer) {
  require a.length == b.length
  require every i in 0..64 { a.code_at(i) == b.code_at(i) }

  claim a == b

  prove every i in 0..64 { code_from_end(a.bits, i) == code_from_end(b.bits, i) } by {
    unused_places_are_zero(a, i)
    unused_places_are_zero(b, i)  // So they also agree on the places above their first bases.
  }

  same_codes_are_same_bits(a.bits, b.bits)
}

proof fn unused_places_are_zero(kmer: Kmer, index: Int) {
  require 0 <= index < 64

  claim if index >= kmer.length { code_from_end(kmer.bits, index) == 0 }
}

proof fn same_codes_are_same_bits(a: U128, b: U128) {
  require every i in 0..64 { code_from_end(a, i) == code_from_end(b, i) }

  claim a == b by bits
}

pub proof fn reverse_complement_undoes_itself(kmer: Kmer) {
  claim kmer.reverse_complement().reverse_complement() == kmer

  same_bases_pack_alike(kmer.reverse_complement().reverse_complement(), kmer)
}

pub proof fn both_strands_share_a_canonical_value(kmer: Kmer) {
  claim kmer.reverse_complement().canonical() == kmer.canonical()

  reverse_complement_undoes_itself(kmer)
}

pub proof fn nothing_else_shares_a_canonical_value(a: Kmer, b: Kmer) {
  require a.length == b.length, a.canonical() == b.canonical()

  claim a == b or a == b.reverse_complement()

  reverse_complement_undoes_itself(a)
}
