// Why a fingerprint depends only on the letters of its own stretch.
part of fingerprints

pub spec fn expected(bases: [Base], strand: Strand, from: Int, length: Int) -> u64? {
  if from + length > bases.size { none } else { hash_of(bases, strand, from, length) }
}

// The hash of `count` letters of a strand, worked out one letter at a time.
pub spec fn hash_of(bases: [Base], strand: Strand, from: Int, count: Int) -> u64 {
  if count <= 0 { return 0 }
  hash_of(bases, strand, from, count - 1) *% multiplier
    +% letter_at(bases, strand, from + count - 1)
}

// The known base that's `at` places along a strand, if there's one.
pub spec fn known_at(bases: [Base], strand: Strand, at: Int) -> Int? {
  if not (0 <= at < bases.size) { return none }
  base = bases[if strand == :forward { at } else { bases.size - 1 - at }]
  if base == unknown { none } else if strand == :forward { base } else { 3 - base }
}

spec fn letter_at(bases: [Base], strand: Strand, at: Int) -> u64 {
  u64.of(known_at(bases, strand, at) else unknown + at) else 0
}

spec fn raised(exponent: Int) -> u64 {
  if exponent <= 0 { 1 } else { raised(exponent - 1) *% multiplier }
}

spec fn are_kept(kept: [u64], bases: [Base], strand: Strand) -> Bool {
  every index in 0..kept.size { kept[index] == hash_of(bases, strand, 0, index * stride) }
}

proof fn regroup(a: u64, b: u64) {
  claim a *% (b *% multiplier) == (a *% b) *% multiplier

  wrapping_twice(a, b, multiplier)
  wrapping_twice(multiplier, a, b)
}

proof fn wrapping_twice(a: u64, b: u64, c: u64) {
  spec modulus = 1 << 64
  claim Int(a *% (b *% c)) == Int(a) * Int(b) * Int(c) % modulus
}

proof fn exponents_add(a: Int, b: Int) {
  require a >= 0, b >= 0
  decreases b

  claim raised(a + b) == raised(a) *% raised(b)

  if b > 0 {
    exponents_add(a, b - 1)
    regroup(raised(a), raised(b - 1))
  }
}

proof fn a_prefix_cancels(bases: [Base], strand: Strand, from: Int, count: Int) {
  require from >= 0, count >= 0
  decreases count

  claim hash_of(bases, strand, 0, from + count) -% hash_of(bases, strand, 0, from) *% raised(count)
    == hash_of(bases, strand, from, count)

  if count > 0 { a_prefix_cancels(bases, strand, from, count - 1) }
}

pub proof fn matches_hash_alike(
  xs: [Base],
  x: Int,
  ys: [Base],
  strand: Strand,
  y: Int,
  count: Int,
) {
  require every i in 0..count {
    known_at(xs, :forward, x + i) is not none
      and known_at(xs, :forward, x + i) == known_at(ys, strand, y + i)
  }

  decreases count

  claim hash_of(xs, :forward, x, count) == hash_of(ys, strand, y, count)

  if count > 0 { matches_hash_alike(xs, x, ys, strand, y, count - 1) }
}
