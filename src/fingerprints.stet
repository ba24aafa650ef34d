// Gives a stretch of an assembly a number, in the same few steps however long it is. Stretches that
// read the same have the same number, and others almost never do.
part proofs/fingerprints

import ./contigs { Base, Contig, Strand, unknown }

// A fingerprint is a polynomial hash, so it can be worked out from the hashes of the two prefixes
// that end where its stretch starts and ends. One prefix's hash in every `stride` is kept.
const multiplier: u64 = 0x9e37_79b9_7f4a_7c15
const stride = 16

// These are for stretches of `length` bases. `shift` is the multiplier to that power.
pub type Fingerprints {
  contigs: [Contig],
  length: Size,
  shift: u64,
  forward: List<List<u64>>,
  reverse: List<List<u64>>,
}
  claim @shift == raised(@length)
  claim @forward.size == @contigs.size and @reverse.size == @contigs.size
  claim every index, contig in @contigs {
    are_kept(@forward[index], contig.bases, :forward)
      and are_kept(@reverse[index], contig.bases, :reverse)
  }

pub spec fn Fingerprints.are_for(self, contigs: [Contig], length: Int) -> Bool {
  @contigs == contigs and @length == length
}

pub fn Fingerprints.new(contigs: [Contig], length: Size) -> Fingerprints {
  claim result.are_for(contigs, length)

  Fingerprints {
    contigs,
    length,
    shift: multiplier_to(length),
    forward: contigs.map(contig => kept_hashes(contig.bases, :forward)),
    reverse: contigs.map(contig => kept_hashes(contig.bases, :reverse)),
  }
}

// Of the stretch that starts `from` bases along this strand. It's none if that leaves the contig.
pub fn Fingerprints.of(self, contig: Size, strand: Strand, from: Size) -> u64? {
  require contig < @contigs.size

  claim result == expected(@contigs[contig].bases, strand, from, @length)

  bases = @contigs[contig].bases
  if from + @length > bases.size { return none }
  kept = if strand == :forward { @forward[contig] } else { @reverse[contig] }
  proof a_prefix_cancels(bases, strand, from, @length)
  hash_before(bases, strand, kept, from + @length)
    -% hash_before(bases, strand, kept, from) *% @shift
}

fn kept_hashes(bases: [Base], strand: Strand) -> List<u64> {
  claim are_kept(result, bases, strand)

  var kept: List<u64> = [0], hash: u64 = 0
  for at in 0..bases.size {
    invariant hash == hash_of(bases, strand, 0, at)
    invariant kept.size == at / stride + 1 and are_kept(kept, bases, strand)

    hash = hash *% multiplier +% letter(bases, strand, at)
    if (at + 1) % stride == 0 { kept.push(hash) }
  }

  kept
}

fn hash_before(bases: [Base], strand: Strand, kept: [u64], end: Size) -> u64 {
  proved require are_kept(kept, bases, strand)
  claim result == hash_of(bases, strand, 0, end)

  var hash = kept[end / stride]
  for at in end / stride * stride..end { hash = hash *% multiplier +% letter(bases, strand, at) }
  hash
}

// An unknown base matches nothing, so each counts as a different letter.
fn letter(bases: [Base], strand: Strand, at: Size) -> u64 {
  claim result == letter_at(bases, strand, at)

  base = if strand == :forward { bases[at] } else { bases[bases.size - 1 - at] }
  if base == unknown { u64(unknown + at) } else if strand == :forward { base } else { 3 - base }
}

fn multiplier_to(exponent: Size) -> u64 {
  claim result == raised(exponent)

  if exponent == 0 { return 1 }
  half = multiplier_to(exponent / 2)
  proof exponents_add(exponent / 2, exponent / 2)
  if exponent % 2 == 0 { half *% half } else { half *% half *% multiplier }
}
