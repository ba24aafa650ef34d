// Gives a stretch of an assembly a number, in the same few steps however long it is. Stretches that
// read the same have the same number, and others almost never do.
import ./contigs { Base, Contig, Place, Strand, unknown }

// A fingerprint is a polynomial hash, so it can be worked out from the hashes of the two prefixes
// that end where its stretch starts and ends. One prefix's hash in every `stride` is kept.
const multiplier: u64 = 0x9e37_79b9_7f4a_7c15
const stride = 16

// These are for stretches of `length` bases. `shift` is the multiplier to that power.
pub type Fingerprints {
  contigs: [Contig],
  length: Size,
  shift: u64,
  forward: List<List<u64>>,
  reverse: List<List<u64>>,
}

pub spec fn Fingerprints.are_for(self, contigs: [Contig], length: Int) -> Bool {
  @contigs == contigs and @length == length
}

pub fn Fingerprints.new(contigs: [Contig], length: Size) -> Fingerprints {
  Fingerprints {
    contigs,
    length,
    shift: power(multiplier, length),
    forward: contigs.map(contig => kept_hashes(contig.bases, :forward)),
    reverse: contigs.map(contig => kept_hashes(contig.bases, :reverse)),
  }
}

// Of the stretch that starts `from` bases along this strand. It's none if that leaves the contig.
pub fn Fingerprints.of(self, contig: Size, strand: Strand, from: Size) -> u64? {
  bases = @contigs[contig].bases
  if from + @length > bases.size { return none }
  kept = if strand == :forward { @forward[contig] } else { @reverse[contig] }
  hash_before(bases, strand, kept, from + @length)
    -% hash_before(bases, strand, kept, from) *% @shift
}

fn kept_hashes(bases: [Base], strand: Strand) -> List<u64> {
  var kept: List<u64> = [0], hash: u64 = 0
  for at in 0..bases.size {
    hash = hash *% multiplier +% letter(bases, strand, at)
    if (at + 1) % stride == 0 { kept.push(hash) }
  }

  kept
}

fn hash_before(bases: [Base], strand: Strand, kept: [u64], end: Size) -> u64 {
  var hash = kept[end / stride]
  for at in end / stride * stride..end { hash = hash *% multiplier +% letter(bases, strand, at) }
  hash
}

// An unknown base matches nothing, so each counts as a different letter.
fn letter(bases: [Base], strand: Strand, at: Size) -> u64 {
  base = if strand == :forward { bases[at] } else { bases[bases.size - 1 - at] }
  if base == unknown { u64(unknown + at) } else if strand == :forward { base } else { 3 - base }
}

fn power(base: u64, exponent: Size) -> u64 {
  if exponent == 0 { return 1 }
  half = power(base, exponent / 2)
  if exponent % 2 == 0 { half *% half } else { half *% half *% base }
}
