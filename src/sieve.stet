// Tells which values may have been added more than once, in four bytes for each. It never misses a
// repeat, and it lets through about one in a hundred of the other values.
import splitmix
import u128 { U128 }

// Two Bloom filters. All of a value's bits are in one bucket, so that it costs one cache miss.
pub type Sieve { buckets: List<Bucket> }
  claim @buckets.size > 0

data Bucket { once: u64 = 0, twice: u64 = 0 }

const values_per_bucket = 4

pub fn Sieve.new(expected_values: Size) -> Sieve {
  Sieve { buckets: List.filled(expected_values / values_per_bucket + 1, Bucket {}) }
}

// Whether the value may have been added.
pub spec fn Sieve.may_have(self, value: U128) -> Bool {
  (index, bits) = @locate(value)
  (@buckets[index].once & bits) == bits
}

pub fn Sieve.add(edit self, value: U128) {
  claim @may_have(value)
  claim if (old self).may_have(value) { @may_repeat(value) }

  // Nothing is forgotten.
  claim every other: U128 {
    if (old self).may_have(other) { @may_have(other) }
  }

  claim every other: U128 {
    if (old self).may_repeat(other) { @may_repeat(other) }
  }

  (index, bits) = @locate(value)
  edit bucket = @buckets[index]
  if (bucket.once & bits) == bits { bucket.twice |= bits }
  bucket.once |= bits
}

pub fn Sieve.may_repeat(self, value: U128) -> Bool {
  (index, bits) = @locate(value)
  (@buckets[index].twice & bits) == bits
}

// The hash's high bits choose the bucket, and its low bits choose three places within it.
fn Sieve.locate(self, value: U128) -> (Size, u64) {
  hash = splitmix.mix(splitmix.mix(value.high) ^ value.low)
  bits = bit(hash) | bit(hash >> 6) | bit(hash >> 12)
  (Size(hash.mul_high(u64(@buckets.size))), bits)
}

fn bit(hash: u64) -> u64 { u64(1) << Int(hash & 63) }
