// A run is an unbroken line of dots: two stretches that match base for base, as far as they can.
import ./contigs { Base, Contig, Place, Strand, Stretch, unknown }

// x and y are the lowest places of the two stretches, and the length is in bases. On the reverse
// strand, x's first base pairs with y's last.
pub data Run { x: Place, y: Place, length: Size, strand: Strand }

pub fn Run.x_stretch(self) -> Stretch { Stretch { start: @x, length: @length } }

pub fn Run.y_stretch(self) -> Stretch { Stretch { start: @y, length: @length } }

pub fn Run.diagonal(self) -> Int { @x.offset - @y.offset }

// Whether this is just a stretch matching itself, on the plot's main diagonal.
pub fn Run.is_trivial(self) -> Bool { @strand == :forward and @x == @y }

pub spec fn Run.is_inside(self, contigs: [Contig]) -> Bool {
  @x.contig < contigs.size
    and @y.contig < contigs.size
    and @x.offset + @length <= contigs[@x.contig].bases.size
    and @y.offset + @length <= contigs[@y.contig].bases.size
}

// The offset in y's contig that's opposite this offset in x's.
pub spec fn Run.opposite(self, x_offset: Int) -> Int {
  match @strand {
    :forward => @y.offset + (x_offset - @x.offset)
    :reverse => @y.offset + @length - 1 - (x_offset - @x.offset)
  }
}

// Whether x and y are the run's first pair of bases, on its strand.
pub spec fn Run.starts_with(self, x: Place, y: Place, strand: Strand) -> Bool {
  @strand == strand and @x == x and @y.contig == y.contig and @opposite(x.offset) == y.offset
}

spec fn is_pair(x: Int, y: Int, strand: Strand) -> Bool {
  0 <= x <= 3 and y == if strand == :forward { x } else { 3 - x }
}

// Whether both contigs have a known base on the run's line at this offset, and the two match.
pub spec fn Run.matches_at(self, contigs: [Contig], x_offset: Int) -> Bool {
  if not @is_inside(contigs) { return false }
  xs = contigs[@x.contig].bases
  ys = contigs[@y.contig].bases
  y_offset = @opposite(x_offset)
  0 <= x_offset < xs.size
    and 0 <= y_offset < ys.size
    and is_pair(xs[x_offset], ys[y_offset], @strand)
}

pub spec fn Run.is_match(self, contigs: [Contig]) -> Bool {
  @is_inside(contigs) and every at in @x.offset..@x.offset + @length { @matches_at(contigs, at) }
}

// Whether `part` pairs some of the bases that this run pairs, and no others.
pub spec fn Run.has_part(self, part: Run) -> Bool {
  part.strand == @strand
    and part.x.contig == @x.contig
    and part.y.contig == @y.contig
    and @x.offset <= part.x.offset
    and part.x.offset + part.length <= @x.offset + @length
    and part.opposite(part.x.offset) == @opposite(part.x.offset)
}

// Every base matches, and neither end could go any further.
pub spec fn Run.is_whole_match(self, contigs: [Contig]) -> Bool {
  @is_inside(contigs)
    and (every at in @x.offset..@x.offset + @length { @matches_at(contigs, at) })
    and not @matches_at(contigs, @x.offset - 1)
    and not @matches_at(contigs, @x.offset + @length)
}

// The run whose first pair of bases is x and y, or none if those are partway along one. It has no
// length if they don't match.
pub fn starting_at(contigs: [Contig], x: Place, y: Place, strand: Strand) -> Run? {
  require x.contig < contigs.size, x.offset < contigs[x.contig].bases.size
  require y.contig < contigs.size, y.offset < contigs[y.contig].bases.size

  claim if result is some(run) { run.is_whole_match(contigs) }
  claim if result is some(run) { run.starts_with(x, y, strand) }

  // No run is refused, or given as another.
  claim every run: Run {
    if run.is_whole_match(contigs) and run.length > 0 and run.starts_with(x, y, strand) {
      result == run
    }
  }

  xs = contigs[x.contig].bases
  ys = contigs[y.contig].bases
  match strand {
    :forward => {
      if x.offset > 0 and y.offset > 0 and is_same(xs[x.offset - 1], ys[y.offset - 1]) {
        return none
      }

      Run { x, y, length: repeated_length(xs[x.offset..], ys[y.offset..]), strand }
    }
    :reverse => {
      y_end = y.offset + 1
      if x.offset > 0 and y_end < ys.size and is_complement(xs[x.offset - 1], ys[y_end]) {
        return none
      }

      length = inverted_length(xs[x.offset..], ys[..y_end])
      Run { x, y: Place { contig: y.contig, offset: y_end - length }, length, strand }
    }
  }
}

// The whole run that this is a part of.
pub fn Run.extended(self, contigs: [Contig]) -> Run {
  claim result.has_part(self)
  claim if @is_match(contigs) { result.is_whole_match(contigs) }

  xs = contigs[@x.contig].bases
  ys = contigs[@y.contig].bases
  (x_before, x_after) = (xs[..@x.offset], xs[@x.offset + @length..])
  (y_before, y_after) = (ys[..@y.offset], ys[@y.offset + @length..])

  // These are the bases that x gains on each side.
  (low, high) = match @strand {
    :forward => (repeated_length_back(x_before, y_before), repeated_length(x_after, y_after))
    :reverse => (inverted_length(y_after, x_before), inverted_length(x_after, y_before))
  }

  Run {
    x: Place { ..@x, offset: @x.offset - low },
    y: Place { ..@y, offset: @y.offset - if @strand == :forward { low } else { high } },
    length: low + @length + high,
    strand: @strand,
  }
}

fn is_same(x: Base, y: Base) -> Bool { (x == y) & (x != unknown) }

fn is_complement(x: Base, y: Base) -> Bool { x + y == 3 }

// A tandem repeat has thousands of long runs, so bases are compared this many at a time.
const block = 64

// How far the two agree, from their starts.
simd fn repeated_length(xs: [Base], ys: [Base]) -> Size {
  claim result <= min(xs.size, ys.size)
  claim every i in 0..result { is_same(xs[i], ys[i]) }
  claim result == min(xs.size, ys.size) or not is_same(xs[result], ys[result])

  limit = min(xs.size, ys.size)
  var length = 0
  while length + block <= limit {
    these = xs[length..length + block]
    those = ys[length..length + block]
    var differences: u8 = 0
    for i in 0..block { differences |= u8(not is_same(these[i], those[i])) }
    if differences != 0 { break }
    length += block
  }

  while length < limit and is_same(xs[length], ys[length]) { length += 1 }
  length
}

// How far the two agree, from their ends.
simd fn repeated_length_back(xs: [Base], ys: [Base]) -> Size {
  claim result <= min(xs.size, ys.size)
  claim every i in 0..result { is_same(xs[xs.size - 1 - i], ys[ys.size - 1 - i]) }
  claim result == min(xs.size, ys.size)
    or not is_same(xs[xs.size - 1 - result], ys[ys.size - 1 - result])

  limit = min(xs.size, ys.size)
  var length = 0
  while length + block <= limit {
    these = xs[xs.size - length - block..xs.size - length]
    those = ys[ys.size - length - block..ys.size - length]
    var differences: u8 = 0
    for i in 0..block { differences |= u8(not is_same(these[i], those[i])) }
    if differences != 0 { break }
    length += block
  }

  while length < limit and is_same(xs[xs.size - 1 - length], ys[ys.size - 1 - length]) {
    length += 1
  }

  length
}

// How far xs, from its start, is the complement of ys, from its end.
simd fn inverted_length(xs: [Base], ys: [Base]) -> Size {
  claim result <= min(xs.size, ys.size)
  claim every i in 0..result { is_complement(xs[i], ys[ys.size - 1 - i]) }
  claim result == min(xs.size, ys.size) or not is_complement(xs[result], ys[ys.size - 1 - result])

  limit = min(xs.size, ys.size)
  var length = 0
  while length + block <= limit {
    these = xs[length..length + block]
    those = ys[ys.size - length - block..ys.size - length]
    var differences: u8 = 0
    for i in 0..block {
      differences |= u8(not is_complement(these[i], those[block - 1 - i]))
    }

    if differences != 0 { break }
    length += block
  }

  while length < limit and is_complement(xs[length], ys[ys.size - 1 - length]) { length += 1 }
  length
}

// Only one whole match passes through a pair of bases. So however the minimum changes the search,
// it can't trim a run or shift its diagonal.
pub proof fn a_run_never_shifts(contigs: [Contig], a: Run, b: Run, x_offset: Int) {
  require a.is_whole_match(contigs), b.is_whole_match(contigs)
  require a.strand == b.strand, a.x.contig == b.x.contig, a.y.contig == b.y.contig
  require a.x.offset <= x_offset < a.x.offset + a.length
  require b.x.offset <= x_offset < b.x.offset + b.length
  require a.opposite(x_offset) == b.opposite(x_offset)

  claim a == b and a.diagonal() == b.diagonal()
}
