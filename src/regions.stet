// The part of one contig that a zoom shows.
import ./contigs { Contig }
import ./kmer
import ./runs { Run }

// The offsets from `start` up to `end`, which count from 0.
pub data Region { contig: Size, start: Size, end: Size } where start < end

pub fn Region.size(self) -> Size { @end - @start }

// As a user would write it, such as "chr:690,000-920,000".
pub fn Region.text_in(self, contigs: [Contig]) -> Text {
  "{contigs[@contig].name}:{(@start + 1).with_commas()}-{@end.with_commas()}"
}

pub spec fn Region.is_inside(self, contigs: [Contig]) -> Bool {
  @contig < contigs.size and @end <= contigs[@contig].bases.size
}

// Whether the run has a dot this many steps along x, and it's in the region on both axes. A dot
// lies at the lowest base of each of its k-mers.
pub spec fn Region.has_dot(self, run: Run, k: Int, step: Int) -> Bool {
  x = run.x.offset + step
  y = min(run.opposite(x), run.opposite(x + k - 1))
  0 <= step <= run.length - k
    and run.x.contig == @contig
    and run.y.contig == @contig
    and @start <= x < @end
    and @start <= y < @end
}

pub spec fn Region.shows(self, run: Run, k: Int) -> Bool {
  any step in 0..run.length { @has_dot(run, k, step) }
}

// Which of the run's dots are in the region on both axes, counting along x from 0. They go from the
// first number up to the second, so there are none unless that's the greater.
pub fn Region.dots_of(self, run: Run, k: kmer.Length) -> (Int, Int) {
  claim every step: Int { (result.0 <= step < result.1) == @has_dot(run, k, step) }
  claim (result.0 < result.1) == @shows(run, k)

  if run.x.contig != @contig or run.y.contig != @contig { return (0, 0) }
  count = run.length - k + 1
  (y_from, y_to) = match run.strand {
    :forward => (@start - run.y.offset, @end - run.y.offset)
    :reverse => (run.y.offset + count - @end, run.y.offset + count - @start)
  }

  (max(0, max(@start - run.x.offset, y_from)), min(count, min(@end - run.x.offset, y_to)))
}

pub type Problem =
  | no_contig(Text)
  | empty_contig
  | not_a_range
  | starts_at_zero
  | starts_after_end
  | past_the_end(name: Text, size: Size)

pub fn Problem.message(self) -> Text {
  match self {
    :no_contig(name) => "the assembly has no contig named \"{name}\""
    :empty_contig => "the contig has no bases"
    :not_a_range => "expected two whole numbers after the last colon, as START-END"
    :starts_at_zero => "positions count from 1"
    :starts_after_end => "the start is after the end"
    :past_the_end(name, size) =>
      "it goes past the end of {name}, which has {size.with_noun("base", "bases")}"
  }
}

// Reads CONTIG or CONTIG:START-END, whose positions count from 1 and include both ends.
pub fn parse(text: Str, contigs: [Contig]) -> Region {
  claim if succeeds { result.is_inside(contigs) }

  if contigs.find_where(contig => contig.name == text) is some(contig) {
    if contigs[contig].bases.is_empty() { fail Problem.empty_contig }
    return Region { contig, start: 0, end: contigs[contig].bases.size }
  }

  (name, some(range)) = text.cut_last(':') else fail Problem.no_contig(text)
  contig = contigs.find_where(contig => contig.name == name) else fail Problem.no_contig(name)
  (from, some(to)) = range.cut('-') else fail Problem.not_a_range
  (first, last) = (position(from), position(to))
  size = contigs[contig].bases.size
  if last > size { fail Problem.past_the_end(name, size) }
  if first == 0 { fail Problem.starts_at_zero }
  if first > last { fail Problem.starts_after_end }
  Region { contig, start: first - 1, end: last }
}

// A number that's too large to hold is still past the end of any contig.
fn position(text: Str) -> Size {
  text.replace(",", "").bytes.parse_size_clamped() else fail Problem.not_a_range
}
