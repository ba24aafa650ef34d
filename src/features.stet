// What one line of a file of genes says, in any format, and what may be wrong with it.
import ./contigs { Place, Strand }
import ./genes { Gene }

pub type Kind = gene | cds | transcript

// The start counts from 0, and the end is just past the last base.
pub data Feature { kind: Kind, name: Text, start: Size, end: Size, strand: Strand? }

// GFF3 writes a position after a circular contig's origin as the contig's length plus the position.
pub fn Feature.placed(self, contig: Size, contig_size: Size) -> Gene {
  offset = if @start < contig_size { @start } else { @start - contig_size }
  start = Place { contig, offset }
  Gene { name: @name, start, length: @end - @start, strand: @strand }.wrapped(contig_size)
}

pub type Problem = not_a_feature | bad_range | bad_strand

pub fn Problem.message(self) -> Text {
  match self {
    :not_a_feature => "expected a line of GFF3, GTF or BED"
    :bad_range => "the start and the end aren't a range of bases"
    :bad_strand => "the strand isn't +, -, . or ?"
  }
}

pub fn checked_range(start: Int, end: Int) -> (Size, Size) {
  if start > end { fail Problem.bad_range }
  (Size.of(start) else fail Problem.bad_range, Size.of(end) else fail Problem.bad_range)
}

pub fn parse_strand(field: Str) -> Strand? {
  match field {
    "+" => :forward
    "-" => :reverse
    "." | "?" => none
    else => fail Problem.bad_strand
  }
}
