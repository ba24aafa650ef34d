// Reads a line of GFF3 or GTF.
import ./attributes { Attributes }
import ./features { Feature, Kind, Problem, checked_range, parse_strand }
import ./transcripts { Lineage }

// The columns as they're written. `range` is the start and the end, if both are whole numbers.
pub type Line {
  pub readonly contig: Str,
  gff_type: Str,
  start: Str,
  range: (Int, Int)?,
  score: Str,
  strand: Str,
  phase: Str,
  attributes: Attributes,
}

// None if the line is to be read as BED, which has positions in its second and third columns, where
// GFF has a source and a type. A line that could be either is BED unless it's sound GFF, so that
// it's refused if it's a damaged gene.
pub fn unless_bed(fields: [Str]) -> Line? {
  [contig, source, gff_type, start, end, score, strand, phase, ..] = fields else return none
  if gff_type.to_float() is not none { return none }
  range = parse_range(start, end)
  attributes = Attributes(fields.get(8) else "")
  line = Line { contig, gff_type, start, range, score, strand, phase, attributes }
  could_be_either = starts_with_digit(source)
  if could_be_either and not line.is_sound() { none } else { line }
}

fn parse_range(start: Str, end: Str) -> (Int, Int)? { (try start.to_int(), try end.to_int()) }

fn starts_with_digit(field: Str) -> Bool { field.get(0) is some(byte) and byte.is_digit() }

fn Line.is_sound(self) -> Bool {
  @range is some((first, last)) and 1 <= first <= last and @has_strand() and @has_score_and_phase()
}

fn Line.has_strand(self) -> Bool { @strand is "+" | "-" | "." | "?" }

fn Line.has_score_and_phase(self) -> Bool {
  (@score == "." or @score.to_float() is not none) and @phase is "." | "0" | "1" | "2"
}

// None for a type that's never drawn, whatever its range and strand are.
pub fn Line.feature(self) -> Feature? {
  kind = kind_of(@gff_type) else {
    if @may_be_damaged_gene() { fail Problem.not_a_feature }
    return none
  }

  (first, last) = @range else fail Problem.not_a_feature
  if not (1 <= first <= last) { fail Problem.bad_range }
  (start, end) = checked_range(first - 1, last)
  Feature { kind, name: @attributes.name() else "", start, end, strand: parse_strand(@strand) }
}

fn kind_of(gff_type: Str) -> Kind? {
  if gff_type is "gene" | "pseudogene" or gff_type.ends_with("_gene") { return :gene }
  if gff_type == "CDS" { return :cds }
  if gff_type == "transcript" or gff_type.ends_with("RNA") { :transcript } else { none }
}

// A damaged gene, or a line of some other format, seems to have a type that's never drawn, and
// mustn't be skipped as one. A line that really has such a type needn't be sound, so it's enough
// that half of its columns are GFF's.
fn Line.may_be_damaged_gene(self) -> Bool {
  ends_like_bed = @score is "+" | "-" or (starts_with_digit(@strand) and starts_with_digit(@phase))
  has_extra_column = kind_of(@start) is not none
  is_partly_gff = (@range is not none and @has_strand()) or @has_score_and_phase()
  ends_like_bed or has_extra_column or not is_partly_gff
}

pub fn Line.marks_circular(self) -> Bool { @attributes.get("Is_circular") == "true" }

pub fn Line.lineage(self, kind: Kind) -> Lineage {
  parent = @attributes.first_parent()
  transcript = @attributes.get("transcript_id")
    else if kind == :cds and parent is not none { parent } else { @attributes.id() }
  Lineage { transcript, gene_id: @attributes.get("gene_id"), parent }
}
