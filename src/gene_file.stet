// Reads genes from a GFF3, GTF or BED file, a line at a time.
import ./attributes { Attributes, unescaped }
import ./contigs { Contig, Place, Strand, Stretch }
import ./genes { Gene }
import ./transcripts { Lineage, Product }

// `unplaced` counts the genes whose contigs aren't in the assembly, by contig.
pub data Annotation { genes: List<Gene> = [], unplaced: Map<Text, Int> = Map() }

pub type Problem = not_a_feature | bad_range | bad_strand

pub fn Problem.message(self) -> Text {
  match self {
    :not_a_feature => "expected a line of GFF3, GTF or BED"
    :bad_range => "the start and the end aren't a range of bases"
    :bad_strand => "the strand isn't +, -, . or ?"
  }
}

// A gene that goes past the end of its contig, and can't wrap around it.
pub data PastTheEnd { line_number: Size, contig: Text, size: Size }

pub fn PastTheEnd.message(self) -> Text {
  "the gene goes past the end of {@contig}, which has {@size.with_noun("base", "bases")}"
}

// Some annotators, such as Prokka, write no gene features. So coding sequences and RNAs are kept
// in `products`, to stand in for the genes that turn out to be missing.
pub type Reader {
  contigs: [Contig],
  contig_by_name: Map<Text, Size>,
  circular: Set<Size> = Set(),
  // These are judged at the end, since any line may say that their contig is circular.
  overhanging: List<Overhang> = [],
  genes: Annotation = Annotation {},
  products: List<Product> = [],
  unplaced_products: Map<Text, Int> = Map(),
  is_in_sequence: Bool = false,
}

// A line that goes past the end of its contig, at the place where it's written.
data Overhang { line_number: Size, written: Stretch }

pub fn Reader.new(contigs: [Contig]) -> Reader {
  var contig_by_name = Map<Text, Size>()
  for index, contig in contigs { contig_by_name[contig.name] = index }
  Reader { contigs, contig_by_name }
}

pub fn Reader.add_line(edit self, bytes: [u8], line_number: Size) {
  // A GFF3 file may end with sequences, and another file may be joined on after them.
  @is_in_sequence = bytes.starts_with(">") or (@is_in_sequence and @may_be_sequence(bytes))
  if @is_in_sequence { return }
  line = bytes.utf8_lossy()
  first_word = line.words().first() else return
  if first_word.starts_with("#") { return }
  if first_word is "track" | "browser" and not @contig_by_name.has(first_word) { return }
  fields = fields_of(line)
  is_gff = is_read_as_gff(fields)
  details = Attributes(if is_gff { fields.get(8) else "" } else { "" })
  contig = @contig_named(fields[0], may_be_escaped: is_gff)
  if contig is some(index) and details.get("Is_circular") == "true" { @circular.add(index) }

  feature = (if is_gff { gff_feature(fields, details) } else { bed_feature(fields) }) else return
  index = contig else {
    edit unplaced = if feature.kind == :gene { @genes.unplaced } else { @unplaced_products }
    unplaced.increment(fields[0])
    return
  }

  size = @contigs[index].bases.size
  if feature.end > size {
    start = Place { contig: index, offset: feature.start }
    @overhanging.push(Overhang {
      line_number,
      written: Stretch { start, length: feature.end - feature.start },
    })
  }

  gene = feature.placed(index, size)
  if feature.kind == :gene {
    @genes.genes.push(gene)
  } else {
    @products.push(Product { gene, lineage: lineage_of(feature.kind, details), line_number })
  }
}

fn lineage_of(kind: Kind, details: Attributes) -> Lineage {
  parent = details.first_parent()
  transcript = details.get("transcript_id")
    else if kind == :cds and parent is not none { parent } else { details.id() }
  Lineage { transcript, gene_id: details.get("gene_id"), parent }
}

// With spaces for tabs, everything after the eighth column is one field, as GFF's attributes are.
fn fields_of(line: Str) -> List<Str> {
  if line.has('\t') { return line.split('\t').map(field => field.trim()) }
  var fields = List<Str>(), rest = line.trim()
  while fields.size < 8 and rest.words().first() is some(word) {
    fields.push(word)
    rest = rest[word.size..].trim_start()
  }

  if not rest.is_empty() { fields.push(rest) }
  fields
}

// The name as it's written comes first, since a contig's own name may look like an escape.
fn Reader.contig_named(self, name: Str, may_be_escaped: Bool) -> Size? {
  if @contig_by_name.get(name) is some(index) { return index }
  if may_be_escaped { @contig_by_name.get(unescaped(name)) } else { none }
}

// A damaged gene may have no digits, and so may a line that only marks its contig as circular.
fn Reader.may_be_sequence(self, line: [u8]) -> Bool {
  if line.any(byte => byte.is_digit()) or line.trim().has('\t') { return false }
  (first_word, some(_)) = line.trim().cut(' ') else return true
  @contig_named(first_word.utf8_lossy(), may_be_escaped: true) is none
}

// BED has positions in its second and third columns, where GFF has a source and a type. A line that
// could be either is BED unless it's sound GFF, since a damaged BED line is always refused.
fn is_read_as_gff(fields: [Str]) -> Bool {
  if fields.size < 8 or fields[2].to_float() is not none { return false }
  if not starts_with_digit(fields[1]) { return true }
  (some(first), some(last)) = (fields[3].to_int(), fields[4].to_int()) else return false
  1 <= first <= last and is_strand(fields[6]) and has_score_and_phase(fields)
}

fn starts_with_digit(field: Str) -> Bool { field.get(0) is some(byte) and byte.is_digit() }

fn is_strand(field: Str) -> Bool { field is "+" | "-" | "." | "?" }

fn has_score_and_phase(fields: [Str]) -> Bool {
  (fields[5] == "." or fields[5].to_float() is not none) and fields[7] is "." | "0" | "1" | "2"
}

pub fn Reader.finish(take self) -> Annotation {
  for Overhang { line_number, written } in @overhanging {
    Stretch { start, length } = written
    contig = @contigs[start.contig]
    size = contig.bases.size
    if not (@circular.has(start.contig) and start.offset < 2 * size and length <= size) {
      fail PastTheEnd { line_number, contig: contig.name, size }
    }
  }

  var annotation = take @genes
  circles = Map.of(@circular.keys(), index => (index, Size(@contigs[index].bases.size)))
  without_genes = transcripts.outside_genes(@products, annotation.genes)
  annotation.genes.append(transcripts.genes_of(without_genes, circles))
  for contig, count in @unplaced_products {
    if not annotation.unplaced.has(contig) { annotation.unplaced[contig] = count }
  }

  annotation
}

type Kind = gene | cds | transcript

// The start counts from 0, and the end is just past the last base.
data Feature { kind: Kind, name: Text, start: Size, end: Size, strand: Strand? }

// GFF3 writes a position after a circular contig's origin as the contig's length plus the position.
fn Feature.placed(self, contig: Size, contig_size: Size) -> Gene {
  offset = if @start < contig_size { @start } else { @start - contig_size }
  gene = Gene {
    name: @name,
    start: Place { contig, offset },
    length: @end - @start,
    strand: @strand,
  }

  gene.wrapped(contig_size)
}

// None for a type that's never drawn, whatever its range and strand are.
fn gff_feature(fields: [Str], details: Attributes) -> Feature? {
  kind = kind_of(fields[2]) else {
    if looks_like_gff(fields) { return none }
    fail Problem.not_a_feature
  }

  first = fields[3].to_int() else fail Problem.not_a_feature
  last = fields[4].to_int() else fail Problem.not_a_feature
  if not (1 <= first <= last) { fail Problem.bad_range }
  (start, end) = checked_range(first - 1, last)
  Feature { kind, name: details.name() else "", start, end, strand: parse_strand(fields[6]) }
}

// Without this test, a damaged gene or a line of some other format would be skipped as a type
// that's never drawn.
fn looks_like_gff(fields: [Str]) -> Bool {
  ends_like_bed = fields[5] is "+" | "-" or fields[6..8].all(field => starts_with_digit(field))
  has_extra_column = kind_of(fields[3]) is not none
  if ends_like_bed or has_extra_column { return false }
  has_range = fields[3..5].all(field => field.to_int() is not none)
  (has_range and is_strand(fields[6])) or has_score_and_phase(fields)
}

fn kind_of(gff_type: Str) -> Kind? {
  if gff_type is "gene" | "pseudogene" or gff_type.ends_with("_gene") { return :gene }
  if gff_type == "CDS" { return :cds }
  if gff_type == "transcript" or gff_type.ends_with("RNA") { :transcript } else { none }
}

// None for a feature with no length, such as the site of an insertion.
fn bed_feature(fields: [Str]) -> Feature? {
  [_, from, to, ..] = fields else fail Problem.not_a_feature
  (start, end) = checked_range(
    from.to_int() else fail Problem.not_a_feature,
    to.to_int() else fail Problem.not_a_feature,
  )
  if start == end { return none }
  name = if fields.get(3) is some(given) and given != "." { given } else { "" }
  strand = if fields.get(5) is some(sign) and sign != "" { parse_strand(sign) } else { none }
  Feature { kind: :gene, name, start, end, strand }
}

fn checked_range(start: Int, end: Int) -> (Size, Size) {
  if start > end { fail Problem.bad_range }
  (Size.of(start) else fail Problem.bad_range, Size.of(end) else fail Problem.bad_range)
}

fn parse_strand(field: Str) -> Strand? {
  match field {
    "+" => :forward
    "-" => :reverse
    "." | "?" => none
    else => fail Problem.bad_strand
  }
}
