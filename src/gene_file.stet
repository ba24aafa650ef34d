// Reads genes from a GFF3, GTF or BED file, a line at a time.
import ./attributes { unescaped }
import ./bed
import ./contigs { Contig, Place, Stretch }
import ./features { Feature, Kind }
import ./genes { Gene }
import ./gff
import ./transcripts { Product }

// `unplaced` counts the genes whose contigs aren't in the assembly, by contig.
pub data Annotation { genes: List<Gene> = [], unplaced: Map<Text, Int> = Map() }

// A gene that goes past the end of its contig, and can't wrap around it.
pub data PastTheEnd { line_number: Size, contig: Text, size: Size }

pub fn PastTheEnd.message(self) -> Text {
  "the gene goes past the end of {@contig}, which has {@size.with_noun("base", "bases")}"
}

// Some annotators, such as Prokka, write no gene features. So coding sequences and RNAs are kept
// in `products`, to stand in for the genes that turn out to be missing.
pub type Reader {
  contigs: [Contig],
  contig_by_name: Map<Text, Size>,
  circular: Set<Size> = Set(),
  // These are judged at the end, since any line may say that their contig is circular.
  overhanging: List<Overhang> = [],
  genes: List<Gene> = [],
  products: List<Product> = [],
  unplaced: Unplaced = Unplaced {},
  is_in_sequence: Bool = false,
}

// A line that goes past the end of its contig, at the place where it's written.
data Overhang { line_number: Size, written: Stretch }

pub fn Reader.new(contigs: [Contig]) -> Reader {
  var contig_by_name = Map<Text, Size>()
  for index, contig in contigs { contig_by_name[contig.name] = index }
  Reader { contigs, contig_by_name }
}

pub fn Reader.add_line(edit self, bytes: [u8], line_number: Size) {
  // A GFF3 file may end with sequences, and another file may be joined on after them.
  @is_in_sequence = bytes.starts_with(">") or (@is_in_sequence and @may_be_sequence(bytes))
  if @is_in_sequence { return }
  line = bytes.utf8_lossy()
  first_word = line.words().first() else return
  if first_word.starts_with("#") { return }
  if first_word is "track" | "browser" and not @contig_by_name.has(first_word) { return }
  fields = fields_of(line)
  if gff.unless_bed(fields) is some(gff_line) {
    @add_gff(gff_line, line_number)
  } else {
    @add_bed(fields, line_number)
  }
}

fn Reader.add_bed(edit self, fields: [Str], line_number: Size) {
  feature = bed.feature(fields) else return
  contig = @contig_by_name.get(fields[0]) else return @unplaced.add(fields[0], feature.kind)
  gene = @place(feature, contig, line_number)
  @genes.push(gene)
}

fn Reader.add_gff(edit self, line: gff.Line, line_number: Size) {
  found = @gff_contig(line.contig)
  if found is some(index) and line.marks_circular() { @circular.add(index) }

  feature = line.feature() else return
  contig = found else return @unplaced.add(line.contig, feature.kind)
  gene = @place(feature, contig, line_number)
  if feature.kind == :gene {
    @genes.push(gene)
  } else {
    @products.push(Product { gene, lineage: line.lineage(feature.kind), line_number })
  }
}

// The gene that the feature is on this contig. If it goes past the end, that's noted for `finish`.
fn Reader.place(edit self, feature: Feature, contig: Size, line_number: Size) -> Gene {
  size = @contigs[contig].bases.size
  if feature.end > size {
    start = Place { contig, offset: feature.start }
    written = Stretch { start, length: feature.end - feature.start }
    @overhanging.push(Overhang { line_number, written })
  }

  feature.placed(contig, size)
}

// With spaces for tabs, everything after the eighth column is one field, as GFF's attributes are.
fn fields_of(line: Str) -> List<Str> {
  if line.has('\t') { return line.split('\t').map(field => field.trim()) }
  var fields = List<Str>(), rest = line.trim()
  while fields.size < 8 and rest.words().first() is some(word) {
    fields.push(word)
    rest = rest[word.size..].trim_start()
  }

  if not rest.is_empty() { fields.push(rest) }
  fields
}

// The name as it's written comes first, since a contig's own name may look like an escape.
fn Reader.gff_contig(self, name: Str) -> Size? {
  if @contig_by_name.get(name) is some(index) { return index }
  @contig_by_name.get(unescaped(name))
}

// A damaged gene may have no digits, and so may a line that only marks its contig as circular.
fn Reader.may_be_sequence(self, line: [u8]) -> Bool {
  if line.any(byte => byte.is_digit()) or line.trim().has('\t') { return false }
  (first_word, some(_)) = line.trim().cut(' ') else return true
  @gff_contig(first_word.utf8_lossy()) is none
}

pub fn Reader.finish(take self) -> Annotation {
  for overhang in @overhanging { @refuse_unless_it_wraps(overhang) }

  circles = Map.of(@circular.keys(), index => (index, Size(@contigs[index].bases.size)))
  stand_ins = transcripts.genes_of(transcripts.outside_genes(@products, @genes), circles)
  @genes.append(stand_ins)
  Annotation { genes: take @genes, unplaced: (take @unplaced).genes_by_contig() }
}

fn Reader.refuse_unless_it_wraps(self, overhang: Overhang) {
  Stretch { start, length } = overhang.written
  contig = @contigs[start.contig]
  size = contig.bases.size
  if not (@circular.has(start.contig) and start.offset < 2 * size and length <= size) {
    fail PastTheEnd { line_number: overhang.line_number, contig: contig.name, size }
  }
}

// How many lines of each kind name each contig that the assembly doesn't have.
type Unplaced { genes: Map<Text, Int> = Map(), products: Map<Text, Int> = Map() }

fn Unplaced.add(edit self, contig: Str, kind: Kind) {
  edit counts = if kind == :gene { @genes } else { @products }
  counts.increment(contig)
}

// If a contig has gene lines, its products are taken to be their parts, which would count each gene
// again. So products count only on the other contigs, and those come last.
fn Unplaced.genes_by_contig(take self) -> Map<Text, Int> {
  var counts = take @genes
  for contig, count in @products {
    if not counts.has(contig) { counts[contig] = count }
  }

  counts
}
