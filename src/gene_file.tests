import random
import ./contigs { Strand }
import ./features { Problem }
import ./gene_model { Extent, contig_size }
import ./samples { annotation_in, assembly, at, genes_in }

// c1 has 100 bases and c2 has 50.
fn parse(lines: [Text]) -> Annotation {
  annotation_in(assembly(["A".repeat(100), "A".repeat(50)]), lines)
}

test "each format's way of counting gives the same gene" {
  line = each(
    "c2|RefSeq|gene|11|50|.|-|.|ID=g1;gene_biotype=x;Name=dna%41",
    "c2|ensembl|gene|11|50|.|-|.|gene_id \"g1\"; gene_name \"dnaA\";",
    "c2|10|50|dnaA|0|-",
    "c2|10|50|dnaA|0|-|10|50|0|1|40|0",
    "c2 10 50 dnaA 0 -",
  )

  expect parse([line]).genes
    == [Gene { name: "dnaA", start: at(1, 10), length: 40, strand: :reverse }]
}

test "a note in GTF isn't taken for the gene's name" {
  line =
    `c1|RefSeq|gene|1|30|.|+|.|gene_id "b1"; note "frameshifted; gene is split"; locus_tag "b1";`
  expect parse([line]).genes.map(gene => gene.name) == ["b1"]
}

type Token = Int where 0 <= it <= 7

test "no other attribute's value changes a gene's name" (before: List<Token>, after: List<Token>) {
  tokens = [";", " ", "=", "gene", "Name", "x", "\"", "%"]
  (first, last) = (before.map(at => tokens[at]).join(""), after.map(at => tokens[at]).join(""))

  // GTF can't have a quote in a value, and GFF3 escapes a semicolon.
  attributes = each(
    "note \"{first.replace("\"", "")}\"; locus_tag \"b1\"; note \"{last.replace("\"", "")}\";",
    "Note={first.replace(";", "%3B")};locus_tag=b1;Note={last.replace(";", "%3B")}",
  )

  expect parse(["c1|.|gene|1|30|.|+|.|{attributes}"]).genes.map(gene => gene.name) == ["b1"]
}

type Value = missing | empty | given
type Spaces = Int where 0 <= it <= 3

test "a gene has the first name that isn't empty, however its line is laid out" (
  values: [Value; 6],
  spaces: Spaces,
  seed: u8,
) {
  is_gtf = each(false, true)
  var entries = List<Text>(), names = List<Text>(), rng = random.new(seed)
  for rank, key in ["Name", "gene", "gene_name", "locus_tag", "gene_id", "ID"] {
    if values[rank] == :missing { continue }
    name = if values[rank] == :given { "a{" ".repeat(spaces)}{rank}" } else { "" }
    entries.push(if is_gtf { "{key}{" ".repeat(spaces)}\"{name}\"" } else { "{key}={name}" })
    if values[rank] == :given { names.push(name) }
  }

  rng.shuffle(edit entries)
  columns = "c1 . gene 1 30 . + . ".replace(" ", each("|", " ", "   "))
  found = parse(["{columns}{entries.join(each(";", "; "))}{each("", ";")}"])
  expect found.genes.map(gene => gene.name) == [names.first() else ""]
}

test "one bare word is a gene's ID, unless it's a dot" {
  (attributes, name) = each(
    ("g1", "g1"),
    ("g1.t1;", "g1.t1"),
    ("gene", "gene"),
    (".", ""),
    ("", ""),
    ("two words", ""),
    ("two;words", ""),
    ("Note=g1", ""),
    (`note"g1"`, ""),
  )
  line = "c1|.|gene|1|30|.|+|.|{attributes} ".replace("|", each("|", " "))
  expect parse([line]).genes.map(gene => gene.name) == [name]
}

test "with spaces for tabs, any attribute may mark a contig as circular" {
  line =
    "c1 . gene 91 105 . + . {each(`note "a b"; Is_circular  "true";`, "Note=a b;Is_circular=true")}"
  expect parse([line]).genes.map(gene => gene.past_origin) == [5]
}

test "a gene needs no name or strand" {
  expect parse([each("c1|0|1", "c1|0|1|.|0|.", "c1|.|gene|1|1|.|?|.")]).genes
    == [Gene { name: "", start: at(0, 0), length: 1, strand: none }]
}

test "skips comments, headers and the sequences at the end" {
  found = parse(["##gff-version 3", "", "track name=x", "c1|0|9|a", "##FASTA", ">c1", "ACGT"])
  expect found.genes.map(gene => gene.name) == ["a"]
}

test "the genes that follow a file's sequences are read too" {
  first: List<Text> = ["##gff-version 3", "c1|.|CDS|1|30|.|+|0|gene=dnaA", "##FASTA", ">c1", "ACGT"]
  second: List<Text> = [
    "##gff-version 3", "c2|.|CDS|1|30|.|+|0|gene=repA", "##FASTA", ">c2", "ACGT",
  ]
  expect parse(first + second).genes.map(gene => gene.name) == ["dnaA", "repA"]
}

type Offset = Int where 0 <= it <= 24
type Length = Int where 1 <= it <= 25

type Line = gff(Offset, Length) | bed(Offset, Length) | comment | blank | sequences(Bool)

test "every gene is read, whatever comes before it" (lines: List<Line>) {
  var written = List<Text>(), expected = List<(Size, Size)>()
  for line in lines {
    match line {
      :gff(offset, length) => written.push("c1|.|gene|{offset + 1}|{offset + length}|.|+|.|ID=a")
      :bed(offset, length) => written.push("c1 {offset} {offset + length}")
      :comment => written.push("##gff-version 3")
      :blank => written.push("")
      :sequences(is_announced) => {
        if is_announced { written.push("##FASTA") }
        written.extend([">c1 1 20", "ACGT acgn", ">protein", "MKL*"])
      }
    }

    if line is :gff(offset, length) | :bed(offset, length) { expected.push((offset, length)) }
  }

  expect parse(written).genes.map(gene => (gene.start.offset, gene.length)) == expected
}

test "a product stands in for a gene, unless it's inside one" {
  lines: List<Text> = [
    "c1|.|region|1|100|.|+|.|ID=all",
    "c1|.|CDS|1|30|.|+|0|gene=lacZ",
    "c1|.|tRNA|41|50|.|+|.|locus_tag=t1",
    "c1|.|pseudogene|1|36|.|+|.|ID=g1",
  ]

  expect parse(lines[..3]).genes.map(gene => gene.name) == ["lacZ", "t1"]
  expect parse(lines).genes.map(gene => gene.name) == ["g1", "t1"]
}

test "a gene doesn't hide the products that lie elsewhere" {
  found = parse([
    "c1|Prodigal|CDS|1|30|.|+|0|gene=dnaA",
    "c1|tRNAscan-SE|pseudogene|41|90|.|+|.|ID=trna1",
    "c2|Prodigal|CDS|1|30|.|-|0|gene=repA",
  ])

  expect found.genes.map(gene => gene.name).sorted() == ["dnaA", "repA", "trna1"]
}

// The assembly has no c3.
type ContigNumber = Int where 1 <= it <= 3

data Row { is_gene: Bool, contig: ContigNumber, offset: Offset, length: Length, strand: Strand? }

fn Row.line(self, name: Int) -> Text {
  gff_type = if @is_gene { "gene" } else { "CDS" }
  "c{@contig}|.|{gff_type}|{@offset + 1}|{@offset + @length}|.|{@strand?.sign else "."}|.|ID={name}"
}

fn Row.is_part_of(self, other: Row) -> Bool {
  @contig == other.contig
    and other.offset <= @offset
    and @offset + @length <= other.offset + other.length
    and (@strand == other.strand or @strand is none or other.strand is none)
}

test "each gene or product is drawn or warned of, unless it's a product that's part of a gene" (
  rows: [Row; 12],
) {
  var lines = List<Text>(), expected = List<Gene>()
  for index, row in rows {
    lines.push(row.line(index))
    is_shown = row.is_gene or not rows.any(other => other.is_gene and row.is_part_of(other))
    if is_shown and row.contig != 3 {
      start = at(row.contig - 1, row.offset)
      expected.push(Gene { name: "{index}", start, length: row.length, strand: row.strand })
    }
  }

  found = parse(lines)
  expect found.genes.sorted_by(gene => gene.name[..]) == expected.sorted_by(gene => gene.name[..])
  expect found.unplaced.has("c3") == rows.any(row => row.contig == 3)
}

fn parse_small(lines: [Text]) -> List<Gene> {
  genes_in(assembly(["A".repeat(contig_size), "A".repeat(contig_size)]), lines)
}

fn in_order(all: [Gene]) -> List<Gene> {
  all.sorted_by(gene => (gene.start, gene.length, gene.strand?.sign else "", gene.name[..]))
}

type LineCount = Int where 1 <= it <= 14

test "with no gene lines, the genes are the model's" (count: LineCount, seed: u16, is_gtf: Bool) {
  lines = gene_model.some_lines(count, seed)
  expect in_order(parse_small(lines.map(line => line.written(is_gtf))))
    == in_order(gene_model.expected_genes(lines))
}

test "a gene line hides the lines inside it, and only the rest are put together" (
  count: LineCount,
  seed: u16,
) {
  hiding = Extent { contig: 0, strand: :forward, start: 4, length: 10 }
  gene_lines = List<Text>.filled(2, "c1|.|gene|5|14|.|+|.|ID=a;gene_id=a")
  lines = gene_model.some_lines(count, seed)
  drawn = lines.filter(line => {
    not hiding.holds(Extent { ..line.extent, strand: line.extent.strand else :forward })
  })

  own = Gene { name: "a", start: at(0, 4), length: 10, strand: :forward }
  expect in_order(parse_small(lines.map(line => line.written(false)) + gene_lines))
    == in_order(gene_model.expected_genes(drawn) + [own, own])
}

// This asks only what a user relies on, and so doesn't share the model's reading of the rules.
test "no line is lost, and each end of a gene is an end of one of its lines" (
  count: LineCount,
  seed: u16,
) {
  lines = gene_model.some_lines(count, seed)
  found = parse_small(lines.map(line => line.written(false))).map(gene_model.extent_of)
  parts = lines.map(line => line.extent)
  for part in parts {
    expect found.any(gene => gene.holds(part) or (gene.is_beside(part) and gene.is_whole_circle()))
  }

  for gene in found.filter(gene => not gene.is_whole_circle()) {
    own = parts.filter(part => gene.holds(part))
    expect own.any(part => part.start == gene.start)
    expect own.any(part => part.bases().last() == gene.bases().last())
  }
}

test "a transcript on a circle has the lowest start of those that make it shortest" {
  (ranges, start, length) = each(
    (["61|70", "11|20"], 10, 60),
    (["60|70", "11|20"], 10, 60),
    (["62|70", "11|20"], 61, 59),
    (["161|170", "96|105"], 60, 45),
    (["91|140", "41|90"], 40, 100),
    (["91|150", "41|90"], 90, 100),
    (["91|150", "41|95"], 40, 100),
  )
  lines = ranges.map(range => "c1|.|CDS|{range}|.|+|0|ID=a;Is_circular=true")
  expect parse(lines).genes.map(gene => (gene.start.offset, gene.length)) == [(start, length)]
}

test "a line's transcript is read as each annotator writes it" {
  (transcript, cds, count) = each(
    ("g1.t1", `transcript_id "g1.t1"; gene_id "g1";`, 1),
    (`gene_id "a"; transcript_id "";`, `gene_id "b"; transcript_id "";`, 2),
    ("ID=t%2C1", "Parent=t%2C1,t2", 1),
    ("ID=t", "Parent=t%2C1", 2),
    ("ID=t2", "Parent=t1,t2", 2),
  )
  expect parse(["c1|.|transcript|1|50|.|+|.|{transcript}", "c1|.|CDS|11|20|.|+|0|{cds}"]).genes.size
    == count
}

test "each type of gene and of product is drawn, and no other feature is" {
  (gff_type, alone, inside_a_gene) = each(
    ("gene", 1, 2),
    ("pseudogene", 1, 2),
    ("ncRNA_gene", 1, 2),
    ("CDS", 1, 1),
    ("transcript", 1, 1),
    ("mRNA", 1, 1),
    ("exon", 0, 1),
    ("gene_segment", 0, 1),
  )
  line = "c1|.|{gff_type}|1|30|.|+|.|ID=a"
  expect parse([line]).genes.size == alone
  expect parse([line, "c1|.|gene|1|40|.|+|.|ID=b"]).genes.size == inside_a_gene
  expect parse([line, "c2|.|gene|1|9|.|+|.|ID=b"]).genes.size == alone + 1
}

test "genes on other contigs are counted" {
  found = parse(["c9|0|9", "c1|0|9", "c9|500|600"])
  expect found.genes.size == 1 and found.unplaced == Map.of_pairs([("c9", 2)])
}

test "a gene on another contig isn't counted again for its products" {
  lines: List<Text> = [
    "c8|.|CDS|1|9|.|+|.|", "c9|.|gene|1|9|.|+|.|", "c9|.|mRNA|1|9|.|+|.|", "c9|.|CDS|1|9|.|+|.|",
  ]
  expect parse(lines).unplaced == Map.of_pairs([("c8", 1), ("c9", 1)])

  // The warning names the first.
  expect parse(lines).unplaced.keys() == ["c9", "c8"]
}

test "a contig's name is looked up as written, and then unescaped, and is warned of as written" {
  // The first two each unescape to the next.
  spellings: List<Text> = ["c%2541", "c%41", "cA", "c%"]
  names = spellings.filter(_ => each(true, false))
  contigs = names.map(name => Contig { name, bases: List.filled(9, 0) })
  index = each(0..4)
  written = spellings[index]
  (rest, is_bed) = each(
    (".|gene|8|10|.|+|.|Is_circular=true", false),
    (`.|gene|8|10|.|+|.|Is_circular "true";`, false),
    ("7|9", true),
  )
  found = annotation_in(contigs, ["{written}|{rest}"])
  expected = names.find(written)
    else if is_bed or index >= 2 { none } else { names.find(spellings[index + 1]) }
  if expected is some(contig) {
    expect found.genes.map(gene => gene.start) == [at(contig, 7)] and found.unplaced.is_empty()
  } else {
    expect found.genes.is_empty() and found.unplaced.keys() == [written]
  }
}

test "a gene may cross the origin, if its contig is circular" {
  circular = "c1|.|region|1|100|.|+|.|ID=c1;Is_circular=true"
  [rep] = parse([circular, "c1|.|gene|91|105|.|+|.|Name=rep"]).genes else panic("it's one gene")
  expect rep == Gene { name: "rep", start: at(0, 90), length: 15, strand: :forward, past_origin: 5 }
  expect rep.pieces()
    == [Stretch { start: at(0, 90), length: 10 }, Stretch { start: at(0, 0), length: 5 }]

  whole = parse([circular, "c1|.|gene|91|190|.|+|.|"]).genes
  expect whole.flat_map(gene => gene.pieces()).map(piece => piece.length) == [10, 90]
  expect parse(["c1|.|gene|91|105|.|+|.|Name=rep", circular]).genes == [rep]
  expect parse([circular, "c2|.|gene|41|51|.|+|.|"]) fails PastTheEnd {
    line_number: 2,
    contig: "c2",
    size: 50,
  }

  too_far = "c1|.|gene|{each("201|205", "91|191", "101|201")}|.|+|.|"
  expect parse([circular, too_far]) fails PastTheEnd { line_number: 2, contig: "c1", size: 100 }
}

// How many times a line has gone all the way around its contig before it starts.
type Lap = Int where 0 <= it <= 2
type Reach = Int where 0 <= it <= 110
type Statement = circular(is_on_c1: Bool) | gene(is_on_c1: Bool, Lap, Reach, Reach) | sequences

test "a gene has just its own bases, or is refused if it fits neither its contig nor a circle" (
  statements: [Statement; 4],
) {
  var lines = List<Text>(), expected = List<List<Int>>(), refusals = List<PastTheEnd>()
  for statement in statements {
    match statement {
      :sequences => lines.extend(["##FASTA", ">c1", "ACGT"])
      :circular(is_on_c1) =>
        lines.push("{if is_on_c1 { "c1" } else { "c2" }}|.|region|1|9|.|+|.|Is_circular=true")
      :gene(is_on_c1, lap, before_end, after_first) => {
        (contig, size) = if is_on_c1 { ("c1", 100) } else { ("c2", 50) }
        first = lap * size + max(size + 1 - before_end, 1)
        lines.push("{contig}|.|gene|{first}|{first + after_first}|.|+|.|")
        expected.push(List.filled_by(after_first + 1, step => (first - 1 + step) % size))
        may_wrap = statements.has(:circular(is_on_c1)) and first <= 2 * size and after_first < size
        if first + after_first > size and not may_wrap {
          refusals.push(PastTheEnd { line_number: lines.size, contig, size })
        }
      }
    }
  }

  found = parse(lines) catch PastTheEnd(e) {
    expect refusals.first() == e
    return
  }

  expect refusals.is_empty() and found.genes.map(gene => offsets_in(gene)) == expected
}

// From the gene's first base to its last.
fn offsets_in(gene: Gene) -> List<Int> {
  gene.pieces().flat_map(piece => List.filled_by(piece.length, step => piece.start.offset + step))
}

test "a line after the origin is read as if it had been written from the origin" {
  (first, last) = each((1, 1), (1, 100), (11, 30), (91, 105), (100, 199))
  kind = each("gene", "CDS")
  circular = "c1|.|gene|5|35|.|+|.|Is_circular=true"
  expect parse(["c1|.|{kind}|{first + 100}|{last + 100}|.|+|.|", circular])
    == parse(["c1|.|{kind}|{first}|{last}|.|+|.|", circular])
  expect parse(["c1|{first + 99}|{last + 100}", circular])
    == parse(["c1|{first - 1}|{last}", circular])
}

test "a product that crosses the origin is kept whole, unless all of it is inside a gene" {
  (range, lengths) = each(("81|110", [30][..]), ("81|100", [20, 15][..]), ("1|9", [9, 15][..]))
  lines: List<Text> = ["c1|.|gene|{range}|.|+|.|Is_circular=true", "c1|.|CDS|91|105|.|+|0|"]
  expect parse(lines).genes.map(gene => gene.length) == lengths
}

test "a BED line is a gene if it has a length, nothing if it has none, and wrong if it's backward" {
  (start, end) = (each(0, 7, 100), each(0, 7, 100))
  (field, strand) = each(("+", some(Strand.forward)), ("-", :reverse), (".", none), ("", none))
  line = "c1|{start}|{end}|a|0|{field}{each("", "|{start}|{end}|0")}"
  if start > end {
    expect parse([line]) fails :bad_range
  } else if start == end {
    expect parse([line, line.replace("c1", "c2"), line.replace("c1", "c9")]) == Annotation {}
  } else {
    expect parse([line]).genes
      == [Gene { name: "a", start: at(0, start), length: end - start, strand }]
  }
}

test "a bad range or strand is refused just if its type may be drawn" {
  (range, strand) = each(
    ("0|9", "+"),
    ("9|2", "+"),
    ("-5|-1", "+"),
    (".|.", "+"),
    ("|", "+"),
    ("<1|99999999999999999999", "+"),
    ("1|9", "*"),
    ("1|9", ""),
  )
  attributes = each("Is_circular=true", `Is_circular "true";`)
  wrapping = "c1|.|gene|91|105|.|+|.|"
  for gff_type in ["region", "exon", "misc_feature"] {
    line = "c1|.|{gff_type}|{range}|.|{strand}|.|{attributes}"
    expect parse([line, wrapping]).genes.map(gene => gene.past_origin) == [5]
  }

  for gff_type in ["gene", "CDS", "tRNA"] {
    expect parse(["c1|.|{gff_type}|{range}|.|{strand}|.|{attributes}"]) fails Problem(_)
  }
}

test "a line with no digits marks its contig as circular, even just after a sequence" {
  contigs = [Contig { name: "p", bases: List.filled(9, 0) }]
  lines: List<Text> = [
    "p|.|gene|8|10|.|+|.|", ">p", "AAAA", "p|.|region|.|.|.|.|.|Is_circular=true",
  ]
  expect genes_in(contigs, lines).map(gene => gene.past_origin) == [1]
}

test "a damaged gene, or another format, doesn't pass for a feature that's never drawn" {
  line = each(
    "c1|10|5O|a|0|+|10|50|0",
    "c1|10|5O|a|0|+|0|0|0",
    "c1 my tool gene 1 30 . + . ID=a",
    "c1|10|.|A|G|50|PASS|DP=9",
  )
  expect parse([line]) fails :not_a_feature
}

const damaged_positions = ["2e+01", "20.0", "1,020", "2O", "-2e1", "NA", ".", ""]

test "a BED gene with a damaged position is refused, whatever its other columns are" {
  (name, score) = each(("TP53", "0"), ("7157", "0"), ("672", "1000"), (".", "."))
  strand = each("+", "-", ".", "")
  rest = each("10|20|0|1|10,|0,", "0|0|0|1|10,|0,", "NA|NA", "5.3|-1|-1|5", "gene|coding")
  for damaged in damaged_positions {
    for range in ["10|{damaged}", "{damaged}|20", "{damaged}|{damaged}"] {
      columns = "c1|{range}|{name}|{score}|{strand}|{rest}".split('|').list()
      for count in 3..=columns.size {
        expect parse([columns[..count].join("|")]) fails :not_a_feature
      }
    }
  }
}

test "a damaged gene is refused in each format, even just after a sequence" {
  contigs = [Contig { name: "p", bases: List.filled(99, 0) }]
  line = each(
    "p|NA|NA|a",
    "q|NA|NA|a",
    "p NA NA a",
    "p|10|NA|7157|0|.|.|.",
    "p|.|gene|NA|NA|.|+|.|ID=a",
    "p . gene NA NA . + . ID=a",
    "p my tool gene 1 30 . . . ID=a",
  )
  expect annotation_in(contigs, [line]) fails :not_a_feature
  expect annotation_in(contigs, [">p", line]) fails :not_a_feature
}

// README.md gives this as a limit.
test "a damaged BED line that's also sound GFF is skipped, as a type that's never drawn" {
  expect parse(["c1|10|NA|67|100|.|.|.".replace("|", each("|", " "))]) == Annotation {}
}

test "a sound line is read in its own format, even if it has columns like the other's" {
  expected = [Gene { name: "7", start: at(0, 10), length: 10, strand: none }]
  expect parse(["c1|10|20|7|9|.|{each("+|0", ".|.", "0|0")}"]).genes == expected
  source = each("454", "1.0", "1000G")
  expect parse([
    "c1|{source}|region|1|100|.|.|.|ID=c1",
    "c1|{source}|gene|11|20|.|.|.|ID=7",
    "c1|{source}|5UTR|11|12|0.5|+|0|Parent=7",
    "c1|tool|exon|11|20|{each("NA|+|NA", ".|-1|.", "|+|")}|Parent=7",
  ]).genes == expected
}

test "refuses a line that makes no sense" {
  expect parse([each("LOCUS c1 100 bp", "c1|5", "c1|.|gene|a|9|.|+|.|")]) fails :not_a_feature
  expect parse([
    each("c1|6|5", "c1|-1|-1", "c1|-1|5", "c1|.|gene|0|9|.|+|.|", "c1|.|gene|9|8|.|+|.|"),
  ]) fails :bad_range
  expect parse(["c1|0|9223372036854775807"]) fails :bad_range
  expect parse([each("c1|0|9|a|0|up", "c1|.|gene|1|9|.||.|")]) fails :bad_strand
  expect parse(["c1|0|101"]) fails PastTheEnd { line_number: 1, contig: "c1", size: 100 }
}
