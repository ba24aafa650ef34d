// These tests run the real main on a simulated machine.
import server/scenarios {
  CommandResult, check_all_or_nothing, read_file, read_file_bytes, run_command, start_command,
  write_file,
}
import ./canvas { Canvas }
import ./command/assemblies {
  after_the_copy, before_the_copy, one_repeat, short_satellite, two_contigs,
}
import ./kmer
import ./model
import ./palette
import ./samples { with_tabs }
import ./viewer

// The plasmid has the chromosome's GATTACAGG, and the reverse complement of its CCTGAGTC.
const assembly =
  ">chr a chromosome\r\nTGATTACAGGNN\r\nacctgagtca\r\n>plasmid\nCCCGATTACAGGCAGACTCAGGC\n"

const annotation = """
  ##gff-version 3
  chr\t.\tgene\t2\t10\t.\t+\t.\tID=g1;Name=ab
  plasmid\t.\tregion\t1\t23\t.\t+\t.\tIs_circular=true
  plasmid\t.\tgene\t15\t25\t.\t-\t.\tID=g2
  """

pub fn with_tool(scene: fn()) {
  scenarios.run(main, autostart: false, files: [("in.fa", assembly), ("in.gff", annotation)], scene)
}

// A small picture keeps the tests quick.
pub fn dotplot(arguments: Str) -> CommandResult { run_command("{arguments} -o out.ppm --size 48") }

// Saves the assembly as x.fa and the lines as a file named genes, and runs the command on the two.
pub fn with_genes(fasta: Str, options: Str, lines: [Str]) -> CommandResult {
  write_file("x.fa", fasta)
  write_file("genes", with_tabs(lines.join("\n")) + "\n")
  dotplot("x.fa genes {options}")
}

// Each contig's name is its index, as it is in the models.
pub fn as_fasta(sequences: [Text]) -> Text {
  List.filled_by(sequences.size, n => ">{n}\n{sequences[n]}\n").join("")
}

pub fn refusal(exit_code: u8, message: Str) -> CommandResult {
  CommandResult { exit_code, stderr: "dotplot: {message}\n" }
}

test "prints the longest runs with their positions" with scenarios {
  with_tool(() => {
    expect dotplot("in.fa -k 6") == CommandResult {
      stdout: """
        # 2 runs: 1 forward, 1 reverse complement
        length  strand  x_contig  x_start  x_end  y_contig  y_start  y_end  diagonal
             9  +       chr             2     10  plasmid         4     12        -2
             8  -       chr            14     21  plasmid        15     22        -1

        """,
    }
  })
}

test "the minimum suppresses a run, and --top only leaves it unprinted" with scenarios {
  with_tool(() => {
    whole = dotplot("in.fa -k 6")
    all = whole.stdout.lines()
    expect dotplot("in.fa -k 6 --top 1").stdout.lines() == all[..3]
    expect dotplot("in.fa -k 6 --min-run 9").stdout.lines()
      == ["# 1 run: 1 forward, 0 reverse complement", all[1], all[2]]
    expect dotplot(each("in.fa -k 6 --min-run 10", "in.fa -k 64"))
      == CommandResult { stdout: "# 0 runs: 0 forward, 0 reverse complement\n" }
  })
}

test "a satellite's runs are listed if they reach the minimum, even exactly" with scenarios {
  with_tool(() => {
    write_file("x.fa", short_satellite)
    expect dotplot("x.fa -m 150 -n 4") == CommandResult {
      stdout: """
        # 3 runs: 2 forward, 1 reverse complement
        length  strand  x_contig  x_start  x_end  y_contig  y_start  y_end  diagonal
           152  +       chr           296    447  chr           301    452        -5
           151  -       chr             1    151  chr           752    902      -751
           150  +       chr           299    448  chr           454    603      -155

        """,
    }
  })
}

// The letters that a row's contig, start and end name.
fn letters_at(sequences: [Text], fields: [Str]) -> Text {
  [contig, start, end] = fields.map(number_in) else panic("a stretch has three fields")
  sequences[contig][start - 1..end]
}

fn number_in(field: Str) -> Int { field.to_int() else panic("{field} isn't a number") }

test "each printed row names two stretches of the file that match" (
  steps: [model.Step; 6],
  seed: u8,
  k: kmer.Length,
) with scenarios {
  sequences = model.grown(steps, seed)
  with_tool(() => {
    write_file("x.fa", as_fasta(sequences))
    repeats = model.expected_repeats(sequences, k, 8).size
    lines = run_command("x.fa -k {k} -m 8 -s 16 -o out.ppm").stdout.lines()
    expect lines[0].starts_with("# {repeats.with_commas()} run")
    rows = lines.last_items(max(lines.size - 2, 0))
    expect rows.size == min(repeats, 10)
    for row in rows {
      fields = row.words().list()
      x = letters_at(sequences, fields[2..5])
      y = letters_at(sequences, fields[5..8])
      expect x == if fields[1] == "+" { y } else { model.reverse_complement(y) }
      expect number_in(fields[0]) == x.size
      expect number_in(fields[8]) == number_in(fields[3]) - number_in(fields[6])
    }
  })
}

test "refuses a number that's out of range" with scenarios {
  with_tool(() => {
    expect dotplot("in.fa -k {each(0, 65)}") == refusal(2, "--kmer must be 1 to 64 (see --help)")
    expect run_command("in.fa -o out.ppm -s {each(15, 4097)}")
      == refusal(2, "--size must be 16 to 4096 (see --help)")
    option = each("--min-run", "--top")
    expect dotplot("in.fa {option} -1")
      == refusal(2, "{option} must be at least 0, and not too large (see --help)")
  })
}

test "says what's wrong with the contigs, and where" with scenarios {
  with_tool(() => {
    expect dotplot("x.fa") == refusal(2, "x.fa: no such file or folder")
    write_file("x.fa", ">a\nACGT\nAC?T\n")
    expect dotplot("x.fa") == refusal(1, "x.fa:3: ? isn't a base")
    write_file("x.fa", "")
    expect dotplot("x.fa") == refusal(1, "x.fa: the file has no bases")
  })
}

test "refuses a gene that's outside its contig, and saves nothing" with scenarios {
  with_tool(() => {
    write_file("x.bed", "chr\t0\t22\nchr\t0\t23\n")
    expect dotplot("in.fa x.bed")
      == refusal(1, "x.bed:2: the gene goes past the end of chr, which has 22 bases")
    expect read_file("out.ppm") is none
  })
}

const their_inversion = CommandResult {
  stdout: """
    # 1 run: 0 forward, 1 reverse complement
    length  strand  x_contig  x_start  x_end  y_contig  y_start  y_end  diagonal
        30  -       c              21     50  p              41     70       -20

    """,
}

test "a gene may wrap if a later line marks its contig circular, but not another contig"
    with scenarios {
  with_tool(() => {
    (version, gene) = ("##gff-version 3", "p|.|gene|91|110|.|+|.|Name=repA")
    expect with_genes(two_contigs, "", [
      version,
      gene,
      "p|.|region|1|100|.|+|.|ID=p;Is_circular=true",
    ]) == their_inversion
    expect with_genes(two_contigs, "", [
      version,
      gene,
      "c|.|region|1|200|.|+|.|ID=c;Is_circular=true",
    ]) == refusal(1, "genes:2: the gene goes past the end of p, which has 100 bases")
  })
}

test "in BED, a strand may be empty and a feature may have no length" with scenarios {
  with_tool(() => {
    expect with_genes(two_contigs, "", ["c|10|50|a|0|", "c|80|80|site|0|+", "p|20|60|b|0|-"])
      == their_inversion
  })
}

test "a feature that's never drawn may have any range and strand, and still makes a circle"
    with scenarios {
  with_tool(() => {
    expect with_genes(two_contigs, "", [
      "##gff-version 3",
      "p|.|region|0|100|.|*|.|ID=p;Is_circular=true",
      "c|.|misc_feature|90|60|.|+|.|ID=m",
      "p|.|gene|91|110|.|+|.|Name=repA",
    ]) == their_inversion
  })
}

test "a gene is found on a contig whose name looks like an escape" with scenarios {
  with_tool(() => {
    write_file("x.fa", ">c%41\n{two_contigs.lines()[1..3].join("")}\n")
    write_file("x.gtf", "c%41\t.\tgene\t61\t130\t.\t+\t.\tgene_id \"a\";\n")
    expect dotplot("x.fa x.gtf")
      == refusal(1, "x.gtf:1: the gene goes past the end of c%41, which has 100 bases")
  })
}

// The listing that has these genes in the repeat's two stretches.
fn naming(x_genes: Str, y_genes: Str) -> CommandResult {
  width = max(x_genes.size, "x_genes".size)
  CommandResult {
    stdout: """
      # 1 run: 1 forward, 0 reverse complement
      # 1 block: 1 forward, 0 reverse complement
      length  strand  x_contig  x_start  x_end  y_contig  y_start  y_end  runs  matched  {"x_genes".pad_end(width)}  y_genes
         100  +       c             101    200  c             301    400     1     100%  {x_genes.pad_end(width)}  {y_genes}

      """,
  }
}

test "on a circular contig, a line may lie wholly after the origin" with scenarios {
  with_tool(() => {
    expect with_genes(one_repeat, "-j 0", [
      "c|.|region|1|500|.|+|.|Is_circular=true",
      "c|.|gene|481|620|.|+|.|ID=g;Name=A",
      "c|.|CDS|481|495|.|+|0|Parent=g",
      "c|.|CDS|511|620|.|+|0|Parent=g",
      "c|.|gene|811|850|.|-|.|ID=h;Name=B",
    ]) == naming("A", "B")
  })
}

test "a BED gene with a damaged end is refused, even if its name is a number" with scenarios {
  with_tool(() => {
    expect with_genes(one_repeat, "-j 0", [
      "c|300|350|672|0|+|300|350|0|1|50,|0,",
      "c|100|2e+02|{each("TP53", "7157")}|0|+|100|150|0|1|100,|0,",
    ]) == refusal(1, "genes:2: expected a line of GFF3, GTF or BED")
  })
}

test "a gene keeps its name, however its annotator spaces it, and falls back on its ID"
    with scenarios {
  with_tool(() => {
    expect with_genes(one_repeat, "-j 0", [
      `c . gene 101 150 . + . gene_id "x"; gene_name "abc 1";`,
      `c|.|gene|151|180|.|+|.|gene_id  "A";`,
      `c|.|gene|181|200|.|+|.|gene_id "B"; gene_name "";`,
      "c|AUGUSTUS|gene|301|350|.|+|.|g1",
      "c|.|gene|351|380|.|+|.|ID=C;Name=",
      "c|.|gene|381|400|.|+|.|.",
    ]) == naming("abc_1,A,B", "g1,C,?")
  })
}

const spliced_genes = [
  `c|.|transcript|101|190|.|+|.|gene_id "A";`,
  `c|.|CDS|111|120|.|+|0|gene_id "A";`,
  `c|.|CDS|131|140|.|+|0|gene_id "A";`,
  `c|.|CDS|151|160|.|+|0|gene_id "A";`,
  `c|.|transcript|193|199|.|+|.|gene_id "B";`,
  `c|.|transcript|301|330|.|-|.|gene_id "C"; transcript_id "C.1";`,
  `c|.|transcript|321|350|.|-|.|gene_id "C"; transcript_id "C.2"; gene_name "late";`,
  `c|.|transcript|341|380|.|-|.|gene_id "D"; transcript_id "D.1";`,
]

test "with no gene lines, a gene's parts are listed and drawn as that one gene" with scenarios {
  with_tool(() => {
    expect with_genes(one_repeat, "-j 0", spliced_genes) == naming("A,B", "C,D")
    write_file("x.bed", "c 100 190 A 0 +\nc 192 199 B 0 +\nc 300 350 C 0 -\nc 340 380 D 0 -\n")
    for file in ["genes", "x.bed"] {
      expect run_command("x.fa {file} -s 250 -o {file}.ppm").exit_code == 0
    }

    expect read_file_bytes("genes.ppm") == read_file_bytes("x.bed.ppm")
  })
}

test "in GFF3, a gene's parts go by their ID and Parent, and not by their name" with scenarios {
  with_tool(() => {
    expect with_genes(one_repeat, "-j 0", [
      "##gff-version 3",
      "c|.|CDS|111|120|.|+|0|Parent=t1",
      "c|.|mRNA|101|160|.|+|.|ID=t1;Parent=g",
      "c|.|CDS|141|150|.|+|0|Parent=t1",
      "c|.|mRNA|131|170|.|+|.|ID=t2;Parent=g",
      "c|.|CDS|175|180|.|-|0|ID=e",
      "c|.|CDS|191|196|.|-|0|ID=e",
      "c|.|CDS|301|340|.|+|0|ID=p1;gene=tnp",
      "c|.|CDS|337|370|.|+|0|ID=p2;gene=tnp",
    ]) == naming("t1,e", "tnp,tnp")
  })
}

test "a gene has its introns, and copies that share no base or no strand stay apart"
    with scenarios {
  with_tool(() => {
    expect with_genes(one_repeat, "-j 0", [
      `c|.|CDS|51|80|.|+|0|gene_id "long"; transcript_id "L";`,
      `c|.|CDS|221|250|.|+|0|gene_id "long"; transcript_id "L";`,
      `c|.|CDS|301|320|.|+|0|gene_id "dup"; transcript_id "d1";`,
      `c|.|CDS|321|340|.|+|0|gene_id "dup"; transcript_id "d2";`,
      `c|.|CDS|311|330|.|-|0|gene_id "dup"; transcript_id "d1";`,
    ]) == naming("long", "dup,dup,dup")
  })
}

test "on a circular contig, a transcript goes the shorter way around" with scenarios {
  with_tool(() => {
    expect with_genes(one_repeat, "-j 0", [
      "c|.|region|1|500|.|+|.|Is_circular=true",
      "c|.|CDS|451|500|.|+|0|ID=rep",
      "c|.|CDS|21|130|.|+|0|ID=rep",
    ]) == naming("rep", ".")
  })
}

test "warns of genes that it can't show, and goes on" with scenarios {
  with_tool(() => {
    stdout = dotplot("in.fa").stdout
    write_file("x.bed", "chr\t0\t5\nchrM\t0\t5\nchrY\t0\t5\n")
    expect dotplot("in.fa x.bed") == CommandResult {
      stdout,
      stderr: "dotplot: warning: x.bed: left out 2 genes on contigs that the assembly doesn't have, such as chrM\n",
    }

    write_file("x.bed", "")
    expect dotplot("in.fa x.bed")
      == CommandResult { stdout, stderr: "dotplot: warning: x.bed: the file has no genes\n" }
  })
}

test "a line that ends with only a CR doesn't swallow the next" with scenarios {
  with_tool(() => {
    write_file("x.gff", "chr\t.\tgene\t2\t10\t.\t+\t.\tID=a\rchr\t.\tgene\t2\t99\t.\t+\t.\tID=b\r")
    expect dotplot("in.fa x.gff")
      == refusal(1, "x.gff:2: the gene goes past the end of chr, which has 22 bases")
  })
}

type Ending = lf | cr_lf | cr

fn with_endings(text: Str, endings: [Ending; 5]) -> Text {
  var changed = ""
  for index, line in text.lines() {
    changed.add(line)
    changed.add(match endings[index] {
      :lf => "\n"
      :cr_lf => "\r\n"
      :cr => "\r"
    })
  }

  changed
}

test "the files' line endings change nothing" (in_contigs: [Ending; 5], in_genes: [Ending; 5])
    with scenarios {
  with_tool(() => {
    printed = dotplot("in.fa in.gff -k 6")
    saved = read_file_bytes("out.ppm")
    write_file("x.fa", with_endings(assembly, in_contigs))
    write_file("x.gff", with_endings(annotation, in_genes))
    expect dotplot("x.fa x.gff -k 6") == printed
    expect read_file_bytes("out.ppm") == saved
  })
}

// A thorough run also damages these files, to look for a panic.
test "the same genes make the same picture, as each annotator writes them" with scenarios {
  prokka = """
    ##gff-version 3
    ##sequence-region chr 1 22
    chr|Prodigal:002006|CDS|2|19|.|+|0|ID=P_01;Name=ab;gene=ab;product=2%2C3-mutase
    plasmid|Aragorn:001002|tRNA|4|21|.|-|.|ID=P_02;locus_tag=t1;product=tRNA-Ala(tgc)
    ##FASTA
    >chr
    TGATTACAGGNNACCTGAGTCA
    """
  refseq = """
    #gtf-version 2.2
    chr|RefSeq|gene|2|19|.|+|.|gene_id "b1"; transcript_id ""; gbkey "Gene"; gene "ab";
    chr|RefSeq|CDS|2|16|.|+|0|gene_id "b1"; gene "ab"; note "partial; by similarity";
    chr|RefSeq|stop_codon|17|19|.|+|0|gene_id "b1"; gene "ab";
    plasmid|RefSeq|gene|4|21|.|-|.|gene_id "t1"; locus_tag "t1";
    plasmid|RefSeq|transcript|4|21|.|-|.|gene_id "t1"; transcript_id "unassigned_1";
    ###
    """
  ucsc = """
    browser position chr:1-22
    track name=genes description="Two genes" itemRgb="On"
    chr|1|19|ab|0|+|1|19|255,0,0|2|6,6,|0,12,
    plasmid|3|21|t1|0|-|3|3|0|1|18,|0,
    """
  with_tool(() => {
    write_file("plain.bed", "chr 1 19 ab 0 +\nplasmid 3 21 t1 0 -\n")
    printed = dotplot("in.fa plain.bed")
    saved = read_file_bytes("out.ppm")
    write_file("genes", with_tabs(each(prokka, refseq, ucsc)))
    expect dotplot("in.fa genes") == printed
    expect read_file_bytes("out.ppm") == saved
  })
}

test "saves the plot as a PPM" with scenarios {
  with_tool(() => {
    expect dotplot("in.fa in.gff -k 6").exit_code == 0
    ppm = read_file_bytes("out.ppm") else panic("nothing was saved")
    pixels = ppm.strip_prefix("P6\n570 190\n255\n") else panic("the header is wrong")
    expect pixels.size == 570 * 190 * 3
    for color in [
      palette.forward_match,
      palette.reverse_match,
      palette.forward_gene,
      palette.reverse_gene,
    ] {
      expect pixels.chunks(3).any(pixel => pixel == color.opaque().to_packed().le_bytes()[..3])
    }
  })
}

pub fn saved_picture() -> Canvas {
  viewer.opened(read_file_bytes("out.ppm") else panic("nothing was saved"))
}

test "on the gray main diagonal, a tandem duplication is blue and an inversion is orange"
    with scenarios {
  (copied, row, is_blue) = each(
    (
      "GCTGCAGAAGTGCTAATG",
      "    17  +       c             123    139  c             139    155       -16",
      true,
    ),
    (
      "CCTAGCACTTCTGCAGCT",
      "    16  -       c             123    138  c             142    157       -19",
      false,
    ),
  )
  with_tool(() => {
    write_file("x.fa", ">c\n{before_the_copy}{copied}{after_the_copy}\n")
    expect run_command("x.fa -o out.ppm -k 13 -s 16").stdout.lines()[2..] == [row]
    canvas = saved_picture()
    color = canvas.pixel(viewer.corner + 3, viewer.corner + 3)
    (strong, weak) = if is_blue { (color.b, color.r) } else { (color.r, color.b) }
    expect strong > 0.5 and weak < 0.15
    diagonal =
      List.filled_by(16, at => viewer.mark_at(canvas, viewer.corner + at, viewer.corner + at))
    expect diagonal == "SS???SSSSSSSSSSS".bytes
  })
}

test "by default k is 21 and the plot is 1,000 pixels wide, and it replaces an older one"
    with scenarios {
  with_tool(() => {
    write_file("x.fa", ">a\n{"A".repeat(23)}\n")
    write_file("out.ppm", "an older picture")
    expect run_command("x.fa -o out.ppm").stdout.lines()[0]
      == "# 2 runs: 2 forward, 0 reverse complement"
    expect read_file_bytes("out.ppm")?.starts_with("P6\n1120 1168\n") == true
  })
}

test "never replaces its input" with scenarios {
  with_tool(() => {
    expect run_command("in.fa -o ./in.fa") == refusal(2, "the picture would replace in.fa")
    expect run_command("in.fa in.gff -o in.gff") == refusal(2, "the picture would replace in.gff")
    expect read_file("in.fa") == assembly and read_file("in.gff") == annotation
  })
}

test "says so if the picture can't be saved" with scenarios {
  with_tool(() => {
    expect run_command("in.fa -s 16 -o no/out.ppm")
      == refusal(3, "no/out.ppm: no such file or folder")
  })
}

test "whatever fails, no half-written picture is left" with scenarios {
  with_tool(() => check_all_or_nothing("in.fa -s 16 -o out.ppm"))
}

test "a reader that goes away ends the tool with 141" with scenarios {
  with_tool(() => {
    process = start_command("in.fa -o out.ppm -s 16")
    process.close_output()
    expect process.wait_for_exit(1m) == 141
  })
}
