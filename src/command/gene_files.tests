// The command with a file of genes: the formats, circular contigs, genes that are put together from
// their parts, and what's refused or warned of.
import server/scenarios { CommandResult, read_file, read_file_bytes, run_command, write_file }
import ../main { dotplot, refusal, with_genes, with_tool }
import ../samples { with_tabs }
import ./assemblies { longer_repeat, one_repeat, repeat_across_an_origin, two_contigs }

// The listing of `two_contigs`, which no genes change.
const their_inversion = CommandResult {
  stdout: """
    # 1 run: 0 forward, 1 reverse complement
    length  strand  x_contig  x_start  x_end  y_contig  y_start  y_end  diagonal
        30  -       c              21     50  p              41     70       -20

    """,
}

// The listing at -j 0 of a repeat of bases 101 on at 301, with these genes in its two stretches.
fn naming(x_genes: Str, y_genes: Str, length: Int = 100) -> CommandResult {
  width = max(x_genes.size, "x_genes".size)
  CommandResult {
    stdout: """
      # 1 run: 1 forward, 0 reverse complement
      # 1 block: 1 forward, 0 reverse complement
      length  strand  x_contig  x_start  x_end  y_contig  y_start  y_end  runs  matched  {"x_genes".pad_end(width)}  y_genes
         {length}  +       c             101    {100 + length}  c             301    {300 + length}     1     100%  {x_genes.pad_end(width)}  {y_genes}

      """,
  }
}

// Formats and names.

// A thorough run also damages these files, to look for a panic.
test "the same genes make the same picture, as each annotator writes them" with scenarios {
  prokka = """
    ##gff-version 3
    ##sequence-region chr 1 22
    chr|Prodigal:002006|CDS|2|19|.|+|0|ID=P_01;Name=ab;gene=ab;product=2%2C3-mutase
    plasmid|Aragorn:001002|tRNA|4|21|.|-|.|ID=P_02;locus_tag=t1;product=tRNA-Ala(tgc)
    ##FASTA
    >chr
    TGATTACAGGNNACCTGAGTCA
    """
  refseq = """
    #gtf-version 2.2
    chr|RefSeq|gene|2|19|.|+|.|gene_id "b1"; transcript_id ""; gbkey "Gene"; gene "ab";
    chr|RefSeq|CDS|2|16|.|+|0|gene_id "b1"; gene "ab"; note "partial; by similarity";
    chr|RefSeq|stop_codon|17|19|.|+|0|gene_id "b1"; gene "ab";
    plasmid|RefSeq|gene|4|21|.|-|.|gene_id "t1"; locus_tag "t1";
    plasmid|RefSeq|transcript|4|21|.|-|.|gene_id "t1"; transcript_id "unassigned_1";
    ###
    """
  ucsc = """
    browser position chr:1-22
    track name=genes description="Two genes" itemRgb="On"
    chr|1|19|ab|0|+|1|19|255,0,0|2|6,6,|0,12,
    plasmid|3|21|t1|0|-|3|3|0|1|18,|0,
    """
  with_tool(() => {
    write_file("plain.bed", "chr 1 19 ab 0 +\nplasmid 3 21 t1 0 -\n")
    printed = dotplot("in.fa plain.bed")
    saved = read_file_bytes("out.ppm")
    write_file("genes", with_tabs(each(prokka, refseq, ucsc)))
    expect dotplot("in.fa genes") == printed
    expect read_file_bytes("out.ppm") == saved
  })
}

test "in BED, a strand may be empty and a feature may have no length" with scenarios {
  with_tool(() => {
    expect with_genes(two_contigs, "", ["c|10|50|a|0|", "c|80|80|site|0|+", "p|20|60|b|0|-"])
      == their_inversion
  })
}

test "a gene keeps its name, however its annotator spaces it, and falls back on its ID"
    with scenarios {
  with_tool(() => {
    expect with_genes(one_repeat, "-j 0", [
      `c . gene 101 150 . + . gene_id "x"; gene_name "abc 1";`,
      `c|.|gene|151|180|.|+|.|gene_id  "A";`,
      `c|.|gene|181|200|.|+|.|gene_id "B"; gene_name "";`,
      "c|AUGUSTUS|gene|301|350|.|+|.|g1",
      "c|.|gene|351|380|.|+|.|ID=C;Name=",
      "c|.|gene|381|400|.|+|.|.",
    ]) == naming("abc_1,A,B", "g1,C,?")
  })
}

test "GFF with a number for its source is told from BED in the same file" with scenarios {
  with_tool(() => {
    expect with_genes(longer_repeat, "-j 0", [
      "c|454|gene|101|160|0.5|+|.|ID=7",
      "c|454|exon|161|200|.|+|.|ID=e",
      "c|454|CDS|111|150|.|-|0|ID=anti",
      "##FASTA",
      ">c",
      "ACGTACGT",
      "c|300|350|672|1000|.|+|0",
    ]) == naming("7,anti", "672", length: 102)
  })
}

test "a gene is found on a contig whose name looks like an escape" with scenarios {
  with_tool(() => {
    write_file("x.fa", ">c%41\n{two_contigs.lines()[1..3].join("")}\n")
    write_file("x.gtf", "c%41\t.\tgene\t61\t130\t.\t+\t.\tgene_id \"a\";\n")
    expect dotplot("x.fa x.gtf")
      == refusal(1, "x.gtf:1: the gene goes past the end of c%41, which has 100 bases")
  })
}

// Circular contigs.

test "a gene may wrap if a later line marks its contig circular, but not another contig"
    with scenarios {
  with_tool(() => {
    (version, gene) = ("##gff-version 3", "p|.|gene|91|110|.|+|.|Name=repA")
    expect with_genes(two_contigs, "", [
      version,
      gene,
      "p|.|region|1|100|.|+|.|ID=p;Is_circular=true",
    ]) == their_inversion
    expect with_genes(two_contigs, "", [
      version,
      gene,
      "c|.|region|1|200|.|+|.|ID=c;Is_circular=true",
    ]) == refusal(1, "genes:2: the gene goes past the end of p, which has 100 bases")
  })
}

test "a feature that's never drawn may have any range and strand, and still makes a circle"
    with scenarios {
  with_tool(() => {
    expect with_genes(two_contigs, "", [
      "##gff-version 3",
      "p|.|region|0|100|.|*|.|ID=p;Is_circular=true",
      "c|.|misc_feature|90|60|.|+|.|ID=m",
      "p|.|gene|91|110|.|+|.|Name=repA",
    ]) == their_inversion
  })
}

test "on a circular contig, a line may lie wholly after the origin" with scenarios {
  with_tool(() => {
    expect with_genes(one_repeat, "-j 0", [
      "c|.|region|1|500|.|+|.|Is_circular=true",
      "c|.|gene|481|620|.|+|.|ID=g;Name=A",
      "c|.|CDS|481|495|.|+|0|Parent=g",
      "c|.|CDS|511|620|.|+|0|Parent=g",
      "c|.|gene|811|850|.|-|.|ID=h;Name=B",
    ]) == naming("A", "B")
  })
}

test "a repeat across an origin is two blocks, and a gene that wraps is in both" with scenarios {
  with_tool(() => {
    expect with_genes(repeat_across_an_origin, "-j 10", [
      "p|.|gene|261|330|.|+|.|Name=rep",
      "m|.|gene|1|90|.|+|.|ID=g",
      "m|.|CDS|1|30|.|+|0|Parent=g",
      "m|.|CDS|61|90|.|+|0|Parent=g",
      "n|.|CDS|1|30|.|+|0|ID=x",
      "n|.|CDS|61|90|.|+|0|ID=x",
      "p|.|region|1|300|.|+|.|Is_circular=true",
    ])
      == CommandResult {
        stdout: """
          # 2 runs: 2 forward, 0 reverse complement
          # 2 blocks: 2 forward, 0 reverse complement
          length  strand  x_contig  x_start  x_end  y_contig  y_start  y_end  runs  matched  x_genes  y_genes
              60  +       p             241    300  c              51    110     1     100%  rep      .
              42  +       p               1     42  c             111    152     1     100%  rep      .

          """,
        stderr: "dotplot: warning: genes: left out 3 genes on contigs that the assembly doesn't have, such as m\n",
      }
  })
}

// Files with no gene lines.

const spliced_genes = [
  `c|.|transcript|101|190|.|+|.|gene_id "A";`,
  `c|.|CDS|111|120|.|+|0|gene_id "A";`,
  `c|.|CDS|131|140|.|+|0|gene_id "A";`,
  `c|.|CDS|151|160|.|+|0|gene_id "A";`,
  `c|.|transcript|193|199|.|+|.|gene_id "B";`,
  `c|.|transcript|301|330|.|-|.|gene_id "C"; transcript_id "C.1";`,
  `c|.|transcript|321|350|.|-|.|gene_id "C"; transcript_id "C.2"; gene_name "late";`,
  `c|.|transcript|341|380|.|-|.|gene_id "D"; transcript_id "D.1";`,
]

test "with no gene lines, a gene's parts are listed and drawn as that one gene" with scenarios {
  with_tool(() => {
    expect with_genes(one_repeat, "-j 0", spliced_genes) == naming("A,B", "C,D")
    write_file("x.bed", "c 100 190 A 0 +\nc 192 199 B 0 +\nc 300 350 C 0 -\nc 340 380 D 0 -\n")
    for file in ["genes", "x.bed"] {
      expect run_command("x.fa {file} -s 250 -o {file}.ppm").exit_code == 0
    }

    expect read_file_bytes("genes.ppm") == read_file_bytes("x.bed.ppm")
  })
}

test "in GFF3, a gene's parts go by their ID and Parent, and not by their name" with scenarios {
  with_tool(() => {
    expect with_genes(one_repeat, "-j 0", [
      "##gff-version 3",
      "c|.|CDS|111|120|.|+|0|Parent=t1",
      "c|.|mRNA|101|160|.|+|.|ID=t1;Parent=g",
      "c|.|CDS|141|150|.|+|0|Parent=t1",
      "c|.|mRNA|131|170|.|+|.|ID=t2;Parent=g",
      "c|.|CDS|175|180|.|-|0|ID=e",
      "c|.|CDS|191|196|.|-|0|ID=e",
      "c|.|CDS|301|340|.|+|0|ID=p1;gene=tnp",
      "c|.|CDS|337|370|.|+|0|ID=p2;gene=tnp",
    ]) == naming("t1,e", "tnp,tnp")
  })
}

test "in RefSeq's GFF3, an mRNA and its CDS are two genes if their gene line is gone"
    with scenarios {
  with_tool(() => {
    expect with_genes(longer_repeat, "-j 0", [
      "c|RefSeq|gene|101|190|.|+|.|ID=gene-1;Name=abc",
      "c|RefSeq|mRNA|101|190|.|+|.|ID=rna-NM_1;Parent=gene-1;Name=NM_1;transcript_id=NM_1",
      "c|RefSeq|CDS|111|130|.|+|0|ID=cds-NP_1;Parent=rna-NM_1;Name=NP_1",
      "c|RefSeq|CDS|151|180|.|+|0|ID=cds-NP_1;Parent=rna-NM_1;Name=NP_1",
      "c|RefSeq|mRNA|301|390|.|+|.|ID=rna-NM_2;Parent=gene-2;Name=NM_2;transcript_id=NM_2",
      "c|RefSeq|CDS|311|330|.|+|0|ID=cds-NP_2;Parent=rna-NM_2;Name=NP_2",
      "c|RefSeq|CDS|351|380|.|+|0|ID=cds-NP_2;Parent=rna-NM_2;Name=NP_2",
    ]) == naming("abc", "NM_2,NP_2", length: 102)
  })
}

test "a gene has its introns, and copies that share no base or no strand stay apart"
    with scenarios {
  with_tool(() => {
    expect with_genes(one_repeat, "-j 0", [
      `c|.|CDS|51|80|.|+|0|gene_id "long"; transcript_id "L";`,
      `c|.|CDS|221|250|.|+|0|gene_id "long"; transcript_id "L";`,
      `c|.|CDS|301|320|.|+|0|gene_id "dup"; transcript_id "d1";`,
      `c|.|CDS|321|340|.|+|0|gene_id "dup"; transcript_id "d2";`,
      `c|.|CDS|311|330|.|-|0|gene_id "dup"; transcript_id "d1";`,
    ]) == naming("long", "dup,dup,dup")
  })
}

test "on a circular contig, a transcript goes the shorter way around" with scenarios {
  with_tool(() => {
    expect with_genes(one_repeat, "-j 0", [
      "c|.|region|1|500|.|+|.|Is_circular=true",
      "c|.|CDS|451|500|.|+|0|ID=rep",
      "c|.|CDS|21|130|.|+|0|ID=rep",
    ]) == naming("rep", ".")
  })
}

// Mistakes and warnings.

test "refuses a gene that's outside its contig, and saves nothing" with scenarios {
  with_tool(() => {
    write_file("x.bed", "chr\t0\t22\nchr\t0\t23\n")
    expect dotplot("in.fa x.bed")
      == refusal(1, "x.bed:2: the gene goes past the end of chr, which has 22 bases")
    expect read_file("out.ppm") is none
  })
}

test "a BED gene with a damaged end is refused, even if its name is a number" with scenarios {
  with_tool(() => {
    expect with_genes(one_repeat, "-j 0", [
      "c|300|350|672|0|+|300|350|0|1|50,|0,",
      "c|100|2e+02|{each("TP53", "7157")}|0|+|100|150|0|1|100,|0,",
    ]) == refusal(1, "genes:2: expected a line of GFF3, GTF or BED")
  })
}

test "with spaces for tabs, a gene whose source is two words is refused" with scenarios {
  with_tool(() => {
    expect with_genes(longer_repeat, "-j 0", [
      "c tool gene 101 160 . + . ID=a",
      "c my tool gene 301 360 . . . ID=b",
    ]) == refusal(1, "genes:2: expected a line of GFF3, GTF or BED")
  })
}

test "warns of genes that it can't show, and goes on" with scenarios {
  with_tool(() => {
    stdout = dotplot("in.fa").stdout
    write_file("x.bed", "chr\t0\t5\nchrM\t0\t5\nchrY\t0\t5\n")
    expect dotplot("in.fa x.bed") == CommandResult {
      stdout,
      stderr: "dotplot: warning: x.bed: left out 2 genes on contigs that the assembly doesn't have, such as chrM\n",
    }

    write_file("x.bed", "")
    expect dotplot("in.fa x.bed")
      == CommandResult { stdout, stderr: "dotplot: warning: x.bed: the file has no genes\n" }
  })
}
