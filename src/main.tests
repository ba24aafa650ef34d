// These tests run the real main on a simulated machine. This file has the helpers for that, and the
// tests of the options, the input and the output. The rest are in command/, by subject.
import server/scenarios {
  CommandResult, check_all_or_nothing, read_file, read_file_bytes, run_command, start_command,
  write_file,
}
import ./canvas { Canvas }
import ./samples { with_tabs }
import ./viewer

// The plasmid has the chromosome's GATTACAGG, and the reverse complement of its CCTGAGTC.
const assembly =
  ">chr a chromosome\r\nTGATTACAGGNN\r\nacctgagtca\r\n>plasmid\nCCCGATTACAGGCAGACTCAGGC\n"

const annotation = """
  ##gff-version 3
  chr\t.\tgene\t2\t10\t.\t+\t.\tID=g1;Name=ab
  plasmid\t.\tregion\t1\t23\t.\t+\t.\tIs_circular=true
  plasmid\t.\tgene\t15\t25\t.\t-\t.\tID=g2
  """

// The machine starts with those two as in.fa and in.gff.
pub fn with_tool(scene: fn()) {
  scenarios.run(main, autostart: false, files: [("in.fa", assembly), ("in.gff", annotation)], scene)
}

// A small picture keeps the tests quick.
pub fn dotplot(arguments: Str) -> CommandResult { run_command("{arguments} -o out.ppm --size 48") }

// Saves the assembly as x.fa and the lines as a file named genes, and runs the command on the two.
pub fn with_genes(fasta: Str, options: Str, lines: [Str]) -> CommandResult {
  write_file("x.fa", fasta)
  write_file("genes", with_tabs(lines.join("\n")) + "\n")
  dotplot("x.fa genes {options}")
}

// Each contig's name is its index, as it is in the models.
pub fn as_fasta(sequences: [Text]) -> Text {
  List.filled_by(sequences.size, n => ">{n}\n{sequences[n]}\n").join("")
}

pub fn refusal(exit_code: u8, message: Str) -> CommandResult {
  CommandResult { exit_code, stderr: "dotplot: {message}\n" }
}

pub fn saved_picture() -> Canvas {
  viewer.opened(read_file_bytes("out.ppm") else panic("nothing was saved"))
}

// The options.

test "by default k is 21 and the plot is 1,000 pixels wide, and it replaces an older one"
    with scenarios {
  with_tool(() => {
    write_file("x.fa", ">a\n{"A".repeat(23)}\n")
    write_file("out.ppm", "an older picture")
    expect run_command("x.fa -o out.ppm").stdout.lines()[0]
      == "# 2 runs: 2 forward, 0 reverse complement"
    expect read_file_bytes("out.ppm")?.starts_with("P6\n1120 1168\n") == true
  })
}

test "refuses a number that's out of range" with scenarios {
  with_tool(() => {
    expect dotplot("in.fa -k {each(0, 65)}") == refusal(2, "--kmer must be 1 to 64 (see --help)")
    expect run_command("in.fa -o out.ppm -s {each(15, 4097)}")
      == refusal(2, "--size must be 16 to 4096 (see --help)")
    option = each("--min-run", "--top")
    expect dotplot("in.fa {option} -1")
      == refusal(2, "{option} must be at least 0, and not too large (see --help)")
  })
}

// The input.

test "says what's wrong with the contigs, and where" with scenarios {
  with_tool(() => {
    expect dotplot("x.fa") == refusal(2, "x.fa: no such file or folder")
    write_file("x.fa", ">a\nACGT\nAC?T\n")
    expect dotplot("x.fa") == refusal(1, "x.fa:3: ? isn't a base")
    write_file("x.fa", "")
    expect dotplot("x.fa") == refusal(1, "x.fa: the file has no bases")
  })
}

test "a line that ends with only a CR doesn't swallow the next" with scenarios {
  with_tool(() => {
    write_file("x.gff", "chr\t.\tgene\t2\t10\t.\t+\t.\tID=a\rchr\t.\tgene\t2\t99\t.\t+\t.\tID=b\r")
    expect dotplot("in.fa x.gff")
      == refusal(1, "x.gff:2: the gene goes past the end of chr, which has 22 bases")
  })
}

type Ending = lf | cr_lf | cr

fn with_endings(text: Str, endings: [Ending; 5]) -> Text {
  var changed = ""
  for index, line in text.lines() {
    changed.add(line)
    changed.add(match endings[index] {
      :lf => "\n"
      :cr_lf => "\r\n"
      :cr => "\r"
    })
  }

  changed
}

test "the files' line endings change nothing" (in_contigs: [Ending; 5], in_genes: [Ending; 5])
    with scenarios {
  with_tool(() => {
    printed = dotplot("in.fa in.gff -k 6")
    saved = read_file_bytes("out.ppm")
    write_file("x.fa", with_endings(assembly, in_contigs))
    write_file("x.gff", with_endings(annotation, in_genes))
    expect dotplot("x.fa x.gff -k 6") == printed
    expect read_file_bytes("out.ppm") == saved
  })
}

// The output.

test "never replaces its input" with scenarios {
  with_tool(() => {
    expect run_command("in.fa -o ./in.fa") == refusal(2, "the picture would replace in.fa")
    expect run_command("in.fa in.gff -o in.gff") == refusal(2, "the picture would replace in.gff")
    expect read_file("in.fa") == assembly and read_file("in.gff") == annotation
  })
}

test "says so if the picture can't be saved" with scenarios {
  with_tool(() => {
    expect run_command("in.fa -s 16 -o no/out.ppm")
      == refusal(3, "no/out.ppm: no such file or folder")
  })
}

test "whatever fails, no half-written picture is left" with scenarios {
  with_tool(() => check_all_or_nothing("in.fa -s 16 -o out.ppm"))
}

test "a reader that goes away ends the tool with 141" with scenarios {
  with_tool(() => {
    process = start_command("in.fa -o out.ppm -s 16")
    process.close_output()
    expect process.wait_for_exit(1m) == 141
  })
}
