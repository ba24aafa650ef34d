// These tests run the real main on a simulated machine.
import server/scenarios {
  CommandResult, check_all_or_nothing, read_file, read_file_bytes, run_command, start_command,
  write_file,
}
import ./canvas { Canvas }
import ./command/assemblies { after_the_copy, before_the_copy, short_satellite }
import ./kmer
import ./model
import ./palette
import ./samples { with_tabs }
import ./viewer

// The plasmid has the chromosome's GATTACAGG, and the reverse complement of its CCTGAGTC.
const assembly =
  ">chr a chromosome\r\nTGATTACAGGNN\r\nacctgagtca\r\n>plasmid\nCCCGATTACAGGCAGACTCAGGC\n"

const annotation = """
  ##gff-version 3
  chr\t.\tgene\t2\t10\t.\t+\t.\tID=g1;Name=ab
  plasmid\t.\tregion\t1\t23\t.\t+\t.\tIs_circular=true
  plasmid\t.\tgene\t15\t25\t.\t-\t.\tID=g2
  """

pub fn with_tool(scene: fn()) {
  scenarios.run(main, autostart: false, files: [("in.fa", assembly), ("in.gff", annotation)], scene)
}

// A small picture keeps the tests quick.
pub fn dotplot(arguments: Str) -> CommandResult { run_command("{arguments} -o out.ppm --size 48") }

// Saves the assembly as x.fa and the lines as a file named genes, and runs the command on the two.
pub fn with_genes(fasta: Str, options: Str, lines: [Str]) -> CommandResult {
  write_file("x.fa", fasta)
  write_file("genes", with_tabs(lines.join("\n")) + "\n")
  dotplot("x.fa genes {options}")
}

// Each contig's name is its index, as it is in the models.
pub fn as_fasta(sequences: [Text]) -> Text {
  List.filled_by(sequences.size, n => ">{n}\n{sequences[n]}\n").join("")
}

pub fn refusal(exit_code: u8, message: Str) -> CommandResult {
  CommandResult { exit_code, stderr: "dotplot: {message}\n" }
}

test "prints the longest runs with their positions" with scenarios {
  with_tool(() => {
    expect dotplot("in.fa -k 6") == CommandResult {
      stdout: """
        # 2 runs: 1 forward, 1 reverse complement
        length  strand  x_contig  x_start  x_end  y_contig  y_start  y_end  diagonal
             9  +       chr             2     10  plasmid         4     12        -2
             8  -       chr            14     21  plasmid        15     22        -1

        """,
    }
  })
}

test "the minimum suppresses a run, and --top only leaves it unprinted" with scenarios {
  with_tool(() => {
    whole = dotplot("in.fa -k 6")
    all = whole.stdout.lines()
    expect dotplot("in.fa -k 6 --top 1").stdout.lines() == all[..3]
    expect dotplot("in.fa -k 6 --min-run 9").stdout.lines()
      == ["# 1 run: 1 forward, 0 reverse complement", all[1], all[2]]
    expect dotplot(each("in.fa -k 6 --min-run 10", "in.fa -k 64"))
      == CommandResult { stdout: "# 0 runs: 0 forward, 0 reverse complement\n" }
  })
}

test "a satellite's runs are listed if they reach the minimum, even exactly" with scenarios {
  with_tool(() => {
    write_file("x.fa", short_satellite)
    expect dotplot("x.fa -m 150 -n 4") == CommandResult {
      stdout: """
        # 3 runs: 2 forward, 1 reverse complement
        length  strand  x_contig  x_start  x_end  y_contig  y_start  y_end  diagonal
           152  +       chr           296    447  chr           301    452        -5
           151  -       chr             1    151  chr           752    902      -751
           150  +       chr           299    448  chr           454    603      -155

        """,
    }
  })
}

// The letters that a row's contig, start and end name.
fn letters_at(sequences: [Text], fields: [Str]) -> Text {
  [contig, start, end] = fields.map(number_in) else panic("a stretch has three fields")
  sequences[contig][start - 1..end]
}

fn number_in(field: Str) -> Int { field.to_int() else panic("{field} isn't a number") }

test "each printed row names two stretches of the file that match" (
  steps: [model.Step; 6],
  seed: u8,
  k: kmer.Length,
) with scenarios {
  sequences = model.grown(steps, seed)
  with_tool(() => {
    write_file("x.fa", as_fasta(sequences))
    repeats = model.expected_repeats(sequences, k, 8).size
    lines = run_command("x.fa -k {k} -m 8 -s 16 -o out.ppm").stdout.lines()
    expect lines[0].starts_with("# {repeats.with_commas()} run")
    rows = lines.last_items(max(lines.size - 2, 0))
    expect rows.size == min(repeats, 10)
    for row in rows {
      fields = row.words().list()
      x = letters_at(sequences, fields[2..5])
      y = letters_at(sequences, fields[5..8])
      expect x == if fields[1] == "+" { y } else { model.reverse_complement(y) }
      expect number_in(fields[0]) == x.size
      expect number_in(fields[8]) == number_in(fields[3]) - number_in(fields[6])
    }
  })
}

test "refuses a number that's out of range" with scenarios {
  with_tool(() => {
    expect dotplot("in.fa -k {each(0, 65)}") == refusal(2, "--kmer must be 1 to 64 (see --help)")
    expect run_command("in.fa -o out.ppm -s {each(15, 4097)}")
      == refusal(2, "--size must be 16 to 4096 (see --help)")
    option = each("--min-run", "--top")
    expect dotplot("in.fa {option} -1")
      == refusal(2, "{option} must be at least 0, and not too large (see --help)")
  })
}

test "says what's wrong with the contigs, and where" with scenarios {
  with_tool(() => {
    expect dotplot("x.fa") == refusal(2, "x.fa: no such file or folder")
    write_file("x.fa", ">a\nACGT\nAC?T\n")
    expect dotplot("x.fa") == refusal(1, "x.fa:3: ? isn't a base")
    write_file("x.fa", "")
    expect dotplot("x.fa") == refusal(1, "x.fa: the file has no bases")
  })
}

test "a line that ends with only a CR doesn't swallow the next" with scenarios {
  with_tool(() => {
    write_file("x.gff", "chr\t.\tgene\t2\t10\t.\t+\t.\tID=a\rchr\t.\tgene\t2\t99\t.\t+\t.\tID=b\r")
    expect dotplot("in.fa x.gff")
      == refusal(1, "x.gff:2: the gene goes past the end of chr, which has 22 bases")
  })
}

type Ending = lf | cr_lf | cr

fn with_endings(text: Str, endings: [Ending; 5]) -> Text {
  var changed = ""
  for index, line in text.lines() {
    changed.add(line)
    changed.add(match endings[index] {
      :lf => "\n"
      :cr_lf => "\r\n"
      :cr => "\r"
    })
  }

  changed
}

test "the files' line endings change nothing" (in_contigs: [Ending; 5], in_genes: [Ending; 5])
    with scenarios {
  with_tool(() => {
    printed = dotplot("in.fa in.gff -k 6")
    saved = read_file_bytes("out.ppm")
    write_file("x.fa", with_endings(assembly, in_contigs))
    write_file("x.gff", with_endings(annotation, in_genes))
    expect dotplot("x.fa x.gff -k 6") == printed
    expect read_file_bytes("out.ppm") == saved
  })
}

test "saves the plot as a PPM" with scenarios {
  with_tool(() => {
    expect dotplot("in.fa in.gff -k 6").exit_code == 0
    ppm = read_file_bytes("out.ppm") else panic("nothing was saved")
    pixels = ppm.strip_prefix("P6\n570 190\n255\n") else panic("the header is wrong")
    expect pixels.size == 570 * 190 * 3
    for color in [
      palette.forward_match,
      palette.reverse_match,
      palette.forward_gene,
      palette.reverse_gene,
    ] {
      expect pixels.chunks(3).any(pixel => pixel == color.opaque().to_packed().le_bytes()[..3])
    }
  })
}

pub fn saved_picture() -> Canvas {
  viewer.opened(read_file_bytes("out.ppm") else panic("nothing was saved"))
}

test "on the gray main diagonal, a tandem duplication is blue and an inversion is orange"
    with scenarios {
  (copied, row, is_blue) = each(
    (
      "GCTGCAGAAGTGCTAATG",
      "    17  +       c             123    139  c             139    155       -16",
      true,
    ),
    (
      "CCTAGCACTTCTGCAGCT",
      "    16  -       c             123    138  c             142    157       -19",
      false,
    ),
  )
  with_tool(() => {
    write_file("x.fa", ">c\n{before_the_copy}{copied}{after_the_copy}\n")
    expect run_command("x.fa -o out.ppm -k 13 -s 16").stdout.lines()[2..] == [row]
    canvas = saved_picture()
    color = canvas.pixel(viewer.corner + 3, viewer.corner + 3)
    (strong, weak) = if is_blue { (color.b, color.r) } else { (color.r, color.b) }
    expect strong > 0.5 and weak < 0.15
    diagonal =
      List.filled_by(16, at => viewer.mark_at(canvas, viewer.corner + at, viewer.corner + at))
    expect diagonal == "SS???SSSSSSSSSSS".bytes
  })
}

test "by default k is 21 and the plot is 1,000 pixels wide, and it replaces an older one"
    with scenarios {
  with_tool(() => {
    write_file("x.fa", ">a\n{"A".repeat(23)}\n")
    write_file("out.ppm", "an older picture")
    expect run_command("x.fa -o out.ppm").stdout.lines()[0]
      == "# 2 runs: 2 forward, 0 reverse complement"
    expect read_file_bytes("out.ppm")?.starts_with("P6\n1120 1168\n") == true
  })
}

test "never replaces its input" with scenarios {
  with_tool(() => {
    expect run_command("in.fa -o ./in.fa") == refusal(2, "the picture would replace in.fa")
    expect run_command("in.fa in.gff -o in.gff") == refusal(2, "the picture would replace in.gff")
    expect read_file("in.fa") == assembly and read_file("in.gff") == annotation
  })
}

test "says so if the picture can't be saved" with scenarios {
  with_tool(() => {
    expect run_command("in.fa -s 16 -o no/out.ppm")
      == refusal(3, "no/out.ppm: no such file or folder")
  })
}

test "whatever fails, no half-written picture is left" with scenarios {
  with_tool(() => check_all_or_nothing("in.fa -s 16 -o out.ppm"))
}

test "a reader that goes away ends the tool with 141" with scenarios {
  with_tool(() => {
    process = start_command("in.fa -o out.ppm -s 16")
    process.close_output()
    expect process.wait_for_exit(1m) == 141
  })
}
