// The command's main job: the list of runs, and the picture.
import server/scenarios { CommandResult, read_file_bytes, run_command, write_file }
import ../kmer
import ../main { as_fasta, dotplot, saved_picture, with_tool }
import ../model
import ../palette
import ../viewer
import ./assemblies { after_the_copy, before_the_copy, inverted_as_rna, short_satellite }

test "prints the longest runs with their positions" with scenarios {
  with_tool(() => {
    expect dotplot("in.fa -k 6") == CommandResult {
      stdout: """
        # 2 runs: 1 forward, 1 reverse complement
        length  strand  x_contig  x_start  x_end  y_contig  y_start  y_end  diagonal
             9  +       chr             2     10  plasmid         4     12        -2
             8  -       chr            14     21  plasmid        15     22        -1

        """,
    }
  })
}

test "the minimum suppresses a run, and --top only leaves it unprinted" with scenarios {
  with_tool(() => {
    whole = dotplot("in.fa -k 6")
    all = whole.stdout.lines()
    expect dotplot("in.fa -k 6 --top 1").stdout.lines() == all[..3]
    expect dotplot("in.fa -k 6 --min-run 9").stdout.lines()
      == ["# 1 run: 1 forward, 0 reverse complement", all[1], all[2]]
    expect dotplot(each("in.fa -k 6 --min-run 10", "in.fa -k 64"))
      == CommandResult { stdout: "# 0 runs: 0 forward, 0 reverse complement\n" }
  })
}

test "a satellite's runs are listed if they reach the minimum, even exactly" with scenarios {
  with_tool(() => {
    write_file("x.fa", short_satellite)
    expect dotplot("x.fa -m 150 -n 4") == CommandResult {
      stdout: """
        # 3 runs: 2 forward, 1 reverse complement
        length  strand  x_contig  x_start  x_end  y_contig  y_start  y_end  diagonal
           152  +       chr           296    447  chr           301    452        -5
           151  -       chr             1    151  chr           752    902      -751
           150  +       chr           299    448  chr           454    603      -155

        """,
    }
  })
}

test "a satellite's runs are found on both strands, and in another contig" with scenarios {
  changed = [
    96, 303, 386, 653, 673, 819, 979, 1227, 1572, 1587, 1701, 1861, 1955, 2005, 2028, 2035, 2133,
    2269, 2295, 2382, 2424, 2685, 2807, 2915,
  ]
  var satellite = ""
  for at in 0..3000 {
    satellite.push(if changed.has(at) { 'C' } else { "AAGAG"[at % 5] })
  }

  back = model.reverse_complement(satellite[1000..2200])
  with_tool(() => {
    write_file("x.fa", ">sat\n{satellite}\n>back\n{back}\n")
    expect dotplot("x.fa -m 250 -n 4") == CommandResult {
      stdout: """
        # 178 runs: 95 forward, 83 reverse complement
        length  strand  x_contig  x_start  x_end  y_contig  y_start  y_end  diagonal
          1200  -       sat          1001   2200  back            1   1200      1000
           339  +       sat          1229   1567  sat          1234   1572        -5
           339  -       sat          1229   1567  back          629    967       600
           339  -       sat          1234   1572  back          634    972       600

        """,
    }
  })
}

test "at the longest k, u matches T and an ambiguous letter splits a run" with scenarios {
  with_tool(() => {
    write_file("x.fa", inverted_as_rna.replace("\n", "\r") + "\r")
    expect dotplot("x.fa -k 64") == CommandResult {
      stdout: """
        # 2 runs: 0 forward, 2 reverse complement
        length  strand  x_contig  x_start  x_end  y_contig  y_start  y_end  diagonal
            81  -       a              91    171  b              10     90        81
            69  -       a              21     89  b              92    160       -71

        """,
    }
  })
}

test "a palindrome is listed with itself, and ties go by x, then by y, and then forward first"
    with scenarios {
  with_tool(() => {
    write_file("x.fa", ">a\nTTGAATTCTTNGGGAATTCGG\n>b\nCCCGAATTCAC\n")
    expect dotplot("x.fa -k 6 -n 7") == CommandResult {
      stdout: """
        # 9 runs: 3 forward, 6 reverse complement
        length  strand  x_contig  x_start  x_end  y_contig  y_start  y_end  diagonal
             8  -       a              14     21  b               2      9        12
             7  -       a               2      8  b               4     10        -2
             6  -       a               3      8  a               3      8         0
             6  +       a               3      8  a              14     19       -11
             6  -       a               3      8  a              14     19       -11
             6  +       a               3      8  b               4      9        -1
             6  -       a              14     19  a              14     19         0

        """,
    }
  })
}

// The letters that a row's contig, start and end name.
fn letters_at(sequences: [Text], fields: [Str]) -> Text {
  [contig, start, end] = fields.map(number_in) else panic("a stretch has three fields")
  sequences[contig][start - 1..end]
}

fn number_in(field: Str) -> Int { field.to_int() else panic("{field} isn't a number") }

test "each printed row names two stretches of the file that match" (
  steps: [model.Step; 6],
  seed: u8,
  k: kmer.Length,
) with scenarios {
  sequences = model.grown(steps, seed)
  with_tool(() => {
    write_file("x.fa", as_fasta(sequences))
    repeats = model.expected_repeats(sequences, k, 8).size
    lines = run_command("x.fa -k {k} -m 8 -s 16 -o out.ppm").stdout.lines()
    expect lines[0].starts_with("# {repeats.with_commas()} run")
    rows = lines.last_items(max(lines.size - 2, 0))
    expect rows.size == min(repeats, 10)
    for row in rows {
      fields = row.words().list()
      x = letters_at(sequences, fields[2..5])
      y = letters_at(sequences, fields[5..8])
      expect x == if fields[1] == "+" { y } else { model.reverse_complement(y) }
      expect number_in(fields[0]) == x.size
      expect number_in(fields[8]) == number_in(fields[3]) - number_in(fields[6])
    }
  })
}

test "saves the plot as a PPM" with scenarios {
  with_tool(() => {
    expect dotplot("in.fa in.gff -k 6").exit_code == 0
    ppm = read_file_bytes("out.ppm") else panic("nothing was saved")
    pixels = ppm.strip_prefix("P6\n570 190\n255\n") else panic("the header is wrong")
    expect pixels.size == 570 * 190 * 3
    for color in [
      palette.forward_match,
      palette.reverse_match,
      palette.forward_gene,
      palette.reverse_gene,
    ] {
      expect pixels.chunks(3).any(pixel => pixel == color.opaque().to_packed().le_bytes()[..3])
    }
  })
}

test "on the gray main diagonal, a tandem duplication is blue and an inversion is orange"
    with scenarios {
  (copied, row, is_blue) = each(
    (
      "GCTGCAGAAGTGCTAATG",
      "    17  +       c             123    139  c             139    155       -16",
      true,
    ),
    (
      "CCTAGCACTTCTGCAGCT",
      "    16  -       c             123    138  c             142    157       -19",
      false,
    ),
  )
  with_tool(() => {
    write_file("x.fa", ">c\n{before_the_copy}{copied}{after_the_copy}\n")
    expect run_command("x.fa -o out.ppm -k 13 -s 16").stdout.lines()[2..] == [row]
    canvas = saved_picture()
    color = canvas.pixel(viewer.corner + 3, viewer.corner + 3)
    (strong, weak) = if is_blue { (color.b, color.r) } else { (color.r, color.b) }
    expect strong > 0.5 and weak < 0.15
    diagonal =
      List.filled_by(16, at => viewer.mark_at(canvas, viewer.corner + at, viewer.corner + at))
    expect diagonal == "SS???SSSSSSSSSSS".bytes
  })
}
