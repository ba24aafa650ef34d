// The command with --region: what's listed, what's drawn, and which regions are refused.
import server/scenarios { CommandResult, read_file, run_command, write_file }
import ../block_model { SmallGap, SmallTop }
import ../main { as_fasta, dotplot, refusal, saved_picture, with_genes, with_tool }
import ../model
import ../viewer
import ./assemblies { chr_and_plasmid, far_inversion, name_with_a_colon, one_inversion }

test "a region lists just the runs that have both copies in it, at its contig's positions"
    with scenarios {
  with_tool(() => {
    write_file("x.fa", chr_and_plasmid)
    expect dotplot("x.fa -k 15 --region chr:231-580") == CommandResult {
      stdout: """
        # 2 runs: 1 forward, 1 reverse complement
        length  strand  x_contig  x_start  x_end  y_contig  y_start  y_end  diagonal
            42  +       chr           249    290  chr           412    453      -163
            29  -       chr           311    339  chr           465    493      -154

        """,
    }

    expect dotplot("x.fa -k 15 -r plasmid -n 1") == CommandResult {
      stdout: """
        # 1 run: 0 forward, 1 reverse complement
        length  strand  x_contig  x_start  x_end  y_contig  y_start  y_end  diagonal
            34  -       plasmid        76    109  plasmid       130    163       -54

        """,
    }
  })
}

test "a contig whose name looks like a region may be shown whole or in part" with scenarios {
  with_tool(() => {
    write_file("x.fa", name_with_a_colon)
    expect dotplot("x.fa -k 15 -r c:1-90") == CommandResult {
      stdout: """
        # 2 runs: 1 forward, 1 reverse complement
        length  strand  x_contig  x_start  x_end  y_contig  y_start  y_end  diagonal
            30  -       c:1-90         71    100  c:1-90        110    139       -39
            20  +       c:1-90          9     28  c:1-90         36     55       -27

        """,
    }

    expect dotplot("x.fa -k 15 -r c:1-90:63-150") == CommandResult {
      stdout: """
        # 1 run: 0 forward, 1 reverse complement
        length  strand  x_contig  x_start  x_end  y_contig  y_start  y_end  diagonal
            30  -       c:1-90         71    100  c:1-90        110    139       -39

        """,
    }
  })
}

test "a run that a region cuts is listed whole, and its block has the genes of all of it"
    with scenarios {
  with_tool(() => {
    write_file("x.fa", chr_and_plasmid)
    write_file("x.bed", "chr\t248\t260\tbefore\nchr\t445\t460\tafter\n")
    expect dotplot("x.fa -k 15 -m 42 -r chr:270-440").stdout.lines()[2..]
      == ["    42  +       chr           249    290  chr           412    453      -163"]
    expect dotplot("x.fa x.bed -k 15 -j 0 -r chr:270-440").stdout.lines()[3..] == [
      "    42  +       chr           249    290  chr           412    453     1     100%  before   after",
    ]
  })
}

test "an inversion that both of a region's edges cut is listed whole, with genes outside it"
    with scenarios {
  with_tool(() => {
    expect with_genes(one_inversion, "-m 100 -j 0 -r c:171-330", [
      "c|100|130|left",
      "c|370|420|right",
      "c|220|280|between",
    ])
      == CommandResult {
        stdout: """
          # 1 run: 0 forward, 1 reverse complement
          # 1 block: 0 forward, 1 reverse complement
          length  strand  x_contig  x_start  x_end  y_contig  y_start  y_end  runs  matched  x_genes  y_genes
             101  -       c             101    201  c             300    400     1     100%  left     right

          """,
      }
  })
}

test "--join joins a region's runs, and genes elsewhere cause no warning" with scenarios {
  features = """
    ##gff-version 3
    chr|.|gene|51|120|.|+|.|Name=far
    chr|.|gene|1041|1145|.|+|.|Name=tnpA
    chr|.|gene|1196|1240|.|-|.|Name=insA
    chr|.|gene|1241|1295|.|-|.|Name=insB
    tig2|.|gene|3|30|.|+|.|Name=other
    """
  with_tool(() => {
    expect with_genes(far_inversion, "--region chr:1,001-1,350 --join 5", features.lines())
      == CommandResult {
        stdout: """
          # 3 runs: 0 forward, 3 reverse complement
          # 1 block: 0 forward, 1 reverse complement
          length  strand  x_contig  x_start  x_end  y_contig  y_start  y_end  runs  matched  x_genes  y_genes
              90  -       chr          1051   1140  chr          1201   1290     3      97%  tnpA     insB,insA

          """,
      }
  })
}

test "--join lists the model's blocks of just the runs that a region shows" (
  steps: [model.Step; 6],
  seed: u8,
  gap: SmallGap,
  top: SmallTop,
) with scenarios {
  sequences = model.grown(steps, seed)
  region = model.some_region(sequences, seed)
  counted = model.expected_repeats(sequences, 4, 6, region)
  with_tool(() => {
    write_file("x.fa", as_fasta(sequences))
    range = "{region.contig}:{region.start + 1}-{region.end}"
    printed = run_command("x.fa -k 4 -m 6 -n {top} -s 16 -j {gap} -r {range} -o out.ppm").stdout
    lines = printed.lines()
    expect lines[0].starts_with("# {counted.size.with_commas()} run")
    expect lines.last_items(max(lines.size - 3, 0)).map(line => line.words().list().join(" "))
      == block_model.expected_rows(counted, gap).first_items(top).map(row => row.text())
  })
}

test "a whole contig's plot and margins are those of a file that has only that contig"
    with scenarios {
  with_tool(() => {
    write_file("x.fa", chr_and_plasmid)
    write_file("x.bed", "chr\t0\t600\tother\t0\t-\nplasmid\t20\t150\trepA\t0\t+\n")
    printed = run_command("x.fa x.bed -k 15 -s 200 -r plasmid -o out.ppm")
    zoomed = saved_picture()
    write_file("x.fa", ">{chr_and_plasmid.cut_last('>').1 else panic("it has headers")}")
    write_file("x.bed", "plasmid\t20\t150\trepA\t0\t+\n")
    expect run_command("x.fa x.bed -k 15 -s 200 -o out.ppm") == printed
    alone = saved_picture()
    for y in 0..viewer.corner + 210 {
      for x in 0..viewer.corner + 232 { expect zoomed.pixel(x, y) == alone.pixel(x, y) }
    }
  })
}

test "a region that's shorter than k still gives a picture" with scenarios {
  with_tool(() => {
    write_file("x.fa", name_with_a_colon)
    expect dotplot("x.fa -k 15 -r c:80-80")
      == CommandResult { stdout: "# 0 runs: 0 forward, 0 reverse complement\n" }
    expect viewer.labels_across(saved_picture(), viewer.corner + 77, viewer.small)
        .map(label => label.text)
      == ["c:80-80, 1 base, k = 15, runs of at least 15 bases"]
  })
}

test "a wrong region is quoted, and no picture is saved" with scenarios {
  (region, problem) = each(
    ("plasmid:100-181", "it goes past the end of plasmid, which has 180 bases"),
    ("chrX:1-50", "the assembly has no contig named \"chrX\""),
    ("empty", "the contig has no bases"),
    ("chr:1,000", "expected two whole numbers after the last colon, as START-END"),
    ("chr:0-50", "positions count from 1"),
    ("chr:51-50", "the start is after the end"),
  )
  with_tool(() => {
    write_file("x.fa", "{chr_and_plasmid}\n>empty\n")
    expect dotplot("x.fa -r {region}") == refusal(2, "--region \"{region}\": {problem}")
    expect read_file("out.ppm") is none
  })
}

test "a region can't wrap around a circular contig" with scenarios {
  with_tool(() => {
    expect dotplot("in.fa in.gff -r plasmid:15-25") == refusal(
      2,
      "--region \"plasmid:15-25\": it goes past the end of plasmid, which has 23 bases",
    )
  })
}

test "a mistake in a file is found even outside the region" with scenarios {
  with_tool(() => {
    write_file("x.fa", ">a\nACGT\n>b\nAC?T\n")
    expect dotplot("x.fa -r a") == refusal(1, "x.fa:4: ? isn't a base")
    write_file("x.bed", "chr\t0\t23\n")
    expect dotplot("in.fa x.bed -r plasmid")
      == refusal(1, "x.bed:1: the gene goes past the end of chr, which has 22 bases")
  })
}
