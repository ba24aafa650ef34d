// The command with --join: which runs make a block, how the blocks are listed, and their genes.
import server/scenarios { CommandResult, read_file, read_file_bytes, run_command, write_file }
import ../block_model { SmallGap, SmallTop }
import ../main { as_fasta, dotplot, refusal, with_genes, with_tool }
import ../model
import ./assemblies { diverged, diverged_inversion, hairpin_and_tandem, three_contigs }

test "runs are one block if the gap reaches from each to the next" with scenarios {
  with_tool(() => {
    write_file("x.fa", diverged)
    expect dotplot("x.fa -k 11 --join 7") == CommandResult {
      stdout: """
        # 4 runs: 4 forward, 0 reverse complement
        # 2 blocks: 2 forward, 0 reverse complement
        length  strand  x_contig  x_start  x_end  y_contig  y_start  y_end  runs  matched
            67  +       c               6     66  c             118    184     3      92%
            30  +       c              77    106  c             217    246     1     100%

        """,
    }

    expect dotplot("x.fa -k 11 -j 6") == CommandResult {
      stdout: """
        # 4 runs: 4 forward, 0 reverse complement
        # 3 blocks: 3 forward, 0 reverse complement
        length  strand  x_contig  x_start  x_end  y_contig  y_start  y_end  runs  matched
            40  +       c               6     45  c             118    157     2      97%
            30  +       c              77    106  c             217    246     1     100%
            20  +       c              47     66  c             165    184     1     100%

        """,
    }
  })
}

test "a run that the minimum suppresses links nothing" with scenarios {
  with_tool(() => {
    write_file("x.fa", diverged)
    expect dotplot("x.fa -k 11 -m 15 --join 21") == CommandResult {
      stdout: """
        # 3 runs: 3 forward, 0 reverse complement
        # 3 blocks: 3 forward, 0 reverse complement
        length  strand  x_contig  x_start  x_end  y_contig  y_start  y_end  runs  matched
            30  +       c              77    106  c             217    246     1     100%
            25  +       c               6     30  c             118    142     1     100%
            20  +       c              47     66  c             165    184     1     100%

        """,
    }
  })
}

test "neither a mirror image nor the main diagonal joins a block" with scenarios {
  with_tool(() => {
    write_file("x.fa", hairpin_and_tandem)
    expect dotplot("x.fa -k 11 --join 50") == CommandResult {
      stdout: """
        # 3 runs: 1 forward, 2 reverse complement
        # 2 blocks: 1 forward, 1 reverse complement
        length  strand  x_contig  x_start  x_end  y_contig  y_start  y_end  runs  matched
            34  -       c               2     35  c              41     74     2      97%
            16  +       c              89    104  c             105    120     1     100%

        """,
    }
  })
}

test "no block crosses from one contig to the next, and one may have no genes" with scenarios {
  features = """
    a|22|42|v|0|+
    c|20|31|after|0|-
    """
  with_tool(() => {
    expect with_genes(three_contigs, "-k 11 --join 1000", features.lines()) == CommandResult {
      stdout: """
        # 3 runs: 2 forward, 1 reverse complement
        # 3 blocks: 2 forward, 1 reverse complement
        length  strand  x_contig  x_start  x_end  y_contig  y_start  y_end  runs  matched  x_genes  y_genes
            20  +       a               2     21  b               2     21     1     100%  .        .
            20  -       a              23     42  b              23     42     1     100%  v        .
            20  +       a              44     63  c               1     20     1     100%  .        .

        """,
    }
  })
}

test "at --join 0 each run is a block, and --top only leaves some unprinted" with scenarios {
  with_tool(() => {
    write_file("x.fa", diverged)
    expect dotplot("x.fa -k 11 -n 2 --join 0") == CommandResult {
      stdout: """
        # 4 runs: 4 forward, 0 reverse complement
        # 4 blocks: 4 forward, 0 reverse complement
        length  strand  x_contig  x_start  x_end  y_contig  y_start  y_end  runs  matched
            30  +       c              77    106  c             217    246     1     100%
            25  +       c               6     30  c             118    142     1     100%

        """,
    }
  })
}

test "with no rows there's no heading, and every block is still counted" with scenarios {
  with_tool(() => {
    write_file("x.fa", diverged)
    expect dotplot("x.fa -k 11 -n 0 --join {Int.max_value()}").stdout.lines()
      == ["# 4 runs: 4 forward, 0 reverse complement", "# 1 block: 1 forward, 0 reverse complement"]

    expect dotplot("x.fa -k 64 --join 7").stdout.lines() == [
      "# 0 runs: 0 forward, 0 reverse complement",
      "# 0 blocks: 0 forward, 0 reverse complement",
    ]
  })
}

test "--join lists the model's blocks, and changes neither the picture nor the count of runs" (
  steps: [model.Step; 6],
  seed: u8,
  gap: SmallGap,
  top: SmallTop,
) with scenarios {
  sequences = model.grown(steps, seed)
  counted = model.expected_repeats(sequences, 4, 5)
  expected = block_model.expected_rows(counted, gap)
  forward = expected.count(row => row.strand == :forward)
  with_tool(() => {
    write_file("x.fa", as_fasta(sequences))
    command = "x.fa -k 4 -m 5 -n {top} -s 16"
    plain = run_command("{command} -o plain.ppm").stdout
    printed = run_command("{command} -o out.ppm --join {gap}").stdout
    lines = printed.lines()
    expect read_file_bytes("out.ppm") == read_file_bytes("plain.ppm")
    expect lines[0] == plain.lines()[0]
    expect lines[1].replace(",", "").words().filter_map(word => word.to_int())
      == [expected.size, forward, expected.size - forward]
    expect lines.last_items(max(lines.size - 3, 0)).map(line => line.words().list().join(" "))
      == expected.first_items(top).map(row => row.text())
  })
}

test "a block names the genes that the picture draws in each of its stretches" with scenarios {
  features = """
    ##gff-version 3
    chr|.|region|1|109|.|+|.|Is_circular=true
    chr|.|gene|100|134|.|+|.|Name=dnaA
    chr|.|gene|20|49|.|-|.|Name=IS5 tnp%2CA
    chr|.|gene|40|51|.|.|.|Note=x
    chr|.|gene|68|90|.|+|.|Name=last
    chr|.|gene|69|95|.|+|.|Name=edge
    pl|.|gene|30|41|.|+|.|Name=zeta
    pl|.|gene|50|61|.|-|.|Name=alpha
    chr|.|gene|70|99|.|+|.|Name=beyond
    pl|.|CDS|30|41|.|+|0|Name=hidden
    """
  with_tool(() => {
    expect with_genes(diverged_inversion, "-k 15 --join 4", features.lines()) == CommandResult {
      stdout: """
        # 3 runs: 0 forward, 3 reverse complement
        # 1 block: 0 forward, 1 reverse complement
        length  strand  x_contig  x_start  x_end  y_contig  y_start  y_end  runs  matched  x_genes              y_genes
            67  -       chr             2     68  pl             11     75     3      98%  IS5_tnp_A,dnaA,?,+1  zeta,alpha

        """,
    }
  })
}

test "a file with no genes still gives the blocks their two columns" with scenarios {
  with_tool(() => {
    write_file("x.bed", "")
    expect dotplot("in.fa x.bed -k 6 -n 1 -j 0").stdout.lines()[2..] == [
      "length  strand  x_contig  x_start  x_end  y_contig  y_start  y_end  runs  matched  x_genes  y_genes",
      "     9  +       chr             2     10  plasmid         4     12     1     100%  .        .",
    ]
  })
}

test "--join doesn't change the genes in the picture" with scenarios {
  with_tool(() => {
    expect dotplot("in.fa in.gff -k 6").exit_code == 0
    expect run_command("in.fa in.gff -k 6 -j 9 -s 48 -o joined.ppm").exit_code == 0
    expect read_file_bytes("joined.ppm") == read_file_bytes("out.ppm")
  })
}

test "refuses a gap that isn't a number of bases" with scenarios {
  with_tool(() => {
    expect dotplot("in.fa --join -1") == refusal(2, "--join must be at least 0 (see --help)")
    expect dotplot("in.fa -j {each("1.5", "1k")}")
      == refusal(2, "--join has to be an integer (see --help)")
    expect read_file("out.ppm") is none
  })
}
