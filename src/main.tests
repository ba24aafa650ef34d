// These tests run the real main on a simulated machine.
import server/scenarios { CommandResult, run_command, start_command, write_file }

// The plasmid has the chromosome's GATTACAGG, and the reverse complement of its CCTGAGTC.
const assembly =
  ">chr a chromosome\r\nTGATTACAGGNN\r\nacctgagtca\r\n>plasmid\nCCCGATTACAGGCAGACTCAGGC\n"

fn with_tool(scene: fn()) {
  scenarios.run(main, autostart: false, files: [("in.fa", assembly)], scene)
}

fn refusal(exit_code: u8, message: Str) -> CommandResult {
  CommandResult { exit_code, stderr: "dotplot: {message}\n" }
}

test "prints the longest runs with their positions" with scenarios {
  with_tool(() => {
    expect run_command("in.fa -k 6") == CommandResult {
      stdout: """
        # 2 runs: 1 forward, 1 reverse complement
        length  strand  x_contig  x_start  x_end  y_contig  y_start  y_end  diagonal
             9  +       chr             2     10  plasmid         4     12        -2
             8  -       chr            14     21  plasmid        15     22        -1

        """,
    }
  })
}

test "the minimum suppresses a run, and --top only leaves it unprinted" with scenarios {
  with_tool(() => {
    whole = run_command("in.fa -k 6")
    all = whole.stdout.lines()
    expect run_command("in.fa -k 6 --top 1").stdout.lines() == all[..3]
    expect run_command("in.fa -k 6 --min-run 9").stdout.lines()
      == ["# 1 run: 1 forward, 0 reverse complement", all[1], all[2]]
    expect run_command(each("in.fa -k 6 --min-run 10", "in.fa -k 64"))
      == CommandResult { stdout: "# 0 runs: 0 forward, 0 reverse complement\n" }
  })
}

test "refuses a number that's out of range" with scenarios {
  with_tool(() => {
    result = run_command("in.fa {each("-k 0", "-k 65", "--min-run -1", "--top -1")}")
    expect result.exit_code == 2 and result.stdout == ""
  })
}

test "says what's wrong with the contigs, and where" with scenarios {
  with_tool(() => {
    expect run_command("x.fa") == refusal(2, "x.fa: no such file or folder")
    write_file("x.fa", ">a\nACGT\nAC?T\n")
    expect run_command("x.fa") == refusal(1, "x.fa:3: ? isn't a base")
    write_file("x.fa", "")
    expect run_command("x.fa") == refusal(1, "x.fa: the file has no bases")
  })
}

test "a reader that goes away ends the tool with 141" with scenarios {
  with_tool(() => {
    process = start_command("in.fa")
    process.close_output()
    expect process.wait_for_exit(1m) == 141
  })
}
