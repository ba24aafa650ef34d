// The command line, the files and the exit codes.
import cli
import io
import system
import ./axis { Side }
import ./contigs { Contig }
import ./fasta
import ./kmer
import ./report
import ./search { Criteria }
import ./survey

// Plots where contigs repeat themselves or each other, and prints the longest runs.
data Options {
  contigs: cli.File,    // the assembly, in FASTA
  k: kmer.Length = 21,  // the k-mer length
  min_run: Size = 0,    // suppress runs of fewer bases than this
  top: Size = 10,       // how many runs to print
  size: Side = 1000,    // the plot's width and height, without its margins
}

Options is cli.Cli {
  contigs as "CONTIGS", k as "-k --kmer K", min_run as "-m --min-run BASES", top as "-n --top RUNS"
}

// Each case holds the message for the user.
type Failure = bad_input(Text) | read_failed(Text) | write_failed(Text)

fn read_contigs(file: cli.File) -> List<Contig> {
  var reader = fasta.Reader(), line_number = 0
  io.reader(file.path()).each_line(line => {
    line_number += 1
    reader.add_line(line)
  }) catch e {
    fail match e {
      fasta.Problem(problem) => Failure.bad_input("{file}:{line_number}: {problem.message()}")
      io.Error(error) => Failure.read_failed(error.unquoted())
    }
  }

  reader.finish() catch problem { fail Failure.bad_input("{file}: {problem.message()}") }
}

fn run(options: Options) {
  contigs = read_contigs(options.contigs)
  criteria = Criteria { k: options.k, minimum: options.min_run }
  found = survey.of(contigs, criteria, options.top, options.size)
  io.with_stdout(add => add(report.text(contigs, found))) catch e {
    fail Failure.write_failed("the list of runs is incomplete: {e.unquoted()}")
  }
}

fn report_error(exit_code: u8, message: Str) -> u8 {
  io.report(exit_code, "dotplot: {system.unquoted_line(message)}")
}

fn main() -> u8 {
  options = cli.read<Options>("dotplot") catch e { return cli.report(e) }
  run(options) catch failure {
    return match failure {
      :bad_input(message) => report_error(1, message)
      :read_failed(message) => report_error(2, message)
      :write_failed(message) => report_error(3, message)
    }
  }

  0
}
