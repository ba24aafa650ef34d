// The command line, the files and the exit codes.
import cli
import io
import system
import ./axis { Side }
import ./contigs { Contig }
import ./fasta
import ./kmer
import ./picture
import ./report
import ./search { Criteria }
import ./survey

// Plots where contigs repeat themselves or each other, and prints the longest runs.
data Options {
  contigs: cli.File,    // the assembly, in FASTA
  out: cli.File,        // where to save the picture, as a PPM
  k: kmer.Length = 21,  // the k-mer length
  min_run: Size = 0,    // suppress runs of fewer bases than this
  top: Size = 10,       // how many runs to print
  size: Side = 1000,    // the plot's width and height, without its margins
}

Options is cli.Cli {
  contigs as "CONTIGS",
  out as "-o --out FILE",
  k as "-k --kmer K",
  min_run as "-m --min-run BASES",
  top as "-n --top RUNS",
  size as "-s --size PIXELS"
}

// Each case holds the message for the user.
type Failure = bad_input(Text) | cannot_start(Text) | write_failed(Text)

fn read_contigs(file: cli.File) -> List<Contig> {
  var reader = fasta.Reader(), line_number = 0
  io.reader(file.path()).each_line(line => {
    line_number += 1
    reader.add_line(line)
  }) catch e {
    fail match e {
      fasta.Problem(problem) => Failure.bad_input("{file}:{line_number}: {problem.message()}")
      io.Error(error) => Failure.cannot_start(error.unquoted())
    }
  }

  reader.finish() catch problem { fail Failure.bad_input("{file}: {problem.message()}") }
}

fn refuse_to_replace(input: cli.File, out: cli.File) {
  is_same = io.is_same_file(input.path(), out.path()) catch e {
    fail Failure.cannot_start(e.unquoted())
  }

  if is_same {
    fail Failure.cannot_start("the picture would replace {input}")
  }
}

fn run(options: Options) {
  refuse_to_replace(options.contigs, options.out)
  contigs = read_contigs(options.contigs)
  criteria = Criteria { k: options.k, minimum: options.min_run }
  found = survey.of(contigs, criteria, options.top, options.size)
  ppm = picture.draw(contigs, found.dots).to_ppm()
  io.save(options.out.path(), ppm) catch e { fail Failure.write_failed(e.unquoted()) }
  io.with_stdout(add => add(report.text(contigs, found))) catch e {
    fail Failure.write_failed("the list of runs is incomplete: {e.unquoted()}")
  }
}

fn report_error(exit_code: u8, message: Str) -> u8 {
  io.report(exit_code, "dotplot: {system.unquoted_line(message)}")
}

fn main() -> u8 {
  options = cli.read<Options>("dotplot") catch e { return cli.report(e) }
  run(options) catch failure {
    return match failure {
      :bad_input(message) => report_error(1, message)
      :cannot_start(message) => report_error(2, message)
      :write_failed(message) => report_error(3, message)
    }
  }

  0
}
