// The command line, the files and the exit codes.
import cli
import io
import system
import ./axis { Side }
import ./blocks
import ./contigs { Contig }
import ./fasta
import ./gene_file
import ./gene_index { GeneIndex }
import ./genes { Gene }
import ./kmer
import ./links { Gap }
import ./picture
import ./regions { Region }
import ./report
import ./search { Criteria }
import ./survey

// Plots where contigs repeat themselves or each other, and prints the longest runs.
data Options {
  contigs: cli.File,    // the assembly, in FASTA
  genes: cli.File?,     // its genes, in GFF3, GTF or BED
  out: cli.File,        // where to save the picture, as a PPM
  k: kmer.Length = 21,  // the k-mer length
  min_run: Size = 0,    // suppress runs of fewer bases than this
  top: Size = 10,       // how many runs or blocks to print
  join: Gap?,           // list blocks of runs that follow one another within this many bases
  region: Text?,        // show just this CONTIG, or CONTIG:START-END
  size: Side = 1000,    // the plot's width and height, without its margins
}

Options is cli.Cli {
  contigs as "CONTIGS",
  genes as "GENES",
  out as "-o --out FILE",
  k as "-k --kmer K",
  min_run as "-m --min-run BASES",
  top as "-n --top RUNS",
  join as "-j --join GAP",
  region as "-r --region REGION",
  size as "-s --size PIXELS"
}

// Each case holds the message for the user.
type Failure = bad_input(Text) | cannot_start(Text) | write_failed(Text)

// `add_line` gets each line and its number. It fails with a message, and this says where the line
// is.
fn read_lines(file: cli.File, add_line: fn([u8], Size) fails BadLine) {
  var line_number = 0
  io.reader(file.path()).each_line(lines => {
    // `each_line` knows LF and CR LF, but a CR by itself ends a line too.
    for line in lines.split('\r') {
      line_number += 1
      add_line(line, line_number)
    }
  }) catch e {
    fail match e {
      BadLine(bad) => bad_line(file, line_number, bad.message)
      io.Error(error) => Failure.cannot_start(error.unquoted())
    }
  }
}

type BadLine { message: Text }

fn bad_line(file: cli.File, line_number: Size, message: Str) -> Failure {
  :bad_input("{file}:{line_number}: {message}")
}

fn read_contigs(file: cli.File) -> List<Contig> {
  var reader = fasta.Reader()
  read_lines(file, (line, _) => {
    reader.add_line(line) catch e { fail BadLine { message: e.message() } }
  })

  reader.finish() catch e { fail Failure.bad_input("{file}: {e.message()}") }
}

fn read_genes(file: cli.File, contigs: [Contig]) -> List<Gene> {
  var reader = gene_file.Reader(contigs)
  read_lines(file, (line, number) => {
    reader.add_line(line, number) catch e { fail BadLine { message: e.message() } }
  })

  annotation = reader.finish() catch e { fail bad_line(file, e.line_number, e.message()) }
  if annotation.unplaced.keys().first() is some(contig) {
    count = annotation.unplaced.values().sum().with_noun("gene", "genes")
    warn("{file}: left out {count} on contigs that the assembly doesn't have, such as {contig}")
  } else if annotation.genes.is_empty() {
    warn("{file}: the file has no genes")
  }

  take annotation.genes
}

fn read_region(text: Str, contigs: [Contig]) -> Region {
  regions.parse(text, contigs) catch e {
    fail Failure.cannot_start("--region \"{text}\": {e.message()}")
  }
}

fn warn(message: Str) {
  Log.line("dotplot: warning: {system.unquoted_line(message)}")
}

fn refuse_to_replace(input: cli.File, out: cli.File) {
  is_same = io.is_same_file(input.path(), out.path()) catch e {
    fail Failure.cannot_start(e.unquoted())
  }

  if is_same {
    fail Failure.cannot_start("the picture would replace {input}")
  }
}

fn run(options: Options) {
  refuse_to_replace(options.contigs, options.out)
  if options.genes is some(file) { refuse_to_replace(file, options.out) }
  contigs = read_contigs(options.contigs)
  annotated: List<Gene> = if options.genes is some(file) { read_genes(file, contigs) } else { [] }
  region: Region? = if options.region is some(text) { read_region(text, contigs) } else { none }
  criteria = Criteria { k: options.k, minimum: options.min_run }

  // Even the shortest run may link two others, so joining needs them all.
  kept = if options.join is none { options.top } else { Size.largest() }
  found = survey.of(contigs, criteria, kept, options.size, region)
  ppm = picture.draw(contigs, annotated, criteria, found.dots).to_ppm()
  io.save_or_print(options.out.path(), add => add(ppm)) catch e {
    fail Failure.write_failed(e.unquoted())
  }

  listing = if options.join is some(gap) {
    index: GeneIndex? = if options.genes is none { none } else { GeneIndex(annotated) }
    report.of_blocks(contigs, found, blocks.of(found.longest, gap), options.top, index)
  } else {
    report.of_runs(contigs, found)
  }

  io.with_stdout(add => add(listing)) catch e {
    fail Failure.write_failed("the list of runs is incomplete: {e.unquoted()}")
  }
}

fn report_error(exit_code: u8, message: Str) -> u8 {
  io.report(exit_code, "dotplot: {system.unquoted_line(message)}")
}

fn main() -> u8 {
  options = cli.read<Options>("dotplot") catch e { return cli.report(e) }
  run(options) catch failure {
    return match failure {
      :bad_input(message) => report_error(1, message)
      :cannot_start(message) => report_error(2, message)
      :write_failed(message) => report_error(3, message)
    }
  }

  0
}
