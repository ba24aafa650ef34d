// The text that the command prints.
import unicode { Align }
import ./contigs { Contig, Place }
import ./runs { Run }
import ./survey { Survey }

const columns: List<(Text, Align)> = [
  ("length", :right),
  ("strand", :left),
  ("x_contig", :left),
  ("x_start", :right),
  ("x_end", :right),
  ("y_contig", :left),
  ("y_start", :right),
  ("y_end", :right),
  ("diagonal", :right),
]

pub fn text(contigs: [Contig], found: Survey) -> Text {
  total = (found.forward_runs + found.reverse_runs).with_noun("run", "runs")
  forward = found.forward_runs.with_commas()
  inverted = found.reverse_runs.with_commas()
  summary = "# {total}: {forward} forward, {inverted} reverse complement\n"
  if found.longest.is_empty() { return summary }
  var rows: List<List<Text>> = [columns.map(column => column.0)]
  for run in found.longest { rows.push(row(contigs, run)) }
  summary + unicode.format_table(rows, columns.map(column => column.1))
}

fn row(contigs: [Contig], run: Run) -> List<Text> {
  var cells: List<Text> = ["{run.length}", run.strand.sign]
  cells.append(stretch(contigs, run.x, run.length))
  cells.append(stretch(contigs, run.y, run.length))
  cells.push("{run.diagonal()}")
  cells
}

// Positions count from 1 and include both ends, as they do in GFF and BLAST.
fn stretch(contigs: [Contig], start: Place, length: Size) -> List<Text> {
  [contigs[start.contig].name, "{start.offset + 1}", "{start.offset + length}"]
}
