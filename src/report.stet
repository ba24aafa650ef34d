// The text that the command prints.
import unicode { Align }
import ./blocks { Block }
import ./contigs { Contig, Stretch }
import ./gene_index { GeneIndex }
import ./runs { Run }
import ./survey { Survey }

type Column = (Text, Align)

const place_columns: List<Column> = [
  ("length", :right),
  ("strand", :left),
  ("x_contig", :left),
  ("x_start", :right),
  ("x_end", :right),
  ("y_contig", :left),
  ("y_start", :right),
  ("y_end", :right),
]

const run_columns: List<Column> = [("diagonal", :right)]
const block_columns: List<Column> = [("runs", :right), ("matched", :right)]
const gene_columns: List<Column> = [("x_genes", :left), ("y_genes", :left)]

pub fn of_runs(contigs: [Contig], found: Survey) -> Text {
  summary("run", found.forward_runs, found.reverse_runs)
    + laid_out(place_columns + run_columns, found.longest.map(run => run_row(contigs, run)))
}

// Counts all of the blocks, and lists the first `top`. `genes` is none if no file was given.
pub fn of_blocks(
  contigs: [Contig],
  found: Survey,
  ranked: [Block],
  top: Size,
  genes: GeneIndex?,
) -> Text {
  forward = ranked.count(block => block.strand == :forward)
  var columns = place_columns + block_columns
  if genes is not none { columns.extend(gene_columns) }
  rows = ranked.first_items(top).map(block => block_row(contigs, block, genes))
  summary("run", found.forward_runs, found.reverse_runs)
    + summary("block", forward, ranked.size - forward)
    + laid_out(columns, rows)
}

fn summary(noun: Str, forward: Size, inverted: Size) -> Text {
  total = (forward + inverted).with_noun(noun, "{noun}s")
  "# {total}: {forward.with_commas()} forward, {inverted.with_commas()} reverse complement\n"
}

fn laid_out(columns: [Column], take rows: List<List<Text>>) -> Text {
  if rows.is_empty() { return "" }
  rows.insert(0, columns.map(column => column.0))
  unicode.format_table(rows, columns.map(column => column.1))
}

fn run_row(contigs: [Contig], run: Run) -> List<Text> {
  var cells: List<Text> = ["{run.length}", run.strand.sign]
  cells.append(stretch_cells(contigs, run.x_stretch()))
  cells.append(stretch_cells(contigs, run.y_stretch()))
  cells.push("{run.diagonal()}")
  cells
}

fn block_row(contigs: [Contig], block: Block, genes: GeneIndex?) -> List<Text> {
  var cells: List<Text> = ["{block.length()}", block.strand.sign]
  cells.append(stretch_cells(contigs, block.x))
  cells.append(stretch_cells(contigs, block.y))
  cells.append(["{block.runs}", "{block.matched}%"])
  if genes is some(index) {
    cells.append([index.names_in(block.x), index.names_in(block.y)])
  }

  cells
}

// Positions count from 1 and include both ends, as they do in GFF and BLAST.
fn stretch_cells(contigs: [Contig], stretch: Stretch) -> List<Text> {
  [contigs[stretch.start.contig].name, "{stretch.start.offset + 1}", "{stretch.end().offset}"]
}
