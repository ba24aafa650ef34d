// Helpers that several modules' tests use to build their input and to compare results.
import ./contigs { Base, Contig, Place }
import ./gene_file { Annotation }
import ./genes { Gene }
import ./runs { Run }

// Names the contigs c1, c2 and so on.
pub fn assembly(sequences: [Text]) -> List<Contig> {
  var contigs = List<Contig>()
  for index, letters in sequences {
    bases = letters.bytes.map(letter => Base("ACGTN".find(letter) else panic("not a base")))
    contigs.push(Contig { name: "c{index + 1}", bases })
  }

  contigs
}

pub fn at(contig: Size, offset: Size) -> Place { Place { contig, offset } }

// The search passes its runs in no particular order.
pub fn in_order(found: [Run]) -> List<Run> {
  found.sorted_by(run => (run.x, run.y, Int(run.strand), run.length))
}

// A test writes a | for each tab in a file of genes, so that the columns can be seen.
pub fn with_tabs(line: Str) -> Text { line.replace("|", "\t") }

// Reads a file of genes that has these lines.
pub fn annotation_in(contigs: [Contig], lines: [Text]) -> Annotation {
  var reader = gene_file.Reader(contigs)
  for index, line in lines { reader.add_line(with_tabs(line), index + 1) }
  reader.finish()
}

pub fn genes_in(contigs: [Contig], lines: [Text]) -> List<Gene> {
  annotation_in(contigs, lines).genes
}
