// Helpers that several modules' tests use to build their input.
import ./contigs { Base, Contig, Place }

// Names the contigs c1, c2 and so on.
pub fn assembly(sequences: [Text]) -> List<Contig> {
  var contigs = List<Contig>()
  for index, letters in sequences {
    bases = letters.bytes.map(letter => Base("ACGTN".find(letter) else panic("not a base")))
    contigs.push(Contig { name: "c{index + 1}", bases })
  }

  contigs
}

pub fn at(contig: Size, offset: Size) -> Place { Place { contig, offset } }
