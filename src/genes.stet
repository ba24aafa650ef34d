// A gene, as it's drawn and named in the list.
import ./contigs { Place, Strand, Stretch }

// The name may be empty. On a circular contig, the last `past_origin` of a gene's bases wrap around
// to the contig's start.
pub data Gene { name: Text, start: Place, length: Size, strand: Strand?, past_origin: Size = 0 }

// The same gene, with whatever goes past the end of its contig wrapped around to the start.
pub fn Gene.wrapped(take self, contig_size: Size) -> Gene {
  past_origin = max(@start.offset + @length - contig_size, 0)
  Gene { ..self, past_origin }
}

// A piece is as much of a gene as lies on one side of the origin, so there are two if it wraps.
// They go from the gene's start to its end.
pub fn Gene.pieces(self) -> List<Stretch> {
  first = Stretch { start: @start, length: @length - @past_origin }
  if @past_origin == 0 { return [first] }
  [first, Stretch { start: Place { ..@start, offset: 0 }, length: @past_origin }]
}

// Each piece comes with its gene's index.
pub fn pieces_in_order(genes: [Gene]) -> List<(Stretch, Size)> {
  var pieces = List<(Stretch, Size)>()
  for index, gene in genes {
    for piece in gene.pieces() { pieces.push((piece, index)) }
  }

  pieces.sort_by(((piece, _)) => piece.start)
  pieces
}
