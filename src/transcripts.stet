// Puts transcripts and coding sequences together into the genes that they stand for.
import graph { UnionFind }
import ./contigs { Place, Strand }
import ./genes { Gene, pieces_in_order }

// What a line says that it's a part of.
pub data Lineage { transcript: Text?, gene_id: Text?, parent: Text? }

// A CDS, transcript or RNA line, with the gene that it would be by itself.
pub data Product { gene: Gene, lineage: Lineage, line_number: Size }

// The products that have a piece that isn't inside any gene, other than one on the opposite strand.
pub fn outside_genes(products: [Product], genes: [Gene]) -> List<Product> {
  in_order = pieces_in_order(genes)
  var started = 0, furthest_ends = Map<Strand?, Place>(), outside = Set<Size>()
  for (piece, product) in pieces_in_order(products.map(product => product.gene)) {
    while in_order.get(started) is some((outer, gene)) and outer.start <= piece.start {
      edit end = furthest_ends.get_or_insert(genes[gene].strand, outer.end())
      end = max(end, outer.end())
      started += 1
    }

    own_strand = products[product].gene.strand
    is_inside = furthest_ends.any((strand, end) => {
      end >= piece.end() and (strand == own_strand or strand is none or own_strand is none)
    })

    if not is_inside { outside.add(product) }
  }

  outside.map(product => products[product])
}

// `circles` has the size of each circular contig. The genes are in the order of their first lines
// in `lines`.
pub fn genes_of(lines: [Product], circles: Map<Size, Size>) -> List<Gene> {
  transcripts = by_transcript(lines)
  stretches = transcripts.map(own => around(own.map(line => lines[line].gene), circles))
  var same_gene = UnionFind()
  for kin in relatives(lines, transcripts) { link_overlapping(kin, stretches, edit same_gene) }

  members_of(same_gene, transcripts.size).map(members => {
    stretch = around(members.map(member => stretches[member]), circles)
    Gene { ..stretch, name: first_name(lines, members.flat_map(member => transcripts[member])) }
  })
}

// The indexes of each transcript's lines.
fn by_transcript(lines: [Product]) -> List<List<Size>> {
  var firsts = Map<(Size, Strand?, Text), Size>(), same_transcript = UnionFind()
  for index, Product { gene, lineage, .. } in lines {
    transcript = lineage.transcript else continue
    first = firsts.get_or_insert((gene.start.contig, gene.strand, transcript), index)
    _ = same_transcript.union(first, index)
  }

  members_of(same_transcript, lines.size)
}

fn members_of(sets: UnionFind, count: Size) -> List<List<Size>> {
  labels = sets.labels(count)
  List<Size>.filled_by(count, index => index).group_by(index => labels[index]).values()
}

type Relation = gene_id(Text) | parent(Text)

// For each gene_id and each Parent on a strand, the transcripts that have a line that gives it.
fn relatives(lines: [Product], transcripts: [List<Size>]) -> List<List<Size>> {
  var found = Map<(Strand?, Relation), List<Size>>()
  for transcript, own in transcripts {
    for line in own {
      Product { gene, lineage, .. } = lines[line]
      if lineage.gene_id is some(id) {
        found.get_or_insert((gene.strand, :gene_id(id)), []).push(transcript)
      }

      if lineage.parent is some(id) {
        found.get_or_insert((gene.strand, :parent(id)), []).push(transcript)
      }
    }
  }

  found.values()
}

// Links those of the `chosen` stretches that share a base.
fn link_overlapping(chosen: [Size], stretches: [Gene], edit sets: UnionFind) {
  var furthest: (Place, Size)? = none
  for (piece, index) in pieces_in_order(chosen.map(index => stretches[index])) {
    if furthest is some((end, other)) and piece.start < end {
      _ = sets.union(chosen[other], chosen[index])
      if piece.end() <= end { continue }
    }

    furthest = (piece.end(), index)
  }
}

// The shortest stretch that holds all the parts, which have one contig and strand. It has no name.
fn around(take parts: List<Gene>, circles: Map<Size, Size>) -> Gene {
  require not parts.is_empty()

  parts.sort_by(part => part.start.offset)
  lowest = parts[0]
  end = parts.map(part => end_of(part)).max() else panic("there's a part")
  straight = Gene {
    name: "",
    start: lowest.start,
    length: end - lowest.start.offset,
    strand: lowest.strand,
  }

  size = circles.get(lowest.start.contig) else return straight

  // If the parts overlap all the way around, it's the whole circle from their lowest start.
  var start = lowest.start, widest_gap = -1, reach = end - size
  for part in parts {
    // A stretch that starts at this part leaves out just the gap before it.
    gap = part.start.offset - reach
    if gap > widest_gap {
      start = part.start
      widest_gap = gap
    }

    reach = max(reach, end_of(part))
  }

  Gene { ..straight, start, length: size - max(widest_gap, 0) }.wrapped(size)
}

// This is past its contig's end if it wraps.
fn end_of(part: Gene) -> Int { part.start.offset + part.length }

fn first_name(lines: [Product], own: [Size]) -> Text {
  named = own.filter(line => not lines[line].gene.name.is_empty())
  first = named.min_by(line => lines[line].line_number) else return ""
  lines[first].gene.name
}
