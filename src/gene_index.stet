// Names the genes that share a base with a stretch.
import sorted
import unicode
import ./contigs { Place, Stretch }
import ./genes { Gene }

// The pieces are in order of their starts, and are searched as a tree. The middle of each range is
// its root, and `reach` has there the furthest end of any piece in that range.
pub type GeneIndex { genes: [Gene], pieces: List<(Stretch, Size)>, reach: List<Place> }

pub fn GeneIndex.new(all: [Gene]) -> GeneIndex {
  pieces = genes.pieces_in_order(all)
  var reach = pieces.map(((piece, _)) => piece.end())
  _ = raise_roots(edit reach)
  GeneIndex { genes: all, pieces, reach }
}

// Turns each root's own end into the furthest in its range, and returns the furthest of all.
fn raise_roots(edit ends: [Place]) -> Place? {
  if ends.is_empty() { return none }
  root = ends.size / 2
  if raise_roots(edit ends[..root]) is some(end) { ends[root] = max(ends[root], end) }
  if raise_roots(edit ends[root + 1..]) is some(end) { ends[root] = max(ends[root], end) }
  ends[root]
}

// For each gene that has a piece in pieces[low..high], adds that piece's bases in the stretch.
fn GeneIndex.add_shared(
  self,
  stretch: Stretch,
  low: Size,
  high: Size,
  edit shared: Map<Size, Int>,
) {
  if low >= high { return }
  root = low + (high - low) / 2
  if @reach[root] <= stretch.start { return }
  @add_shared(stretch, low, root, edit shared)
  (piece, gene) = @pieces[root]
  if piece.start >= stretch.end() { return }
  if piece.end() > stretch.start { shared.get_or_insert(gene, 0) += piece.shared_bases(stretch) }
  @add_shared(stretch, root + 1, high, edit shared)
}

const most_names = 3

// The genes with the most bases in the stretch, and how many more there are, as in "a,b,c,+2".
pub fn GeneIndex.names_in(self, stretch: Stretch) -> Text {
  var shared = Map<Size, Int>()
  @add_shared(stretch, 0, @pieces.size, edit shared)
  if shared.is_empty() { return "." }
  first = sorted.smallest(shared.entry_list(), most_names, (a, b) => {
    if a.value != b.value { a.value > b.value } else { wins_tie(@genes[a.key], @genes[b.key]) }
  })

  names = first.map(entry => printed_name(@genes[entry.key])).join(",")
  if shared.size > first.size { "{names},+{shared.size - first.size}" } else { names }
}

fn wins_tie(gene: Gene, other: Gene) -> Bool {
  if gene.start != other.start { return gene.start < other.start }
  printed_name(gene) < printed_name(other)
}

fn printed_name(gene: Gene) -> Text {
  var name = ""
  for char in gene.name.chars {
    name.push_char(if char == ',' or char.is_space() { '_' } else { char })
  }

  // The table replaces control characters and drops invisible marks, which may leave nothing.
  shown = unicode.format_table([[name]], [])
  if shown.trim().is_empty() { "?" } else { shown.trim() }
}
