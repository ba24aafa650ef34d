// A block is a group of linked runs, such as those of a repeat whose copies differ here and there.
import ./contigs { Place, Strand }
import ./links { Gap }
import ./runs { Run }

pub data Stretch { start: Place, length: Size }

// The offset just past its last base.
pub fn Stretch.end(self) -> Int { @start.offset + @length }

// `matched` is the percentage of the two stretches' bases that are in its runs, rounded down.
pub data Block { x: Stretch, y: Stretch, strand: Strand, runs: Size, matched: Int }

pub fn Block.length(self) -> Size { max(@x.length, @y.length) }

// The blocks that these runs make, in the order of the list.
pub fn of(runs: [Run], gap: Gap) -> List<Block> {
  var blocks = links.groups(runs, gap).map(group => block_of(group))
  blocks.sort_by(block => {
    (x, y) = (block.x, block.y)
    (
      -block.length(),
      x.start,
      y.start,
      Int(block.strand),
      x.end(),
      y.end(),
      block.runs,
      block.matched,
    )
  })

  blocks
}

fn block_of(group: [Run]) -> Block {
  (x, x_matched) = span(group.map(run => Stretch { start: run.x, length: run.length }))
  (y, y_matched) = span(group.map(run => Stretch { start: run.y, length: run.length }))
  matched = 100 * (x_matched + y_matched) / (x.length + y.length)
  Block { x, y, strand: group[0].strand, runs: group.size, matched }
}

// The stretch from these parts' lowest start to their highest end, and how many of its bases are in
// any of them. They're all on one contig.
fn span(take parts: List<Stretch>) -> (Stretch, Int) {
  parts.sort_by_int(part => part.start.offset)
  start = parts[0].start
  var end = start.offset, covered = 0
  for part in parts {
    if part.end() <= end { continue }
    covered += part.end() - max(end, part.start.offset)
    end = part.end()
  }

  (Stretch { start, length: end - start.offset }, covered)
}
