// A block is a group of linked runs, such as those of a repeat whose copies differ here and there.
import ./contigs { Contig, Place, Strand }
import ./links { Gap }
import ./runs { Run }

pub data Stretch { start: Place, length: Size }

// The offset just past its last base.
pub fn Stretch.end(self) -> Int { @start.offset + @length }

// `matched` is the percentage of the two stretches' bases that are in its runs, rounded down.
pub data Block { x: Stretch, y: Stretch, strand: Strand, runs: Size, matched: Int }

pub fn Block.length(self) -> Size { max(@x.length, @y.length) }

// Whether the block has the runs' strand and their count, and on each axis goes from their lowest
// start to their highest end.
spec fn Block.is_made_of(self, group: [Run]) -> Bool {
  @runs == group.size
    and (every run in group {
      run.strand == @strand and @x.covers(run.x, run.length) and @y.covers(run.y, run.length)
    })
    and (any run in group { run.x == @x.start })
    and (any run in group { run.y == @y.start })
    and (any run in group { run.x.offset + run.length == @x.start.offset + @x.length })
    and any run in group { run.y.offset + run.length == @y.start.offset + @y.length }
}

spec fn Stretch.covers(self, start: Place, length: Int) -> Bool {
  start.contig == @start.contig
    and @start.offset <= start.offset
    and start.offset + length <= @start.offset + @length
}

spec fn Stretch.is_inside(self, contigs: [Contig]) -> Bool {
  @start.contig < contigs.size and @start.offset + @length <= contigs[@start.contig].bases.size
}

// The blocks that these runs make, in the order of the list.
pub fn of(runs: [Run], gap: Gap) -> List<Block> {
  // There's a block for each group, and so no run is left out or counted twice.
  claim result.size == links.groups(runs, gap).size
  claim every group in links.groups(runs, gap) {
    any block in result { block.is_made_of(group) }
  }

  claim every block in result {
    any group in links.groups(runs, gap) { block.is_made_of(group) }
  }

  claim result.sum(block => block.runs) == runs.size
  claim every block in result { 0 <= block.matched <= 100 }
  claim every contigs: List<Contig> {
    if every run in runs { run.is_inside(contigs) } {
      every block in result { block.x.is_inside(contigs) and block.y.is_inside(contigs) }
    }
  }

  var blocks = links.groups(runs, gap).map(group => block_of(group))
  blocks.sort_by(block => {
    (x, y) = (block.x, block.y)
    (
      -block.length(),
      x.start,
      y.start,
      Int(block.strand),
      x.end(),
      y.end(),
      block.runs,
      block.matched,
    )
  })

  blocks
}

fn block_of(group: [Run]) -> Block {
  proved require group.size > 0, every run in group { links.are_alike(run, group[0]) }
  claim result.is_made_of(group) and 0 <= result.matched <= 100

  (x, x_matched) = span(group.map(run => Stretch { start: run.x, length: run.length }))
  (y, y_matched) = span(group.map(run => Stretch { start: run.y, length: run.length }))
  matched = 100 * (x_matched + y_matched) / (x.length + y.length)
  Block { x, y, strand: group[0].strand, runs: group.size, matched }
}

// The stretch from these parts' lowest start to their highest end, and how many of its bases are in
// any of them. They're all on one contig.
fn span(take parts: List<Stretch>) -> (Stretch, Int) {
  claim any part in old parts { part.start == result.0.start }
  claim any part in old parts { part.end() == result.0.end() }
  claim every part in old parts {
    result.0.start.offset <= part.start.offset and part.end() <= result.0.end()
  }

  claim 0 <= result.1 <= result.0.length

  parts.sort_by_int(part => part.start.offset)
  start = parts[0].start
  var end = start.offset, covered = 0
  for done, part in parts {
    invariant every other in parts[..done] { other.end() <= end }
    invariant if done == 0 {
      end == start.offset
    } else {
      any other in parts { other.end() == end }
    }

    if part.end() <= end { continue }
    covered += part.end() - max(end, part.start.offset)
    end = part.end()
  }

  (Stretch { start, length: end - start.offset }, covered)
}
