// A block is a group of linked runs, such as those of a repeat whose copies differ here and there.
import ./contigs { Contig, Strand, Stretch }
import ./links { Gap }
import ./runs { Run }

// `matched` is the percentage of the two stretches' bases that are in its runs, rounded down.
pub data Block { x: Stretch, y: Stretch, strand: Strand, runs: Size, matched: Int }

pub fn Block.length(self) -> Size { max(@x.length, @y.length) }

// Whether the block has the runs' strand and their count, and on each axis goes from their lowest
// start to their highest end. It reads the runs' own fields, so that it checks `Run.x_stretch` and
// `Run.y_stretch` too.
spec fn Block.is_made_of(self, group: [Run]) -> Bool {
  @runs == group.size
    and (every run in group {
      run.strand == @strand and @x.covers(run.x, run.length) and @y.covers(run.y, run.length)
    })
    and (any run in group { run.x == @x.start })
    and (any run in group { run.y == @y.start })
    and (any run in group { run.x.offset + run.length == @x.start.offset + @x.length })
    and any run in group { run.y.offset + run.length == @y.start.offset + @y.length }
}

// The blocks that these runs make, in the order of the list.
pub fn of(runs: [Run], gap: Gap) -> List<Block> {
  // There's a block for each group, and so no run is left out or counted twice.
  claim result.size == links.groups(runs, gap).size
  claim every group in links.groups(runs, gap) {
    any block in result { block.is_made_of(group) }
  }

  claim every block in result {
    any group in links.groups(runs, gap) { block.is_made_of(group) }
  }

  claim result.sum(block => block.runs) == runs.size
  claim every block in result { 0 <= block.matched <= 100 }
  claim every contigs: List<Contig> {
    if every run in runs { run.is_inside(contigs) } {
      every block in result { block.x.is_inside(contigs) and block.y.is_inside(contigs) }
    }
  }

  var blocks = links.groups(runs, gap).map(group => block_of(group))
  blocks.sort_by(block => {
    (x, y) = (block.x, block.y)
    (
      -block.length(),
      x.start,
      y.start,
      Int(block.strand),
      x.end().offset,
      y.end().offset,
      block.runs,
      block.matched,
    )
  })

  blocks
}

fn block_of(group: [Run]) -> Block {
  proved require group.size > 0, every run in group { links.are_alike(run, group[0]) }
  claim result.is_made_of(group) and 0 <= result.matched <= 100

  (x, x_matched) = covering(group.map(run => run.x_stretch()))
  (y, y_matched) = covering(group.map(run => run.y_stretch()))
  matched = 100 * (x_matched + y_matched) / (x.length + y.length)
  Block { x, y, strand: group[0].strand, runs: group.size, matched }
}

spec fn end_offset(stretch: Stretch) -> Int { stretch.start.offset + stretch.length }

// The stretch from these parts' lowest start to their highest end, and how many of its bases are in
// any of them. They're all on one contig.
fn covering(take parts: List<Stretch>) -> (Stretch, Int) {
  claim any part in old parts { part.start == result.0.start }
  claim any part in old parts { end_offset(part) == end_offset(result.0) }
  claim every part in old parts {
    result.0.start.offset <= part.start.offset and end_offset(part) <= end_offset(result.0)
  }

  claim 0 <= result.1 <= result.0.length

  parts.sort_by_int(part => part.start.offset)
  start = parts[0].start
  var end = start.offset, covered = 0
  for done, part in parts {
    invariant every other in parts[..done] { end_offset(other) <= end }
    invariant if done == 0 {
      end == start.offset
    } else {
      any other in parts { end_offset(other) == end }
    }

    part_end = part.end().offset
    if part_end <= end { continue }
    covered += part_end - max(end, part.start.offset)
    end = part_end
  }

  (Stretch { start, length: end - start.offset }, covered)
}
