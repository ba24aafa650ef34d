// Blocks as their ticket words them, worked out slowly, and runs to compare them on.
import random
import ./contigs { Place, Strand }
import ./runs { Run }

// These count from 1 and include both ends, as the list does.
fn x_start(run: Run) -> Int { run.x.offset + 1 }
fn x_end(run: Run) -> Int { run.x.offset + run.length }
fn y_start(run: Run) -> Int { run.y.offset + 1 }
fn y_end(run: Run) -> Int { run.y.offset + run.length }

fn follows(b: Run, a: Run, gap: Int) -> Bool {
  if a.strand != b.strand or a.x.contig != b.x.contig or a.y.contig != b.y.contig { return false }
  on_y = match a.strand {
    :forward => y_start(b) - (y_end(a) + 1)
    :reverse => y_end(b) - (y_start(a) - 1)
  }

  (x_start(b) - (x_end(a) + 1)).abs() <= gap and on_y.abs() <= gap
}

// The runs of each block, found by trying every pair.
pub fn expected_groups(runs: [Run], gap: Int) -> List<List<Run>> {
  var left = copy runs, groups = List<List<Run>>()
  while left.pop() is some(first) {
    var group: List<Run> = [first], done = 0
    while group.get(done) is some(run) {
      linked = left.filter(other => follows(other, run, gap) or follows(run, other, gap))
      left.retain(other => not linked.has(other))
      group.append(linked)
      done += 1
    }

    groups.push(group)
  }

  groups
}

pub type RunCount = Int where 0 <= it <= 120
pub type Room = Int where 1 <= it <= 150
pub type SmallGap = Int where 0 <= it <= 25

// Runs that start anywhere in the first `room` bases of two contigs, in no order. They tie, overlap
// and branch far more often than an assembly's do.
pub fn scattered(count: RunCount, room: Room, seed: u8) -> List<Run> {
  var rng = random.new(seed), runs = List<Run>()
  for _ in 0..count {
    runs.push_unique(Run {
      x: Place { contig: Int(rng.below(8) == 0), offset: rng.below(room) },
      y: Place { contig: Int(rng.below(8) == 0), offset: rng.below(room) },
      length: 1 + rng.below(30),
      strand: Strand.all[rng.below(2)],
    })
  }

  runs
}
