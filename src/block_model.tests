// Blocks as README.md and NOTES.md word them, worked out slowly, and runs to compare them on.
import random
import ./contigs { Place, Strand }
import ./runs { Run }

// These count from 1 and include both ends, as the list does.
fn x_start(run: Run) -> Int { run.x.offset + 1 }
fn x_end(run: Run) -> Int { run.x.offset + run.length }
fn y_start(run: Run) -> Int { run.y.offset + 1 }
fn y_end(run: Run) -> Int { run.y.offset + run.length }

fn follows(b: Run, a: Run, gap: Int) -> Bool {
  if a.strand != b.strand or a.x.contig != b.x.contig or a.y.contig != b.y.contig { return false }
  on_y = match a.strand {
    :forward => y_start(b) - (y_end(a) + 1)
    :reverse => y_end(b) - (y_start(a) - 1)
  }

  (x_start(b) - (x_end(a) + 1)).abs() <= gap and on_y.abs() <= gap
}

// The runs of each block, found by trying every pair.
pub fn expected_groups(runs: [Run], gap: Int) -> List<List<Run>> {
  var left = copy runs, groups = List<List<Run>>()
  while left.pop() is some(first) {
    var group: List<Run> = [first], done = 0
    while group.get(done) is some(run) {
      linked = left.filter(other => follows(other, run, gap) or follows(run, other, gap))
      left.retain(other => not linked.has(other))
      group.append(linked)
      done += 1
    }

    groups.push(group)
  }

  groups
}

// A line of the list, with the contigs as their indexes.
pub data Row {
  length: Int,
  strand: Strand,
  x_contig: Int,
  x_start: Int,
  x_end: Int,
  y_contig: Int,
  y_start: Int,
  y_end: Int,
  runs: Int,
  matched: Int,
}

pub fn Row.text(self) -> Text {
  x = "{@x_contig} {@x_start} {@x_end}"
  y = "{@y_contig} {@y_start} {@y_end}"
  "{@length} {if @strand == :forward { "+" } else { "-" }} {x} {y} {@runs} {@matched}%"
}

fn row_of(group: [Run]) -> Row {
  var on_x = Set<Int>(), on_y = Set<Int>()
  for run in group {
    for base in x_start(run)..=x_end(run) { on_x.add(base) }
    for base in y_start(run)..=y_end(run) { on_y.add(base) }
  }

  (xs, ys) = (on_x.keys().sorted(), on_y.keys().sorted())
  (x_length, y_length) = (xs[xs.size - 1] - xs[0] + 1, ys[ys.size - 1] - ys[0] + 1)
  Row {
    length: max(x_length, y_length),
    strand: group[0].strand,
    x_contig: group[0].x.contig,
    x_start: xs[0],
    x_end: xs[xs.size - 1],
    y_contig: group[0].y.contig,
    y_start: ys[0],
    y_end: ys[ys.size - 1],
    runs: group.size,
    matched: (xs.size + ys.size) * 100 / (x_length + y_length),
  }
}

// Each sort keeps the order of its ties, so the last one counts most.
pub fn expected_rows(runs: [Run], gap: Int) -> List<Row> {
  expected_groups(runs, gap)
    .map(group => row_of(group))
    .sorted_by(row => row.matched)
    .sorted_by(row => row.runs)
    .sorted_by(row => row.y_end)
    .sorted_by(row => row.x_end)
    .sorted_by(row => row.strand == :reverse)
    .sorted_by(row => (row.y_contig, row.y_start))
    .sorted_by(row => (row.x_contig, row.x_start))
    .sorted_by(row => -row.length)
}

pub type RunCount = Int where 0 <= it <= 120
pub type Room = Int where 1 <= it <= 150
pub type SmallGap = Int where 0 <= it <= 25
pub type SmallTop = Int where 0 <= it <= 12

// Runs that start anywhere in the first `room` bases of two contigs, in no order. They tie, overlap
// and branch far more often than an assembly's do.
pub fn scattered(count: RunCount, room: Room, seed: u8) -> List<Run> {
  var rng = random.new(seed), runs = List<Run>()
  for _ in 0..count {
    runs.push_unique(Run {
      x: Place { contig: Int(rng.below(8) == 0), offset: rng.below(room) },
      y: Place { contig: Int(rng.below(8) == 0), offset: rng.below(room) },
      length: 1 + rng.below(30),
      strand: Strand.all[rng.below(2)],
    })
  }

  runs
}
