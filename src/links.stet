// Gathers runs into groups, in which each is linked to the others, directly or through more of
// them.
import graph { UnionFind }
import sorted { SortedMap }
import ./runs { Run }

// How many bases a run may begin from where another would have gone on, and still follow it.
pub type Gap = Int where it >= 0

// The runs of each block.
pub fn groups(runs: [Run], gap: Gap) -> List<List<Run>> {
  var by_label = List.filled(runs.size, List<Run>())
  for index, label in labels(runs, gap) { by_label[label].push(runs[index]) }
  by_label.retain(group => not group.is_empty())
  by_label
}

// Only runs with the same strand, x contig and y contig can be linked.
type Track = (Int, Size, Size)

// One end of the run that has this index. Its x and y lie between bases, so that a run's tail is
// just where the head of one that carried it on would be.
data Tip { track: Track, x: Int, y: Int, run: Size }

fn head_of(run: Run, index: Size) -> Tip {
  y = if run.strand == :forward { run.y.offset } else { run.y.offset + run.length }
  Tip { track: track_of(run), x: run.x.offset, y, run: index }
}

fn tail_of(run: Run, index: Size) -> Tip {
  y = if run.strand == :forward { run.y.offset + run.length } else { run.y.offset }
  Tip { track: track_of(run), x: run.x.offset + run.length, y, run: index }
}

fn track_of(run: Run) -> Track { (Int(run.strand), run.x.contig, run.y.contig) }

// Whether it's on a later track, or more than `gap` further along x.
fn Tip.is_far_after(self, other: Tip, gap: Gap) -> Bool {
  if @track == other.track { @x - other.x > gap } else { @track > other.track }
}

// For each run, the index of the first one in its group. A tandem repeat or a wide gap can link
// nearly every pair of runs, so this sweeps along x, and doesn't visit each link.
fn labels(runs: [Run], gap: Gap) -> List<Size> {
  var heads = List.filled_by(runs.size, index => head_of(runs[index], index))
  var tails = List.filled_by(runs.size, index => tail_of(runs[index], index))
  heads.sort_by(tip => (tip.track, tip.x))
  tails.sort_by(tip => (tip.track, tip.x))

  // The window has tails[left..entered].
  var window = Window(), linked = UnionFind.new(), left = 0, entered = 0
  for head in heads {
    while entered < tails.size and not tails[entered].is_far_after(head, gap) {
      window.add(tails[entered].key())
      entered += 1
    }

    while left < entered and head.is_far_after(tails[left], gap) {
      window.remove(tails[left].key())
      left += 1
    }

    window.link(head, gap, edit linked)
  }

  linked.labels(runs.size)
}

// A tail's y, and its run.
type TailKey = (Int, Int)

fn Tip.key(self) -> TailKey { (@y, @run) }

// The tails that are near a head on the x axis, in order of y. Each is known to be in the same
// group as the one before it, unless it's among the `breaks`.
type Window { tails: SortedMap<TailKey, ()>, breaks: SortedMap<TailKey, ()> }

fn Window.new() -> Window { Window { tails: SortedMap.new(), breaks: SortedMap.new() } }

fn Window.add(edit self, tail: TailKey) {
  if first_after(@tails, tail) is some(next) { _ = @breaks.put(next, ()) }
  _ = @tails.put(tail, ())
  _ = @breaks.put(tail, ())
}

fn Window.remove(edit self, tail: TailKey) {
  _ = @tails.remove(tail)
  if @breaks.remove(tail) is none { return }
  if first_after(@tails, tail) is some(next) { _ = @breaks.put(next, ()) }
}

// Links the head to each tail that's near it on the y axis too. After the first, only the breaks
// need a link, and then they aren't breaks any more.
fn Window.link(edit self, head: Tip, gap: Gap, edit linked: UnionFind) {
  // No run has the index -1, so this is the first tail whose y isn't too low.
  first = first_after(@tails, (head.y - gap, -1)) else return
  if first.0 - head.y > gap { return }
  _ = linked.union(head.run, first.1)
  while first_after(@breaks, first) is some(next) and next.0 - head.y <= gap {
    _ = linked.union(head.run, next.1)
    _ = @breaks.remove(next)
  }
}

fn first_after(keys: SortedMap<TailKey, ()>, key: TailKey) -> TailKey? {
  var rest = keys.iter().greater_than(key)
  rest.next()?.key
}
