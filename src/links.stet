// Gathers runs into groups, in which each is linked to the others, directly or through more of
// them.
part proofs/links

import graph { UnionFind }
import sorted { SortedMap }
import ./runs { Run }

// How many bases a run may begin from where another would have gone on, and still follow it.
pub type Gap = Int where it >= 0

pub spec fn are_alike(a: Run, b: Run) -> Bool {
  a.strand == b.strand and a.x.contig == b.x.contig and a.y.contig == b.y.contig
}

// Whether b begins within `gap` bases of where a would have gone on.
pub spec fn follows(b: Run, a: Run, gap: Int) -> Bool {
  on_x = b.x.offset - (a.x.offset + a.length)
  on_y = match a.strand {
    :forward => b.y.offset - (a.y.offset + a.length)
    :reverse => (b.y.offset + b.length) - a.y.offset
  }

  are_alike(a, b) and -gap <= on_x <= gap and -gap <= on_y <= gap
}

// Whether no link leads into this part of the runs, or out of it.
pub spec fn is_closed(part: [Run], runs: [Run], gap: Int) -> Bool {
  every a in runs {
    every b in runs {
      if follows(b, a, gap) { part.has(a) == part.has(b) }
    }
  }
}

// Whether its runs are linked, directly or through others. They are if no closed part splits them.
pub spec fn is_connected(group: [Run], runs: [Run], gap: Int) -> Bool {
  every part: List<Run> {
    if is_closed(part, runs, gap) {
      every a in group {
        every b in group { part.has(a) == part.has(b) }
      }
    }
  }
}

// Whether each run is in exactly one group, with all of the runs that it's linked to and no others.
pub spec fn are_groups_of(found: [List<Run>], runs: [Run], gap: Int) -> Bool {
  (every run: Run {
    found.sum(group => group.count_of(run)) == runs.count_of(run)
  })
    and (every run in runs {
      any group in found { group.has(run) }
    })
    and (every group in found {
      group.size > 0 and every run in group { runs.has(run) }
    })
    and (every group in found { is_closed(group, runs, gap) })
    and every group in found { is_connected(group, runs, gap) }
}

// The runs of each block.
pub fn groups(runs: [Run], gap: Gap) -> List<List<Run>> {
  claim are_groups_of(result, runs, gap)
  claim result.sum(group => group.size) == runs.size
  claim every group in result {
    every run in group { are_alike(run, group[0]) }
  }

  labeled = labels(runs, gap)
  var by_label = List.filled(runs.size, List<Run>())
  for index, label in labeled {
    invariant by_label.sum(group => group.size) == index
    invariant every run: Run {
      by_label.sum(group => group.count_of(run)) == runs[..index].count_of(run)
    }

    invariant every done in 0..index { by_label[labeled[done]].has(runs[done]) }
    invariant every other, group in by_label {
      every run in group {
        any done in 0..index { runs[done] == run and labeled[done] == other }
      }
    }

    by_label[label].push(runs[index])
  }

  prove every group in by_label { is_closed(group, runs, gap) }
  prove every group in by_label { is_connected(group, runs, gap) }
  by_label.retain(group => not group.is_empty())
  prove every group in by_label {
    every run in group { are_alike(run, group[0]) }
  } by {
    prove is_closed(runs.filter(other => are_alike(other, group[0])), runs, gap)
  }

  by_label
}

// Of what `groups` gives at two gaps, each group at the narrower is whole in one at the wider.
pub proof fn raising_the_gap_only_merges(
  before: [List<Run>],
  after: [List<Run>],
  runs: [Run],
  narrow: Gap,
  wide: Gap,
) {
  require narrow <= wide, are_groups_of(before, runs, narrow), are_groups_of(after, runs, wide)

  claim every group in before {
    any merged in after {
      every run in group { merged.has(run) }
    }
  }
}

// Only runs with the same strand, x contig and y contig can be linked.
type Track = (Int, Size, Size)

// One end of the run that has this index. Its x and y lie between bases, so that a run's tail is
// just where the head of one that carried it on would be.
data Tip { track: Track, x: Int, y: Int, run: Size }

fn head_of(run: Run, index: Size) -> Tip {
  y = if run.strand == :forward { run.y.offset } else { run.y.offset + run.length }
  Tip { track: track_of(run), x: run.x.offset, y, run: index }
}

fn tail_of(run: Run, index: Size) -> Tip {
  y = if run.strand == :forward { run.y.offset + run.length } else { run.y.offset }
  Tip { track: track_of(run), x: run.x.offset + run.length, y, run: index }
}

fn track_of(run: Run) -> Track { (Int(run.strand), run.x.contig, run.y.contig) }

// Whether it's on a later track, or more than `gap` further along x.
fn Tip.is_far_after(self, other: Tip, gap: Gap) -> Bool {
  if @track == other.track { @x - other.x > gap } else { @track > other.track }
}

// For each run, the index of the first one in its group. A tandem repeat or a wide gap can link
// nearly every pair of runs, so this sweeps along x, and doesn't visit each link.
fn labels(runs: [Run], gap: Gap) -> List<Size> {
  claim result.size == runs.size and every index, label in result { label <= index }
  claim every a in 0..runs.size {
    every b in 0..runs.size {
      if follows(runs[b], runs[a], gap) { result[a] == result[b] }
    }
  }

  claim every part: List<Run> {
    if is_closed(part, runs, gap) {
      every index, label in result { part.has(runs[index]) == part.has(runs[label]) }
    }
  }

  var heads = List.filled_by(runs.size, index => head_of(runs[index], index))
  var tails = List.filled_by(runs.size, index => tail_of(runs[index], index))
  heads.sort_by(tip => (tip.track, tip.x))
  tails.sort_by(tip => (tip.track, tip.x))

  // The window has tails[left..entered].
  var window = Window(), linked = UnionFind.new(), left = 0, entered = 0
  prove are_heads_of(heads, runs) and is_in_order(heads)
  prove are_tails_of(tails, runs) and is_in_order(tails)
  for done, head in heads {
    invariant window.holds(tails, left, entered) and window.agrees_with(linked)
    invariant is_not_past(heads, done, tails, left, entered, gap)
    invariant has_links(linked, heads, done, tails, gap)
    invariant every part: List<Run> {
      if is_closed(part, runs, gap) { stays_within(linked, part, runs) }
    }

    while entered < tails.size and not tails[entered].is_far_after(head, gap) {
      window.add(tails[entered].key())
      entered += 1
    }

    while left < entered and head.is_far_after(tails[left], gap) {
      invariant window.holds(tails, left, entered) and window.agrees_with(linked)
      invariant every j in 0..left { is_beyond(head, tails[j], gap) }

      window.remove(tails[left].key())
      left += 1
    }

    prove every j in 0..tails.size {
      if is_near(head, tails[j], gap) { left <= j < entered }
    }

    prove every j in left..entered { not is_beyond(head, tails[j], gap) }
    prove every key: TailKey {
      if window.has_near(head, key, gap) {
        0 <= key.1 < runs.size and follows(runs[head.run], runs[key.1], gap)
      }
    }

    window.link(head, gap, edit linked)
  }

  linked.labels(runs.size)
}

// A tail's y, and its run.
type TailKey = (Int, Int)

fn Tip.key(self) -> TailKey { (@y, @run) }

// The tails that are near a head on the x axis, in order of y. Each is known to be in the same
// group as the one before it, unless it's among the `breaks`.
type Window { tails: SortedMap<TailKey, ()>, breaks: SortedMap<TailKey, ()> }
  claim @tails.is_valid() and @breaks.is_valid()
  claim every key: TailKey {
    if @breaks.has(key) { @tails.has(key) }
  }

fn Window.new() -> Window { Window { tails: SortedMap.new(), breaks: SortedMap.new() } }

fn Window.add(edit self, tail: TailKey) {
  claim every key: TailKey { @tails.has(key) == ((old @tails).has(key) or key == tail) }
  claim every linked: UnionFind {
    if (old self).agrees_with(linked) { @agrees_with(linked) }
  }

  if first_after(@tails, tail) is some(next) { _ = @breaks.put(next, ()) }
  _ = @tails.put(tail, ())
  _ = @breaks.put(tail, ())
}

fn Window.remove(edit self, tail: TailKey) {
  claim every key: TailKey { @tails.has(key) == ((old @tails).has(key) and key != tail) }
  claim every linked: UnionFind {
    if (old self).agrees_with(linked) { @agrees_with(linked) }
  }

  _ = @tails.remove(tail)
  if @breaks.remove(tail) is none { return }
  if first_after(@tails, tail) is some(next) { _ = @breaks.put(next, ()) }
}

// Links the head to each tail that's near it on the y axis too. After the first, only the breaks
// need a link, and then they aren't breaks any more.
fn Window.link(edit self, head: Tip, gap: Gap, edit linked: UnionFind) {
  proved require @agrees_with(linked)
  claim @agrees_with(linked) and identical(@tails, old @tails)
  claim every key: TailKey {
    if @has_near(head, key, gap) { are_linked(linked, head.run, key.1) }
  }

  claim every a: Int {
    every b: Int {
      if are_linked(old linked, a, b) { are_linked(linked, a, b) }
    }
  }

  claim (old self).explains(old linked, linked, head, gap)

  // No run has the index -1, so this is the first tail whose y isn't too low.
  first = first_after(@tails, (head.y - gap, -1)) else return
  if first.0 - head.y > gap { return }
  _ = linked.union(head.run, first.1)
  while first_after(@breaks, first) is some(next) and next.0 - head.y <= gap {
    invariant @agrees_with(linked) and identical(@tails, old @tails)
    invariant are_linked(linked, head.run, first.1)
    invariant (old self).explains(old linked, linked, head, gap)

    _ = linked.union(head.run, next.1)
    _ = @breaks.remove(next)
  }
}

fn first_after(keys: SortedMap<TailKey, ()>, key: TailKey) -> TailKey? {
  proved require keys.is_valid()
  claim if result is some(first) { keys.has(first) and key < first }
  claim every other: TailKey {
    if keys.has(other) and key < other { result is some(first) and first <= other }
  }

  var rest = keys.iter().greater_than(key)
  rest.next()?.key
}
