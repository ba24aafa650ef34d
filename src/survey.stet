// Gathers what's reported about an assembly's runs. There may be too many to keep, so each is
// plotted and counted as it's found.
import ./axis { Axis, Side }
import ./contigs { Contig }
import ./dots { Dots }
import ./kmer
import ./regions { Region }
import ./runs { Run }
import ./search { Criteria }
import ./zoom

pub data Survey { dots: Dots, longest: List<Run>, forward_runs: Size, reverse_runs: Size }

// The order of the list: the longer first, then by x, then by y, and then forward before reverse.
spec fn outranks(a: Run, b: Run) -> Bool {
  if a.length != b.length { return a.length > b.length }
  if a.x != b.x { return a.x.is_before(b.x) }
  if a.y != b.y { return a.y.is_before(b.y) }
  a.strand == :forward and b.strand == :reverse
}

// Whether the run may be listed. A stretch's match with itself counts only on the other strand.
spec fn is_repeat(run: Run, contigs: [Contig], shortest: Int) -> Bool {
  search.is_due(run, contigs, shortest) and (run.x != run.y or run.strand == :reverse)
}

// Whether the list is the `top` highest-ranking repeats, in order, or all of them if there are
// fewer.
spec fn is_the_top(listed: [Run], contigs: [Contig], shortest: Int, top: Int) -> Bool {
  listed.size <= top
    and (every run in listed { is_repeat(run, contigs, shortest) })
    and (every later in 0..listed.size {
      every earlier in 0..later { outranks(listed[earlier], listed[later]) }
    })
    and every run: Run {
      if is_repeat(run, contigs, shortest) and not listed.has(run) {
        listed.size == top and every other in listed { outranks(other, run) }
      }
    }
}

// Plots every run, or those that a region shows. Those that are off the main diagonal are counted
// too, and the `top` longest of them are listed.
pub fn of(
  contigs: [Contig],
  criteria: Criteria,
  top: Size,
  side: Side,
  region: Region? = none,
) -> Survey {
  claim every run in result.longest { run.length >= criteria.minimum and run.length >= criteria.k }
  claim every run in result.longest { run.is_inside(contigs) and run.is_whole_match(contigs) }

  // No run that's long enough is missing, whatever the minimum is.
  spec shortest = max(criteria.k, criteria.minimum)
  claim is_the_top(result.longest, contigs, shortest, top)
  claim if succeeds {
    every run: Run {
      Dots.add_run(run: run).calls.size == Int(search.is_due(run, contigs, shortest))
    }
  }

  claim before Dots.add_run(_, _, k) { k == criteria.k }

  var found = Survey {
    dots: Dots(Axis(contigs, side, region)),
    longest: [],
    forward_runs: 0,
    reverse_runs: 0,
  }

  found.add_all(contigs, region, criteria, top)
  keep_longest(edit found.longest, top)
  found
}

fn Survey.add_all(edit self, contigs: [Contig], region: Region?, criteria: Criteria, top: Size) {
  proved require @longest.is_empty()

  spec shortest = max(criteria.k, criteria.minimum)

  // What the closure does with each run. An invariant there couldn't name calls.
  claim every run: Run {
    Dots.add_run(run: run).calls.size == search.pass_run(run).calls.size
  }

  claim every run: Run {
    @longest.count_of(run) <= if run.is_trivial() { 0 } else { search.pass_run(run).calls.size }
  }

  claim every run: Run {
    not search.pass_run(run) called or run.is_trivial() or is_accounted_for(run, @longest, top)
  }

  claim every run: Run {
    search.pass_run(run).calls.size == Int(search.is_due(run, contigs, shortest))
  }

  if region is some(shown) {
    zoom.each_run(contigs, shown, criteria, run => @add(run, criteria.k, top))
  } else {
    search.each_run(contigs, criteria, run => @add(run, criteria.k, top))
  }
}

fn Survey.add(edit self, run: Run, k: kmer.Length, top: Size) {
  claim every other: Run { Dots.add_run(run: other).calls.size == Int(other == run) }
  claim every other: Run {
    @longest.count_of(other)
      <= (old @longest).count_of(other) + Int(other == run and not run.is_trivial())
  }

  claim run.is_trivial() or is_accounted_for(run, @longest, top)
  claim every other: Run {
    if is_accounted_for(other, old @longest, top) { is_accounted_for(other, @longest, top) }
  }

  @dots.add_run(run, k)
  if run.is_trivial() { return }
  match run.strand {
    :forward => @forward_runs += 1
    :reverse => @reverse_runs += 1
  }

  // Sorting only when the list has doubled keeps the cost of each run low.
  @longest.push(run)
  if @longest.size / 2 > top { keep_longest(edit @longest, top) }
}

spec fn is_ranked(runs: [Run]) -> Bool {
  every later in 0..runs.size {
    every earlier in 0..later { not outranks(runs[later], runs[earlier]) }
  }
}

// Whether the run is in the list, or has been crowded out by `top` that rank above it.
spec fn is_accounted_for(run: Run, listed: [Run], top: Int) -> Bool {
  listed.has(run) or listed.count(other => outranks(other, run)) >= top
}

fn keep_longest(edit candidates: List<Run>, top: Size) {
  claim every run: Run { candidates.count_of(run) <= (old candidates).count_of(run) }
  claim candidates.size == min(top, old candidates.size) and is_ranked(candidates)
  claim every run: Run {
    if is_accounted_for(run, old candidates, top) { is_accounted_for(run, candidates, top) }
  }

  candidates.sort_by(run => (-run.length, run.x, run.y, Int(run.strand)))
  candidates.truncate(top)
}

// Of the lists that `of` gives at two minimums, the second is the first without its short runs. The
// rest stay as they were, in the same order, and no others come in.
pub proof fn raising_the_minimum_only_removes_runs(
  all: [Run],
  long: [Run],
  contigs: [Contig],
  low: Criteria,
  high: Criteria,
  top: Size,
) {
  require low.k == high.k, low.minimum <= high.minimum
  require is_the_top(all, contigs, max(low.k, low.minimum), top)
  require is_the_top(long, contigs, max(high.k, high.minimum), top)

  claim long == all.filter(run => run.length >= high.minimum)

  kept = all.filter(run => run.length >= high.minimum)
  prove every run in kept { long.has(run) } by {
    // Otherwise `top` runs outrank it, and the first list would have them as well as it.
    if not long.has(run) { pigeonhole(long + [run], each => each, all) }
  }

  prove every run in long { kept.has(run) } by {
    // Otherwise all of the first list outranks it, so the second would have those as well as it.
    if not all.has(run) { pigeonhole(all + [run], each => each, long) }
  }

  same_members_sorted(long, kept, (a, b) => outranks(a, b))
}
