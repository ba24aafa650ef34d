// Gathers what's reported about an assembly's runs. There may be too many to keep, so each is
// plotted and counted as it's found.
import ./axis { Axis, Side }
import ./contigs { Contig }
import ./dots { Dots }
import ./kmer
import ./regions { Region }
import ./runs { Run }
import ./search { Criteria }
import ./zoom { Zoom }

pub data Survey { dots: Dots, longest: List<Run>, forward_runs: Size, reverse_runs: Size }

// The order of the list: the longer first, then by x, then by y, and then forward before reverse.
spec fn outranks(a: Run, b: Run) -> Bool {
  if a.length != b.length { return a.length > b.length }
  if a.x != b.x { return a.x.is_before(b.x) }
  if a.y != b.y { return a.y.is_before(b.y) }
  a.strand == :forward and b.strand == :reverse
}

// Whether the run has to be plotted. A region needs only those that have a dot in it.
spec fn is_plotted(run: Run, contigs: [Contig], criteria: Criteria, region: Region?) -> Bool {
  search.is_due(run, contigs, max(criteria.k, criteria.minimum))
    and if region is some(shown) { shown.shows(run, criteria.k) }
}

// Whether the run may be listed. A stretch's match with itself counts only on the other strand.
spec fn is_repeat(run: Run, contigs: [Contig], criteria: Criteria, region: Region?) -> Bool {
  is_plotted(run, contigs, criteria, region) and (run.x != run.y or run.strand == :reverse)
}

// Whether the list is the `top` highest-ranking repeats, in order, or all of them if there are
// fewer.
spec fn is_the_top(
  listed: [Run],
  contigs: [Contig],
  criteria: Criteria,
  region: Region?,
  top: Int,
) -> Bool {
  listed.size <= top
    and (every run in listed { is_repeat(run, contigs, criteria, region) })
    and (every later in 0..listed.size {
      every earlier in 0..later { outranks(listed[earlier], listed[later]) }
    })
    and every run: Run {
      if is_repeat(run, contigs, criteria, region) and not listed.has(run) {
        listed.size == top and every other in listed { outranks(other, run) }
      }
    }
}

// Plots every run, or those that a region shows. Those that are off the main diagonal are counted
// too, and the `top` longest of them are listed.
pub fn of(
  contigs: [Contig],
  criteria: Criteria,
  top: Size,
  side: Side,
  region: Region? = none,
) -> Survey {
  claim every run in result.longest { run.length >= criteria.minimum and run.length >= criteria.k }
  claim every run in result.longest { run.is_inside(contigs) and run.is_whole_match(contigs) }

  // No run that's long enough is missing, whatever the minimum is.
  claim is_the_top(result.longest, contigs, criteria, region, top)
  claim if succeeds {
    every run: Run {
      Dots.add_run(run: run).calls.size == Int(is_plotted(run, contigs, criteria, region))
    }
  }

  claim before Dots.add_run(_, _, k) { k == criteria.k }

  var found = Survey {
    dots: Dots(Axis(contigs, side, region)),
    longest: [],
    forward_runs: 0,
    reverse_runs: 0,
  }

  if region is some(shown) {
    view = Zoom(contigs, shown, criteria)
    found.add_shown(view, criteria.k, top)

    // The search has come to every run that's due, since the excerpt has a part of each.
    prove every run: Run {
      if view.is_due(run) {
        any part: Run { view.is_cut_to(run, part) and view.is_found(part) }
      }
    } by {
      zoom.each_is_found(view, run)
    }
  } else {
    found.add_all(contigs, criteria, top)
  }

  keep_longest(edit found.longest, top)
  found
}

fn Survey.add_all(edit self, contigs: [Contig], criteria: Criteria, top: Size) {
  proved require @longest.is_empty()

  spec shortest = max(criteria.k, criteria.minimum)

  // What the closure does with each run. An invariant there couldn't name calls.
  claim every run: Run {
    Dots.add_run(run: run).calls.size == search.pass_run(run).calls.size
  }

  claim every run: Run {
    @longest.count_of(run) <= if run.is_trivial() { 0 } else { search.pass_run(run).calls.size }
  }

  claim every run: Run {
    not search.pass_run(run) called or run.is_trivial() or is_accounted_for(run, @longest, top)
  }

  claim every run: Run {
    search.pass_run(run).calls.size == Int(search.is_due(run, contigs, shortest))
  }

  search.each_run(contigs, criteria, run => @add(run, criteria.k, top))
}

// The same, for the runs that a region shows.
fn Survey.add_shown(edit self, view: Zoom, k: kmer.Length, top: Size) {
  proved require @longest.is_empty()

  claim every run: Run { Dots.add_run(run: run).calls.size == view.times_met(run) }
  claim every run: Run {
    @longest.count_of(run) <= if run.is_trivial() { 0 } else { view.times_met(run) }
  }

  claim every run: Run {
    view.times_met(run) == 0 or run.is_trivial() or is_accounted_for(run, @longest, top)
  }

  claim every run: Run { search.pass_run(run).calls.size == Int(view.is_found(run)) }

  view.each_run(run => @add(run, k, top))
}

fn Survey.add(edit self, run: Run, k: kmer.Length, top: Size) {
  claim every other: Run { Dots.add_run(run: other).calls.size == Int(other == run) }
  claim every other: Run {
    @longest.count_of(other)
      <= (old @longest).count_of(other) + Int(other == run and not run.is_trivial())
  }

  claim run.is_trivial() or is_accounted_for(run, @longest, top)
  claim every other: Run {
    if is_accounted_for(other, old @longest, top) { is_accounted_for(other, @longest, top) }
  }

  @dots.add_run(run, k)
  if run.is_trivial() { return }
  match run.strand {
    :forward => @forward_runs += 1
    :reverse => @reverse_runs += 1
  }

  // Sorting only when the list has doubled keeps the cost of each run low.
  @longest.push(run)
  if @longest.size / 2 > top { keep_longest(edit @longest, top) }
}

spec fn is_ranked(runs: [Run]) -> Bool {
  every later in 0..runs.size {
    every earlier in 0..later { not outranks(runs[later], runs[earlier]) }
  }
}

// Whether the run is in the list, or has been crowded out by `top` that rank above it.
spec fn is_accounted_for(run: Run, listed: [Run], top: Int) -> Bool {
  listed.has(run) or listed.count(other => outranks(other, run)) >= top
}

fn keep_longest(edit candidates: List<Run>, top: Size) {
  claim every run: Run { candidates.count_of(run) <= (old candidates).count_of(run) }
  claim candidates.size == min(top, old candidates.size) and is_ranked(candidates)
  claim every run: Run {
    if is_accounted_for(run, old candidates, top) { is_accounted_for(run, candidates, top) }
  }

  candidates.sort_by(run => (-run.length, run.x, run.y, Int(run.strand)))
  candidates.truncate(top)
}

// Of the lists that `of` gives at two minimums, the second is the first without its short runs. The
// rest stay as they were, in the same order, and no others come in.
pub proof fn raising_the_minimum_only_removes_runs(
  all: [Run],
  long: [Run],
  contigs: [Contig],
  low: Criteria,
  high: Criteria,
  region: Region?,
  top: Size,
) {
  require low.k == high.k, low.minimum <= high.minimum
  require is_the_top(all, contigs, low, region, top)
  require is_the_top(long, contigs, high, region, top)

  claim long == all.filter(run => run.length >= high.minimum)

  kept = all.filter(run => run.length >= high.minimum)
  prove every run in kept { long.has(run) } by {
    // Otherwise `top` runs outrank it, and the first list would have them as well as it.
    if not long.has(run) { pigeonhole(long + [run], each => each, all) }
  }

  prove every run in long { kept.has(run) } by {
    // Otherwise all of the first list outranks it, so the second would have those as well as it.
    if not all.has(run) { pigeonhole(all + [run], each => each, long) }
  }

  same_members_sorted(long, kept, (a, b) => outranks(a, b))
}
