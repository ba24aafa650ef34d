// Gathers what's reported about an assembly's runs. There may be too many to keep, so each is
// plotted and counted as it's found.
import ./axis { Axis, Side }
import ./contigs { Contig }
import ./dots { Dots }
import ./kmer
import ./runs { Run }
import ./search { Criteria }

pub data Survey { dots: Dots, longest: List<Run>, forward_runs: Size, reverse_runs: Size }

// The order of the list: the longer first, then by x, then by y, and then forward before reverse.
spec fn outranks(a: Run, b: Run) -> Bool {
  if a.length != b.length { return a.length > b.length }
  if a.x != b.x { return a.x.is_before(b.x) }
  if a.y != b.y { return a.y.is_before(b.y) }
  a.strand == :forward and b.strand == :reverse
}

spec fn is_ranked(runs: [Run]) -> Bool {
  every later in 0..runs.size {
    every earlier in 0..later { not outranks(runs[later], runs[earlier]) }
  }
}

// Whether the run may be listed. A stretch's match with itself counts only on the other strand.
spec fn is_repeat(run: Run, contigs: [Contig], shortest: Int) -> Bool {
  search.is_due(run, contigs, shortest) and (run.x != run.y or run.strand == :reverse)
}

// Whether the run is in the list, or has been crowded out by `top` that rank above it.
spec fn is_accounted_for(run: Run, listed: [Run], top: Int) -> Bool {
  listed.has(run) or listed.count(other => outranks(other, run)) >= top
}

// Plots every run. Those that are off the main diagonal are counted too, and the `top` longest of
// them are listed.
pub fn of(contigs: [Contig], criteria: Criteria, top: Size, side: Side) -> Survey {
  claim every run in result.longest { run.length >= criteria.minimum and run.length >= criteria.k }
  claim every run in result.longest { run.is_inside(contigs) and run.is_whole_match(contigs) }
  claim result.longest.size <= top and is_ranked(result.longest)

  // No run that's long enough is missing, whatever the minimum is.
  spec shortest = max(criteria.k, criteria.minimum)
  claim every run: Run {
    if search.is_due(run, contigs, shortest) { Dots.add_run(run: run, k: criteria.k) called }
  }

  claim every run: Run {
    if is_repeat(run, contigs, shortest) { is_accounted_for(run, result.longest, top) }
  }

  var found = Survey {
    dots: Dots(Axis(contigs, side)),
    longest: [],
    forward_runs: 0,
    reverse_runs: 0,
  }

  found.add_all(contigs, criteria, top)
  keep_longest(edit found.longest, top)
  found
}

fn Survey.add_all(edit self, contigs: [Contig], criteria: Criteria, top: Size) {
  proved require @longest.is_empty()

  spec shortest = max(criteria.k, criteria.minimum)
  claim every run in @longest { run.length >= shortest and run.is_whole_match(contigs) }

  // What the closure does with each run.
  claim every run: Run {
    not search.pass_run(run) called or Dots.add_run(run: run, k: criteria.k) called
  }

  claim every run: Run {
    not search.pass_run(run) called or run.is_trivial() or is_accounted_for(run, @longest, top)
  }

  claim every run: Run {
    if search.is_due(run, contigs, shortest) { search.pass_run(run) called }
  }

  search.each_run(contigs, criteria, run => {
    invariant every kept in @longest { kept.length >= shortest and kept.is_whole_match(contigs) }

    @add(run, criteria.k, top)
  })
}

fn Survey.add(edit self, run: Run, k: kmer.Length, top: Size) {
  claim Dots.add_run(run: run, k: k) called
  claim run.is_trivial() or is_accounted_for(run, @longest, top)
  claim every other: Run {
    if is_accounted_for(other, old @longest, top) { is_accounted_for(other, @longest, top) }
  }

  claim every kept in @longest { kept == run or (old @longest).has(kept) }

  @dots.add_run(run, k)
  if run.is_trivial() { return }
  match run.strand {
    :forward => @forward_runs += 1
    :reverse => @reverse_runs += 1
  }

  // Sorting only when the list has doubled keeps the cost of each run low.
  @longest.push(run)
  if @longest.size / 2 > top { keep_longest(edit @longest, top) }
}

fn keep_longest(edit candidates: List<Run>, top: Size) {
  claim every run in candidates { (old candidates).has(run) }
  claim candidates.size == min(top, old candidates.size) and is_ranked(candidates)
  claim every run: Run {
    if is_accounted_for(run, old candidates, top) { is_accounted_for(run, candidates, top) }
  }

  candidates.sort_by(run => (-run.length, run.x, run.y, Int(run.strand)))
  candidates.truncate(top)
}
