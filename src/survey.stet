// Gathers what's reported about an assembly's runs. There may be too many to keep, so each is
// plotted and counted as it's found.
import ./axis { Axis, Side }
import ./contigs { Contig }
import ./dots { Dots }
import ./runs { Run }
import ./search { Criteria }

pub data Survey { dots: Dots, longest: List<Run>, forward_runs: Size, reverse_runs: Size }

// The order of the list: the longer first, then by x, then by y, and then forward before reverse.
spec fn outranks(a: Run, b: Run) -> Bool {
  if a.length != b.length { return a.length > b.length }
  if a.x != b.x { return a.x.is_before(b.x) }
  if a.y != b.y { return a.y.is_before(b.y) }
  a.strand == :forward and b.strand == :reverse
}

spec fn is_ranked(runs: [Run]) -> Bool {
  every later in 0..runs.size {
    every earlier in 0..later { not outranks(runs[later], runs[earlier]) }
  }
}

// Plots every run. Those that are off the main diagonal are counted too, and the `top` longest of
// them are listed.
pub fn of(contigs: [Contig], criteria: Criteria, top: Size, side: Side) -> Survey {
  claim every run in result.longest { run.length >= criteria.minimum and run.length >= criteria.k }
  claim every run in result.longest { run.is_inside(contigs) and run.is_whole_match(contigs) }
  claim result.longest.size <= top and is_ranked(result.longest)

  var dots = Dots(Axis(contigs, side))
  var longest = List<Run>(), forward_runs = 0, reverse_runs = 0
  search.each_run(contigs, criteria, run => {
    invariant every kept in longest {
      kept.length >= criteria.minimum and kept.length >= criteria.k and kept.is_whole_match(contigs)
    }

    dots.add_run(run, criteria.k)
    if run.is_trivial() { return }
    match run.strand {
      :forward => forward_runs += 1
      :reverse => reverse_runs += 1
    }

    // Sorting only when the list has doubled keeps the cost of each run low.
    longest.push(run)
    if longest.size / 2 > top { keep_longest(edit longest, top) }
  })

  keep_longest(edit longest, top)
  Survey { dots, longest, forward_runs, reverse_runs }
}

fn keep_longest(edit candidates: List<Run>, top: Size) {
  claim every run in candidates { (old candidates).has(run) }
  claim candidates.size == min(top, old candidates.size) and is_ranked(candidates)

  candidates.sort_by(run => (-run.length, run.x, run.y, Int(run.strand)))
  candidates.truncate(top)
}
