// Gathers what's reported about an assembly's runs. There may be too many to keep, so each is
// counted as it's found.
import ./contigs { Contig }
import ./runs { Run }
import ./search { Criteria }

pub data Survey { longest: List<Run>, forward_runs: Size, reverse_runs: Size }

// Lists the `top` longest runs, and counts them all, apart from the main diagonal's.
pub fn of(contigs: [Contig], criteria: Criteria, top: Size) -> Survey {
  claim every run in result.longest { run.length >= criteria.minimum and run.length >= criteria.k }
  claim every run in result.longest { run.is_inside(contigs) and run.is_whole_match(contigs) }

  var longest = List<Run>(), forward_runs = 0, reverse_runs = 0
  search.each_run(contigs, criteria, run => {
    invariant every kept in longest {
      kept.length >= criteria.minimum and kept.length >= criteria.k and kept.is_whole_match(contigs)
    }

    if run.is_trivial() { return }
    match run.strand {
      :forward => forward_runs += 1
      :reverse => reverse_runs += 1
    }

    // Sorting only when the list has doubled keeps the cost of each run low.
    longest.push(run)
    if longest.size / 2 > top { keep_longest(edit longest, top) }
  })

  keep_longest(edit longest, top)
  Survey { longest, forward_runs, reverse_runs }
}

fn keep_longest(edit candidates: List<Run>, top: Size) {
  claim every run in candidates { (old candidates).has(run) }

  candidates.sort_by(run => (-run.length, run.x, run.y, Int(run.strand)))
  candidates.truncate(top)
}
