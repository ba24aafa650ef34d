// Why a zoom finds each run once. Each run that the region shows has just one part in the window,
// and that's one of the excerpt's runs.
part of zoom

// Whether the search of the excerpt finds this run.
pub spec fn Zoom.is_found(self, run: Run) -> Bool {
  search.is_due(run, @excerpt, max(@criteria.k, @criteria.minimum))
}

// As much of the run as is in the window on both axes, at its place in the excerpt.
spec fn Zoom.cut(self, run: Run) -> Run {
  (x, y, size) =
    (run.x.offset - @window.start, run.y.offset - @window.start, @window.end - @window.start)
  is_forward = run.strand == :forward
  from = max(0, max(-x, if is_forward { -y } else { y + run.length - size }))
  to = min(run.length, min(size - x, if is_forward { size - y } else { y + run.length }))
  Run {
    x: Place { contig: 0, offset: Size.of(x + from) else 0 },
    y: Place {
      contig: 0,
      offset: Size.of(y + if is_forward { from } else { run.length - to }) else 0,
    },
    length: Size.of(to - from) else 0,
    strand: run.strand,
  }
}

// Whether the run is due, and `part` is what the excerpt has of it.
pub spec fn Zoom.is_cut_to(self, run: Run, part: Run) -> Bool { @is_due(run) and @cut(run) == part }

// How often the search has come to this run's part, if it's due. The part has a name so that the
// prover can match these calls with those of any other run that's equal to it.
pub spec fn Zoom.times_met(self, run: Run) -> Int {
  part = @cut(run)
  if @is_due(run) { search.pass_run(part).calls.size } else { 0 }
}

// Whether `part` is one of the excerpt's runs, at its place in the assembly.
spec fn Zoom.is_placed(self, found: Run, part: Run) -> Bool {
  part.strand == found.strand
    and part.length == found.length
    and part.x.contig == @window.contig
    and part.y.contig == @window.contig
    and part.x.offset == @window.start + found.x.offset
    and part.y.offset == @window.start + found.y.offset
}

// An inversion that overlaps itself is its own mirror image.
proof fn overlap_is_a_palindrome(contigs: [Contig], run: Run) {
  require run.is_whole_match(contigs), run.strand == :reverse, run.x.contig == run.y.contig
  claim run.x == run.y or (run.x.offset - run.y.offset).abs() >= run.length
}

// No run is missed, since the window has enough of each that's due.
pub proof fn each_is_found(zoom: Zoom, run: Run) {
  claim if zoom.is_due(run) {
    any part: Run { zoom.is_cut_to(run, part) and zoom.is_found(part) }
  }

  if zoom.is_due(run) {
    found = zoom.cut(run)
    prove found.length >= max(zoom.criteria.k, zoom.criteria.minimum)
    if run.strand == :reverse { overlap_is_a_palindrome(zoom.contigs, run) }
    prove not found.y.is_before(found.x)
    prove found.is_inside(zoom.excerpt)
    prove every at in found.x.offset..found.x.offset + found.length {
      found.matches_at(zoom.excerpt, at)
    } by {
      prove run.matches_at(zoom.contigs, zoom.window.start + at)
    }

    prove found.is_whole_match(zoom.excerpt)
    prove zoom.is_cut_to(run, found) and zoom.is_found(found)
  }
}

// A part that's shown extends to a run that's due, and no other run has that part.
proof fn is_the_only_run(zoom: Zoom, found: Run, part: Run, whole: Run) {
  require zoom.is_placed(found, part),
    zoom.region.shows(part, zoom.criteria.k),
    whole.has_part(part)
  require if zoom.is_found(found) { whole.is_whole_match(zoom.contigs) }
  claim if zoom.is_found(found) { zoom.is_cut_to(whole, found) }
  claim every run: Run {
    if zoom.is_found(found) and zoom.is_due(run) and run.has_part(part) { run == whole }
  } by {
    if zoom.is_found(found) and zoom.is_due(run) and run.has_part(part) {
      runs.a_run_never_shifts(zoom.contigs, run, whole, part.x.offset)
    }
  }

  if zoom.is_found(found) {
    prove every step in 0..part.length {
      if zoom.region.has_dot(part, zoom.criteria.k, step) {
        zoom.region.has_dot(whole, zoom.criteria.k, step + part.x.offset - whole.x.offset)
      }
    }

    prove if whole.x.offset < part.x.offset { whole.matches_at(zoom.contigs, part.x.offset - 1) }
    prove if part.x.offset + part.length < whole.x.offset + whole.length {
      whole.matches_at(zoom.contigs, part.x.offset + part.length)
    }
  }
}
