// Finds the runs that a region shows, without searching the rest of the assembly.
import ./contigs { Contig, Place }
import ./regions { Region }
import ./runs { Run }
import ./search { Criteria }

// Calls `visit` with each of the assembly's runs that has a dot in the region, at its full length.
pub fn each_run(contigs: [Contig], region: Region, criteria: Criteria, visit: fn(Run)) {
  contig = contigs[region.contig]

  // A run's length counts what's outside the region. With this much more on each side, the excerpt
  // has enough of every run that's shown for the search to tell that it's long enough.
  start = max(region.start - (criteria.shortest() - criteria.k), 0)
  end = min(region.end + criteria.shortest() - 1, contig.bases.size)
  excerpt = [Contig { name: contig.name, bases: copy contig.bases[start..end] }]
  search.each_run(excerpt, criteria, found => {
    part = Run {
      ..found,
      x: Place { contig: region.contig, offset: start + found.x.offset },
      y: Place { contig: region.contig, offset: start + found.y.offset },
    }

    (from, to) = region.dots_of(part, criteria.k)
    if from >= to { return }

    // Only a run that reaches an end of the excerpt can go further, and few do.
    may_be_cut = part.x.offset == start or part.y.offset + part.length == end
    visit(if may_be_cut { part.extended(contigs) } else { part })
  })
}
