// Finds the runs that a region shows, without searching the rest of the assembly.
part proofs/zoom

import ./contigs { Contig, Place }
import ./regions { Region }
import ./runs { Run }
import ./search { Criteria }

// Only the bases in `window` are searched. They're copied to `excerpt`, as a contig of their own.
pub type Zoom {
  contigs: [Contig],
  region: Region,
  criteria: Criteria,
  window: Region,
  excerpt: List<Contig>,
}
  claim @region.is_inside(@contigs)
    and @window.is_inside(@contigs)
    and @window.contig == @region.contig
  claim @window.start == max(@region.start - (@criteria.shortest() - @criteria.k), 0)
  claim @window.end
    == min(@region.end + @criteria.shortest() - 1, @contigs[@region.contig].bases.size)
  claim @excerpt.size == 1
    and @excerpt[0].bases == @contigs[@window.contig].bases[@window.start..@window.end]

pub fn Zoom.new(contigs: [Contig], region: Region, criteria: Criteria) -> Zoom {
  require region.contig < contigs.size, region.end <= contigs[region.contig].bases.size

  contig = contigs[region.contig]

  // A run's length counts what's outside the region. With this much more on each side, the excerpt
  // has enough of every run that's shown for the search to tell that it's long enough.
  start = max(region.start - (criteria.shortest() - criteria.k), 0)
  end = min(region.end + criteria.shortest() - 1, contig.bases.size)
  excerpt: List<Contig> = [Contig { name: contig.name, bases: copy contig.bases[start..end] }]
  Zoom { contigs, region, criteria, window: Region { ..region, start, end }, excerpt }
}

// Whether it's one of the whole assembly's runs, and the region has any of its dots.
pub spec fn Zoom.is_due(self, run: Run) -> Bool {
  search.is_due(run, @contigs, max(@criteria.k, @criteria.minimum))
    and @region.shows(run, @criteria.k)
}

// Calls `visit` with each run that's due, at its full length.
pub fn Zoom.each_run(self, visit: fn(Run)) {
  search.each_run(@excerpt, @criteria, found => {
    if @shown_run(found) is some(run) { visit(run) }
  })
}

// The assembly's run that this one of the excerpt's is a part of, if the region shows it.
fn Zoom.shown_run(self, found: Run) -> Run? {
  claim every run: Run {
    if @is_found(found) { (result == run) == @is_cut_to(run, found) }
  }

  part = Run {
    ..found,
    x: Place { contig: @window.contig, offset: @window.start + found.x.offset },
    y: Place { contig: @window.contig, offset: @window.start + found.y.offset },
  }

  (from, to) = @region.dots_of(part, @criteria.k)
  if from >= to { return none }

  // Only a run that reaches an end of the excerpt can go further, and few do.
  may_be_cut = part.x.offset == @window.start or part.y.offset + part.length == @window.end
  whole = if may_be_cut { part.extended(@contigs) } else { part }
  proof is_the_only_run(self, found, part, whole)
  whole
}
