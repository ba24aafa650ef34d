// Which genes a file's transcripts and coding sequences make, worked out slowly, a base at a time.
import random
import ./contigs { Strand }
import ./genes { Gene }
import ./samples { at }

pub const contig_size = 24

// The bases of a line or a gene. `start` counts from 0. Only the first contig is circular, so only
// its extents may wrap.
pub data Extent { contig: Size, strand: Strand?, start: Size, length: Size }

pub fn Extent.bases(self) -> List<Int> { List.filled_by(@length, n => (@start + n) % contig_size) }

pub fn Extent.is_whole_circle(self) -> Bool { @contig == 0 and @length == contig_size }

pub fn Extent.is_beside(self, other: Extent) -> Bool {
  @contig == other.contig and @strand == other.strand
}

// Whether it has all of the other's bases, unbroken.
pub fn Extent.holds(self, other: Extent) -> Bool {
  @is_beside(other)
    and @bases().find(other.start) is some(from)
    and @bases()[from..].first_items(other.length) == other.bases()
}

pub fn extent_of(gene: Gene) -> Extent {
  Extent {
    contig: gene.start.contig,
    strand: gene.strand,
    start: gene.start.offset,
    length: gene.length,
  }
}

// An attribute is left out if it's empty.
pub data Line {
  extent: Extent,
  is_cds: Bool,
  name: Text,
  id: Text,
  parent: Text,
  transcript_id: Text,
  gene_id: Text,
}

// Most attributes are missing, and the rest have few values, so that many lines are related.
pub fn some_lines(count: Size, seed: u16) -> List<Line> {
  var rng = random.new(seed), lines = List<Line>()
  for index in 0..count {
    contig = rng.below(3) / 2
    start = rng.below(contig_size)
    room = if contig == 0 { contig_size } else { contig_size - start }
    length = 1 + rng.below(min(room, [3, 8, contig_size][rng.below(3)]))
    strand: Strand? = if rng.below(3) > 0 { :forward } else { Strand.all.get(1 + rng.below(2)) }
    lines.push(Line {
      extent: Extent { contig, strand, start, length },
      is_cds: rng.below(2) == 0,
      name: if rng.below(2) == 0 { "n{index}" } else { "" },
      id: some_value(edit rng),
      parent: some_value(edit rng),
      transcript_id: some_value(edit rng),
      gene_id: some_value(edit rng),
    })
  }

  lines
}

fn some_value(edit rng: random.Rng) -> Text { ["a", "b", "c"].get(rng.below(6)) else "" }

// Every line has the same second Parent, which relates none of them.
pub fn Line.written(self, is_gtf: Bool) -> Text {
  Extent { contig, strand, start, length } = @extent
  attributes: List<(Str, Text)> = [
    ("Name", @name),
    ("ID", @id),
    ("Parent", if @parent.is_empty() { "" } else { "{@parent},z" }),
    ("transcript_id", @transcript_id),
    ("gene_id", @gene_id),
    ("Is_circular", if contig == 0 { "true" } else { "" }),
  ]
  column = attributes
    .filter(((_, value)) => not value.is_empty())
    .map(((key, value)) => if is_gtf { "{key} \"{value}\"" } else { "{key}={value}" })
    .join(";")
  kind = if @is_cds { "CDS" } else if is_gtf { "transcript" } else { "mRNA" }
  "c{contig + 1}|.|{kind}|{start + 1}|{start + length}|.|{strand?.sign else "."}|.|{column}"
}

fn first_given(values: [Text]) -> Text { values.first_where(value => not value.is_empty()) else "" }

fn Line.transcript(self) -> Text {
  first_given([@transcript_id, if @is_cds { @parent } else { "" }, @id])
}

fn are_same(a: Str, b: Str) -> Bool { not a.is_empty() and a == b }

// Tries every length, and every start for it. Parts that overlap all around a circle fit in none.
fn shortest_around(parts: [Extent]) -> Extent {
  for length in 1..=contig_size {
    last_start = if parts[0].contig == 0 { contig_size - 1 } else { contig_size - length }
    for start in 0..=last_start {
      around = Extent { ..parts[0], start, length }
      if parts.all(part => around.holds(part)) { return around }
    }
  }

  Extent { ..parts[0], start: parts.map(part => part.start).sorted()[0], length: contig_size }
}

// The numbers below `count`, in groups that are linked directly or through others.
fn linked(count: Size, is_link: fn(Size, Size) -> Bool) -> List<List<Size>> {
  var labels = List.filled_by(count, n => n)
  for a in 0..count {
    for b in 0..a {
      (from, to) = (labels[a], labels[b])
      if is_link(a, b) {
        labels = labels.map(label => if label == from { to } else { label })
      }
    }
  }

  List<Size>.filled_by(count, n => n).group_by(n => labels[n]).values()
}

pub fn expected_genes(lines: [Line]) -> List<Gene> {
  transcripts = linked(lines.size, (a, b) => {
    lines[a].extent.is_beside(lines[b].extent)
      and are_same(lines[a].transcript(), lines[b].transcript())
  })

  extents = transcripts.map(members => shortest_around(members.map(n => lines[n].extent)))
  groups = linked(transcripts.size, (a, b) => {
    extents[a].is_beside(extents[b])
      and extents[a].bases().any(base => extents[b].bases().has(base))
      and transcripts[a].any(m => transcripts[b].any(n => {
        are_same(lines[m].gene_id, lines[n].gene_id) or are_same(lines[m].parent, lines[n].parent)
      }))
  })

  groups.map(group => {
    Extent { contig, strand, start, length } = shortest_around(group.map(n => extents[n]))
    own = group.flat_map(n => transcripts[n]).sorted().map(n => lines[n])
    name = first_given(own.flat_map(line => [line.name, line.gene_id, line.id]))
    past_origin = max(start + length - contig_size, 0)
    Gene { name, start: at(contig, start), length, strand, past_origin }
  })
}
