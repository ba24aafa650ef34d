// The dotplot as SPEC.md words it, worked out slowly on letters, and input to compare it on.
import random
import ./contigs { Place, Strand }
import ./regions { Region }
import ./runs { Run }

pub fn reverse_complement(letters: Str) -> Text {
  var other = ""
  for letter in reverse letters.bytes {
    other.push(match letter {
      'A' => 'T'
      'C' => 'G'
      'G' => 'C'
      'T' => 'A'
      else => 'N'
    })
  }

  other
}

pub data Dot { x: Place, y: Place, strand: Strand }

// Whether it's on the main diagonal, where each base matches itself.
pub fn Dot.is_self(self) -> Bool { @x == @y and @strand == :forward }

// A picture has every dot, unless it's of just one region on both axes.
pub fn Dot.is_shown(self, region: Region?) -> Bool {
  some(Region { contig, start, end }) = region else return true
  [@x, @y].all(place => place.contig == contig and start <= place.offset < end)
}

// A dot for every two places that share a k-mer.
fn all_dots(sequences: [Text], k: Size) -> Set<Dot> {
  var places = Map<Text, List<Place>>(), dots = Set<Dot>()
  for contig, letters in sequences {
    for offset in 0..letters.size - k + 1 {
      word = letters[offset..offset + k]
      if not word.has('N') {
        places.get_or_insert(word, []).push(Place { contig, offset })
      }
    }
  }

  for word, xs in places {
    for x in xs {
      for y in xs { dots.add(Dot { x, y, strand: :forward }) }
      if places.get(reverse_complement(word)) is some(ys) {
        for y in ys { dots.add(Dot { x, y, strand: :reverse }) }
      }
    }
  }

  dots
}

fn Dot.moved(self, steps: Int) -> Dot? {
  x = try Size.of(@x.offset + steps)
  y = try Size.of(if @strand == :forward { @y.offset + steps } else { @y.offset - steps })
  Dot { x: Place { ..@x, offset: x }, y: Place { ..@y, offset: y }, strand: @strand }
}

// The unbroken lines of dots that span at least `minimum` bases, on both halves of the plot.
pub fn lines_of_dots(sequences: [Text], k: Size, minimum: Size) -> List<List<Dot>> {
  dots = all_dots(sequences, k)
  var lines = List<List<Dot>>()
  for first in dots {
    if first.moved(-1) is some(previous) and dots.has(previous) { continue }
    var line: List<Dot> = [first]
    while first.moved(line.size) is some(next) and dots.has(next) { line.push(next) }
    if line.size + k - 1 >= minimum { lines.push(line) }
  }

  lines
}

// Those lines as runs, without their mirror images or any that the picture doesn't show.
pub fn expected_runs(
  sequences: [Text],
  k: Size,
  minimum: Size,
  region: Region? = none,
) -> List<Run> {
  lines_of_dots(sequences, k, minimum).filter_map(line => {
    if not line.any(dot => dot.is_shown(region)) { return none }
    first = line[0]
    y = min(first.y, line[line.size - 1].y)
    if y < first.x { return none }
    Run { x: first.x, y, length: line.size + k - 1, strand: first.strand }
  })
}

// Whether the run is counted and may be listed, as all are but those on the main diagonal.
pub fn is_repeat(run: Run) -> Bool { run.x != run.y or run.strand == :reverse }

pub fn expected_repeats(
  sequences: [Text],
  k: Size,
  minimum: Size,
  region: Region? = none,
) -> List<Run> {
  expected_runs(sequences, k, minimum, region).filter(is_repeat)
}

// How many bases a picture has along each axis.
pub fn bases_shown(sequences: [Text], region: Region?) -> Size {
  if region is some(shown) { shown.end - shown.start } else { sequences.sum(one => one.size) }
}

// Which of `cells` equal parts of the region, or else of the assembly, has this place.
pub fn cell_of(sequences: [Text], place: Place, cells: Size, region: Region? = none) -> Size {
  position = match region {
    some(shown) => place.offset - shown.start
    none => sequences[..place.contig].sum(letters => letters.size) + place.offset
  }

  position * cells / bases_shown(sequences, region)
}

pub type Span = Int where 1 <= it <= 90

// Each step adds to the last contig, or starts another.
pub type Step =
  | fresh(Span)
  | repeat(Span)
  | invert(Span)
  | hairpin(Span)
  | tandem(Span)
  | gap
  | new_contig

// An assembly with many repeats, some of which are longer than any k-mer.
pub fn grown(steps: [Step; 6], seed: u8) -> List<Text> {
  var rng = random.new(seed), so_far = random_letters(edit rng, 12)
  var sequences: List<Text> = [so_far]
  for step in steps {
    from = rng.below(so_far.size)
    added: Text = match step {
      :fresh(span) => random_letters(edit rng, span)
      :repeat(span) => so_far[from..].first_bytes(span)
      :invert(span) => reverse_complement(so_far[from..].first_bytes(span))
      :hairpin(span) => reverse_complement(so_far.last_bytes(span))
      :tandem(span) => random_letters(edit rng, 1 + rng.below(3)).repeat(span).first_bytes(span)
      :gap => "N"
      :new_contig => ""
    }

    if step == :new_contig { sequences.push("") }
    sequences[sequences.size - 1].add(added)
    so_far.add(added)
  }

  sequences
}

pub fn some_region(sequences: [Text], seed: u8) -> Region {
  var rng = random.new(1000 + u64(seed))
  contigs = List.filled_by(sequences.size, n => n).filter(n => not sequences[n].is_empty())
  contig = contigs[rng.below(contigs.size)]
  some_region_of(edit rng, contig, sequences[contig].size)
}

// Most of these are wide enough to have both copies of a repeat, and to cut some.
pub fn some_region_of(edit rng: random.Rng, contig: Size, size: Size) -> Region {
  start = rng.below(1 + rng.below(size))
  Region { contig, start, end: size - rng.below(1 + rng.below(size - start)) }
}

pub fn random_letters(edit rng: random.Rng, count: Size) -> Text {
  var letters = ""
  for _ in 0..count { letters.push("ACGT"[rng.below(4)]) }
  letters
}
