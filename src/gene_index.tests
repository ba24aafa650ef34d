import random
import ./contigs { Strand }
import ./samples { assembly, at, genes_in }

fn gene(name: Str, start: Size, length: Size) -> Gene {
  Gene { name, start: at(0, start), length, strand: :forward }
}

fn names(all: [Gene], start: Size, length: Size, contig: Size = 0) -> Text {
  GeneIndex(all).names_in(Stretch { start: at(contig, start), length })
}

test "a gene counts if it shares one base, but not if it only touches or is on another contig" {
  all = [gene("before", 0, 10), gene("in", 0, 11), gene("too", 19, 5), gene("after", 20, 5)]
  expect names(all, 10, 10) == "in,too"
  expect names(all, 10, 10, contig: 1) == "."
  expect names([], 10, 10) == "."
}

test "three genes are named, by their bases in the stretch, and the rest are counted" {
  all = [gene("long", 0, 12), gene("b", 20, 4), gene("a", 30, 4), gene("most", 40, 5)]
  expect names(all, 10, 90) == "most,b,a,+1"
  expect names(all, 12, 90) == "most,b,a"
}

test "a gene that wraps counts once, with both pieces, and ties by the start that it was given" {
  all = genes_in(assembly(["A".repeat(100)]), [
    "c1|.|gene|96|105|.|+|.|Name=wraps;Is_circular=true",
    "c1|.|gene|21|29|.|+|.|Name=nine",
    "c1|.|gene|41|50|.|-|.|Name=ten",
  ])
  expect names(all, 0, 100) == "ten,wraps,nine"
  expect names(all, 4, 1) == "wraps" and names(all, 5, 1) == "."
}

test "a name is printed as one word with no comma" {
  (name, printed) = each(
    ("", "?"),
    ("\u{200E}", "?"),
    (" ", "_"),
    ("a b,c\td\n", "a_b_c_d_"),
    ("é\u{A0}\u{B}\u{2003}β", "é___β"),
    ("a\u{1B}", "a\u{FFFD}"),
  )
  expect names([gene(name, 0, 5)], 0, 5) == printed
}

test "genes that tie go by their names as printed, and not as written" {
  expect names([gene("a b", 0, 5), gene("aB", 0, 5)], 0, 5) == "aB,a_b"
  expect names([gene("", 0, 5), gene("A", 0, 5), gene("5S", 0, 5)], 0, 5) == "5S,?,A"
  expect names([gene("a\u{1}", 0, 5), gene("az", 0, 5)], 0, 5) == "az,a\u{FFFD}"
}

const contig_size = 60

// Looks at each base of each gene. The names need no changes.
fn expected_names(all: [Gene], contig: Size, from: Size, to: Size) -> Text {
  var found = List<(Int, Int, Text)>()
  for one in all.filter(other => other.start.contig == contig) {
    bases = List.filled_by(one.length, n => (one.start.offset + n) % contig_size)
    shared = bases.count(base => from <= base <= to)
    if shared > 0 { found.push((-shared, one.start.offset, one.name)) }
  }

  listed = found.sorted().first_items(3).map(entry => entry.2).join(",")
  if found.is_empty() {
    "."
  } else if found.size > 3 {
    "{listed},+{found.size - 3}"
  } else {
    listed
  }
}

type GeneCount = Int where 0 <= it <= 40

test "the names are those that looking at each base gives" (count: GeneCount, seed: u8) {
  var rng = random.new(seed), all = List<Gene>()
  for _ in 0..count {
    start = at(rng.below(3), rng.below(contig_size))
    length = 1 + rng.below(if rng.below(5) == 0 { contig_size } else { 6 })
    past_origin = max(start.offset + length - contig_size, 0)
    strand = Strand.all.get(rng.below(3))
    all.push(Gene { name: "g{rng.below(20)}", start, length, strand, past_origin })
  }

  for _ in 0..20 {
    (contig, from) = (rng.below(3), rng.below(contig_size))
    to = from + rng.below(contig_size - from)
    expect names(all, from, to - from + 1, contig) == expected_names(all, contig, from, to)
  }
}
