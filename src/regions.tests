fn parsed(text: Str) -> Region {
  sizes = [("chr", 2000), ("c", 90), ("c:1-90", 150), ("a,b", 5), ("empty", 0)]
  parse(text, sizes.map(((name, size)) => Contig { name, bases: List.filled(size, 0) }))
}

test "a name means all of its contig, even if it looks like a range" {
  expect parsed("c") == Region { contig: 1, start: 0, end: 90 }
  expect parsed("c:1-90") == Region { contig: 2, start: 0, end: 150 }
}

test "a range follows the last colon, counts from 1 and includes both ends" {
  expect parsed("c:1-89") == Region { contig: 1, start: 0, end: 89 }
  expect parsed("c:90-90") == Region { contig: 1, start: 89, end: 90 }
  expect parsed("c:1-90:63-150") == Region { contig: 2, start: 62, end: 150 }
}

test "commas are ignored in positions, but not in names" {
  expect parsed("chr:1,001-1,3,50,") == Region { contig: 0, start: 1000, end: 1350 }
  expect parsed("c:1-9,0") == Region { contig: 1, start: 0, end: 90 }
  expect parsed("a,b:2-3") == Region { contig: 3, start: 1, end: 3 }
  expect parsed("ab:2-3") fails :no_contig("ab")
}

test "the contig has to be there, and have bases" {
  name = each("", "ch", "CHR", "chr ")
  expect parsed(each(Text(name), "{name}:1-5")) fails :no_contig(name)
  expect parsed("empty") fails :empty_contig
  expect parsed("empty:1-1") fails :past_the_end("empty", 0)
}

test "a range is two whole numbers" {
  range = each("", "5", "5-", "-5", ",-5", "-1-5", "1--5", "+1-5", "1-5-7", "1.0-5", "1-2k", "1- 5")
  expect parsed("chr:{range}") fails :not_a_range
}

test "an end past the contig is refused as that, however large it is and whatever the start is" {
  huge = "9".repeat(30)
  expect parsed("c:{each("0", "1", "95", huge)}-{each("91", huge)}") fails :past_the_end("c", 90)
  expect parsed("c:{huge}-90") fails :starts_after_end
}

test "just the ranges that are inside the contig are accepted" {
  for first in 0..=7 {
    for last in 0..=7 {
      text = "a,b:{first}-{last}"
      if 1 <= first <= last <= 5 {
        expect parsed(text) == Region { contig: 3, start: first - 1, end: last }
      } else {
        expect parsed(text) fails :starts_at_zero | :starts_after_end | :past_the_end("a,b", 5)
      }
    }
  }
}
