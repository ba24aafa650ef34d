import ./samples { assembly, at }

test "a repeat goes on until the bases differ" {
  contigs = assembly(["CGATTACAC", "TTGATTACAG"])
  run = starting_at(contigs, at(0, 1), at(1, 2), :forward)
  expect run == Run { x: at(0, 1), y: at(1, 2), length: 7, strand: :forward }
  expect run?.diagonal() == -1
  expect starting_at(contigs, at(0, 2), at(1, 3), :forward) is none
}

test "an inversion is followed backward along y, and is placed by its lowest base" {
  contigs = assembly(["CGATTACAC", "AAATGTAATCC"])
  expect starting_at(contigs, at(0, 1), at(1, 9), :reverse)
    == Run { x: at(0, 1), y: at(1, 3), length: 7, strand: :reverse }
  expect starting_at(contigs, at(0, 2), at(1, 8), :reverse) is none
}

test "a run ends with its contig, though the next one would continue it" {
  contigs = assembly(["ACG", "TT", "ACGTT", "AACGT"])
  expect starting_at(contigs, at(0, 0), at(2, 0), :forward)?.length == 3
  expect starting_at(contigs, at(0, 0), at(3, 4), :reverse)?.length == 3
  expect starting_at(contigs, at(2, 1), at(0, 2), :reverse)?.length == 3
}

test "an unknown base doesn't match another" {
  contigs = assembly(["ACNGT", "ACNGT"])
  expect starting_at(contigs, at(0, 0), at(1, 0), :forward)?.length == 2
  expect starting_at(contigs, at(0, 0), at(1, 4), :reverse)?.length == 2
  expect starting_at(contigs, at(0, 3), at(1, 3), :forward)?.length == 2
}

test "a long run stops at a difference anywhere in a block" {
  for length in 0..3 * block {
    for other in ["C", "N"] {
      broken = "A".repeat(length) + other + "A".repeat(2 * block)
      contigs = assembly([broken, "A".repeat(400), "T".repeat(400)])
      expect starting_at(contigs, at(0, 0), at(1, 0), :forward)?.length == length
      expect starting_at(contigs, at(0, 0), at(2, 399), :reverse)?.length == length
    }
  }
}

test "any part of a run extends to all of it" {
  contigs = assembly(["CGATTACAC", "TTGATTACAG", "AAATGTAATCC"])
  repeat = Run { x: at(0, 1), y: at(1, 2), length: 7, strand: :forward }
  inversion = Run { x: at(0, 1), y: at(2, 3), length: 7, strand: :reverse }
  for from in 0..7 {
    for length in 1..=7 - from {
      x = at(0, 1 + from)
      expect Run { ..repeat, x, y: at(1, 2 + from), length }.extended(contigs) == repeat
      expect Run { ..inversion, x, y: at(2, 10 - from - length), length }.extended(contigs)
        == inversion
    }
  }
}

test "a run is extended back to a difference anywhere in a block, or to its contig's start" {
  for length in 1..3 * block {
    for other in ["", "C", "N"] {
      lead = if other == "" { "" } else { "A".repeat(2 * block) + other }
      contigs = assembly([lead + "A".repeat(length), "A".repeat(400)])
      last = Run { x: at(0, lead.size + length - 1), y: at(1, 399), length: 1, strand: :forward }
      expect last.extended(contigs)
        == Run { x: at(0, lead.size), y: at(1, 400 - length), length, strand: :forward }
    }
  }
}
