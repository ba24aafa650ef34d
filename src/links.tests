import ./block_model { Room, RunCount, SmallGap }
import ./contigs { Strand }
import ./samples { at }

fn run_at(x: Size, y: Size, strand: Strand = :forward) -> Run {
  Run { x: at(0, x), y: at(1, y), length: 20, strand }
}

test "a run follows another if it begins within the gap, either way, on both axes" {
  (on_x, on_y) = (each(-4..=4), each(-4..=4))
  (strand, goes_on_at) = each((Strand.forward, 520), (Strand.reverse, 480))
  runs = [run_at(100, 500, strand), run_at(120 + on_x, goes_on_at + on_y, strand)]
  expect groups(runs, 3).size == if on_x.abs() <= 3 and on_y.abs() <= 3 { 1 } else { 2 }
}

test "no gap links two strands, or two pairs of contigs" {
  next = run_at(120, 520)
  other = each(
    Run { ..next, strand: :reverse },
    Run { ..next, x: at(1, 120) },
    Run { ..next, y: at(2, 520) },
  )
  expect groups([run_at(100, 500), next, other], Int.max_value())
    == [[run_at(100, 500), next], [other]]
}

test "runs that lie side by side are linked only through one that follows both" {
  (a, b, after) = (run_at(100, 500), run_at(100, 504), run_at(120, 522))
  expect groups([a, b], 4) == [[a], [b]]
  expect groups([a, b, after], 2) == [[a, b, after]]
}

expect groups([], 5).is_empty()

// Each group as the positions of its runs in `runs`, so that no order matters.
fn numbered(found: [List<Run>], runs: [Run]) -> List<List<Int>> {
  found.map(group => group.map(run => runs.find(run) else panic("it's no run")).sorted()).sorted()
}

test "the groups are those that trying every pair gives" (
  count: RunCount,
  room: Room,
  seed: u8,
  gap: SmallGap,
) {
  runs = block_model.scattered(count, room, seed)
  expect numbered(groups(runs, gap), runs) == numbered(block_model.expected_groups(runs, gap), runs)
}

test "each run is in one group, and a wider gap only merges groups" (
  count: RunCount,
  room: Room,
  seed: u8,
  gap: SmallGap,
  other_gap: Gap,
) {
  runs = block_model.scattered(count, room, seed)
  narrow = groups(runs, min(gap, other_gap))
  wide = groups(runs, max(gap, other_gap))
  for run in runs {
    expect narrow.sum(group => group.count(other => other == run)) == 1
  }

  expect narrow.sum(group => group.size) == runs.size
  for group in narrow { expect wide.any(merged => group.all(run => merged.has(run))) }
}
