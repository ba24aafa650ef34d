// The terms that say why the sweep makes every link, and no other.
part of links

spec fn are_linked(linked: UnionFind, a: Int, b: Int) -> Bool {
  linked.smallest_in_set(a) == linked.smallest_in_set(b)
}

// Whether no run in this part is linked to one outside it.
spec fn stays_within(linked: UnionFind, part: [Run], runs: [Run]) -> Bool {
  every a in 0..runs.size {
    every b in 0..runs.size {
      if are_linked(linked, a, b) { part.has(runs[a]) == part.has(runs[b]) }
    }
  }
}

spec fn are_heads_of(tips: [Tip], runs: [Run]) -> Bool {
  (every tip in tips {
    tip.run < runs.size and tip == head_of(runs[tip.run], tip.run)
  })
    and every index in 0..runs.size {
      any tip in tips { tip.run == index }
    }
}

spec fn are_tails_of(tips: [Tip], runs: [Run]) -> Bool {
  (every tip in tips {
    tip.run < runs.size and tip == tail_of(runs[tip.run], tip.run)
  })
    and (every index in 0..runs.size {
      any tip in tips { tip.run == index }
    })
    and every j in 0..tips.size {
      every i in 0..j { tips[i].run != tips[j].run }
    }
}

spec fn is_beyond(tip: Tip, other: Tip, gap: Int) -> Bool {
  if tip.track == other.track { tip.x - other.x > gap } else { tip.track > other.track }
}

spec fn is_in_order(tips: [Tip]) -> Bool {
  every j in 0..tips.size {
    every i in 0..j { not is_beyond(tips[i], tips[j], 0) }
  }
}

spec fn is_near(head: Tip, tail: Tip, gap: Int) -> Bool {
  head.track == tail.track and -gap <= head.x - tail.x <= gap and -gap <= head.y - tail.y <= gap
}

spec fn Window.holds(self, tails: [Tip], left: Int, entered: Int) -> Bool {
  0 <= left <= entered <= tails.size
    and (every j in left..entered { @tails.has(tails[j].key()) })
    and every key: TailKey {
      if @tails.has(key) {
        any j in left..entered { tails[j].key() == key }
      }
    }
}

spec fn Window.has_near(self, head: Tip, key: TailKey, gap: Int) -> Bool {
  @tails.has(key) and key.1 >= 0 and -gap <= key.0 - head.y <= gap
}

// Whether this run is linked to the head, or to a tail that's near it.
spec fn Window.reaches(self, linked: UnionFind, head: Tip, run: Int, gap: Int) -> Bool {
  are_linked(linked, run, head.run)
    or any key: TailKey { @has_near(head, key, gap) and are_linked(linked, run, key.1) }
}

// Whether there's a break between any two tails that aren't linked.
spec fn Window.agrees_with(self, linked: UnionFind) -> Bool {
  every a: TailKey {
    every b: TailKey {
      if @tails.has(a) and @tails.has(b) and a < b and not are_linked(linked, a.1, b.1) {
        any between: TailKey { @breaks.has(between) and a < between <= b }
      }
    }
  }
}
