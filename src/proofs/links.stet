// The terms that say why the sweep makes every link, and no other.
part of links

spec fn are_linked(linked: UnionFind, a: Int, b: Int) -> Bool {
  linked.smallest_in_set(a) == linked.smallest_in_set(b)
}

// Whether no run in this part is linked to one outside it.
spec fn stays_within(linked: UnionFind, part: [Run], runs: [Run]) -> Bool {
  every a in 0..runs.size {
    every b in 0..runs.size {
      if are_linked(linked, a, b) { part.has(runs[a]) == part.has(runs[b]) }
    }
  }
}

spec fn are_heads_of(tips: [Tip], runs: [Run]) -> Bool {
  (every tip in tips {
    tip.run < runs.size and tip == head_of(runs[tip.run], tip.run)
  })
    and every index in 0..runs.size {
      any tip in tips { tip.run == index }
    }
}

spec fn are_tails_of(tips: [Tip], runs: [Run]) -> Bool {
  (every tip in tips {
    tip.run < runs.size and tip == tail_of(runs[tip.run], tip.run)
  })
    and (every index in 0..runs.size {
      any tip in tips { tip.run == index }
    })
    and every j in 0..tips.size {
      every i in 0..j { tips[i].run != tips[j].run }
    }
}

spec fn is_beyond(tip: Tip, other: Tip, gap: Int) -> Bool {
  if tip.track == other.track { tip.x - other.x > gap } else { tip.track > other.track }
}

spec fn is_in_order(tips: [Tip]) -> Bool {
  every j in 0..tips.size {
    every i in 0..j { not is_beyond(tips[i], tips[j], 0) }
  }
}

spec fn is_near(head: Tip, tail: Tip, gap: Int) -> Bool {
  head.track == tail.track and -gap <= head.x - tail.x <= gap and -gap <= head.y - tail.y <= gap
}

// Whether neither end of the window has gone too far for any head that's still to come.
spec fn is_not_past(
  heads: [Tip],
  done: Size,
  tails: [Tip],
  left: Int,
  entered: Int,
  gap: Int,
) -> Bool {
  0 <= left <= entered <= tails.size
    and (every i in done..heads.size {
      every j in 0..left { is_beyond(heads[i], tails[j], gap) }
    })
    and every i in done..heads.size {
      every j in 0..entered { not is_beyond(tails[j], heads[i], gap) }
    }
}

// Whether the first `done` heads are linked to all of the tails that are near them.
spec fn has_links(linked: UnionFind, heads: [Tip], done: Size, tails: [Tip], gap: Int) -> Bool {
  done <= heads.size and every i in 0..done {
    every j in 0..tails.size {
      if is_near(heads[i], tails[j], gap) { are_linked(linked, heads[i].run, tails[j].run) }
    }
  }
}

// Whether it has just tails[left..entered].
spec fn Window.holds(self, tails: [Tip], left: Int, entered: Int) -> Bool {
  0 <= left <= entered <= tails.size
    and (every j in left..entered { @tails.has(tails[j].key()) })
    and every key: TailKey {
      if @tails.has(key) {
        any j in left..entered { tails[j].key() == key }
      }
    }
}

spec fn Window.has_near(self, head: Tip, key: TailKey, gap: Int) -> Bool {
  @tails.has(key) and key.1 >= 0 and -gap <= key.0 - head.y <= gap
}

// Whether this run is linked to the head, or to a tail that's near it.
spec fn Window.reaches(self, linked: UnionFind, head: Tip, run: Int, gap: Int) -> Bool {
  are_linked(linked, run, head.run)
    or any key: TailKey { @has_near(head, key, gap) and are_linked(linked, run, key.1) }
}

// Whether each new link goes through the head and the tails that are near it.
spec fn Window.explains(self, before: UnionFind, after: UnionFind, head: Tip, gap: Int) -> Bool {
  every a: Int {
    every b: Int {
      if are_linked(after, a, b) and not are_linked(before, a, b) { @reaches(before, head, a, gap) }
    }
  }
}

// Whether there's a break between any two tails that aren't linked.
spec fn Window.agrees_with(self, linked: UnionFind) -> Bool {
  every a: TailKey {
    every b: TailKey {
      if @tails.has(a) and @tails.has(b) and a < b and not are_linked(linked, a.1, b.1) {
        any between: TailKey { @breaks.has(between) and a < between <= b }
      }
    }
  }
}
