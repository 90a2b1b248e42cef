part of blame

// Whether each hop as far as link `last` leaves this many of the innermost levels as they were.
spec fn carries(links: [Link], last: Int, count: Int) -> Bool {
  last < links.size and every index in 0..last {
    count <= shared_levels(links[index].place.position, links[index + 1].place.position)
  }
}

// Whether the deep chain has come down more levels by link `j` than the shallow one has by link
// `i`, and has only carried along those that the shallow one doesn't have.
spec fn meet_at(shallow: [Link], deep: [Link], i: Int, j: Int) -> Bool {
  0 <= i < shallow.size
    and 0 <= j < deep.size
    and depth(deep[0]) - depth(deep[j]) > depth(shallow[0]) - depth(shallow[i])
    and carries(deep, j, depth(deep[j]) - depth(shallow[i]))
}

// `direction` is 1 for a hop from `link` to `next`, and -1 for one back.
spec fn is_hop(hop: Hop, link: Link, next: Link, direction: Int) -> Bool {
  shared = shared_levels(link.place.position, next.place.position)
  (from, to) = if direction > 0 { (depth(link), depth(next)) } else { (depth(next), depth(link)) }
  hop.takes.size == from - shared and hop.gives.size == to - shared
}

spec fn depth_after(hops: [Hop], count: Int, done: Int) -> Int {
  if done <= 0 or done > hops.size {
    count
  } else {
    depth_after(hops, count, done - 1) - hops[done - 1].takes.size + hops[done - 1].gives.size
  }
}

// Whether there's always a level for a hop to take off, and some are left over.
spec fn can_go_around(hops: [Hop], count: Int) -> Bool {
  depth_after(hops, count, hops.size) > count
    and every at, hop in hops { hop.takes.size <= depth_after(hops, count, at) }
}

spec fn goes_around(down: [Link], up: [Link], i: Int, j: Int, hops: [Hop]) -> Bool {
  meet_at(down, up, i, j)
    and hops.size == i + j
    and every at in 0..i { is_hop(hops[at], down[at], down[at + 1], 1) }
    and every at in i..i + j { is_hop(hops[at], up[i + j - 1 - at], up[i + j - at], -1) }
}

spec fn depth_around(down: [Link], up: [Link], i: Int, j: Int, done: Int) -> Int {
  require 0 <= i < down.size, 0 <= j < up.size, 0 <= done <= i + j

  if done <= i {
    depth(down[done])
  } else {
    depth(down[i]) - depth(up[j]) + depth(up[i + j - done])
  }
}

proof fn depth_follows_links(down: [Link], up: [Link], i: Int, j: Int, hops: [Hop], done: Int) {
  require goes_around(down, up, i, j, hops), 0 <= done <= i + j
  claim depth_after(hops, depth(down[0]), done) == depth_around(down, up, i, j, done)
  decreases done

  if done > 0 { depth_follows_links(down, up, i, j, hops, done - 1) }
}

proof fn loop_has_room(down: [Link], up: [Link], i: Int, j: Int, hops: [Hop]) {
  require goes_around(down, up, i, j, hops)
  claim can_go_around(hops, depth(down[0]))

  depth_follows_links(down, up, i, j, hops, i + j)
  prove every at, hop in hops { hop.takes.size <= depth_after(hops, depth(down[0]), at) } by {
    depth_follows_links(down, up, i, j, hops, at)
  }
}

spec fn has_piece(hops: [Hop], piece: Span) -> Bool {
  any hop in hops { hop.piece == piece }
}

// How many levels from this giver are in the type, or have been taken off it.
spec fn times_held(levels: [Giver], taken: Map<Giver, List<Giver>>, giver: Giver) -> Int {
  levels.count_of(giver) + taken.values().sum(givers => givers.count_of(giver))
}

// Each level comes from a hop or from the start, and none from the start is held twice.
spec fn is_accounted(
  hops: [Hop],
  count: Int,
  levels: [Giver],
  taken: Map<Giver, List<Giver>>,
) -> Bool {
  every giver: Giver {
    match giver {
      :piece(piece, _) => has_piece(hops, piece) or times_held(levels, taken, giver) == 0
      :start(index) => times_held(levels, taken, giver) <= if index < count { 1 } else { 0 }
    }
  }
}

// The same, but a level from the start that's still held has the one that replaced it to lead to.
spec fn can_hand_on(hops: [Hop], levels: [Giver], taken: Map<Giver, List<Giver>>) -> Bool {
  every giver: Giver {
    match giver {
      :piece(piece, _) => has_piece(hops, piece) or times_held(levels, taken, giver) == 0
      :start(_) => times_held(levels, taken, giver)
        <= if taken.get(giver) is some(givers) { givers.size } else { 0 }
    }
  }
}

proof fn starts_once(levels: [Giver], count: Int) {
  require levels.size <= count
  require every at, level in levels { level is :start(index) and index == count - 1 - at }
  claim every giver: Giver {
    levels.count_of(giver)
      == if giver is :start(index) and count - levels.size <= index < count { 1 } else { 0 }
  }

  decreases levels.size

  if levels.size > 0 { starts_once(levels[..levels.size - 1], count) }
}

// Whether just the first `count` levels from the start have been replaced, each by one level.
spec fn are_replaced(taken: Map<Giver, List<Giver>>, count: Int) -> Bool {
  every giver: Giver {
    if giver is :start(index) {
      if taken.get(giver) is some(givers) {
        index < count and givers.size == 1
      } else {
        index >= count
      }
    }
  }
}
