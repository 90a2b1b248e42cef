// Finds the source to blame when a type would have to contain itself.
//
// The two chains start at one part and lead to one unknown, so together they make a loop: down the
// chain of the shallower type, and back up the other. Each link on the way may put levels around
// the unknown or take some off. The levels that are left over make the one type deeper.
part proofs/blame

import ./chains { Descent, Link }
import ./demands { Demand, DemandId }
import ./solver { Solver }
import ./source { Span }
import ./syntax { PartId }
import ./types { Kind, Node }

// Returns the pieces of source that make the deep chain's type deeper than the shallow one's,
// starting with the nearest to the clash.
pub fn wrappers(solver: Solver, shallow: [Link], deep: [Link]) -> List<Span> {
  proved require is_linked(solver, shallow) and is_linked(solver, deep)
  proved require shallow[shallow.size - 1].demand is not none or end_together(shallow, deep)
  claim never panics
  claim terminates

  // Something is always blamed, and only what a link cites.
  claim result.is_empty() == (depth(shallow[0]) >= depth(deep[0]))
  claim every piece in result {
    cites(solver.demands, shallow, piece) or cites(solver.demands, deep, piece)
  }

  // The chains can end at two places in one use's type, as in `head`'s, so this closes the loop.
  closed = if end_together(shallow, deep) { copy shallow } else { shallow + [deep[deep.size - 1]] }
  var down = closed[..], up = deep, blamed = Set<Span>()

  // If the chains meet early and still differ in depth, the rest of them is another loop.
  while depth(down[0]) < depth(up[0]) {
    invariant is_linked(solver, down) and is_linked(solver, up) and end_together(down, up)
    invariant every link in down { shallow.has(link) or deep.has(link) }
    invariant every link in up { deep.has(link) }
    invariant every piece in blamed {
      cites(solver.demands, shallow, piece) or cites(solver.demands, deep, piece)
    }

    invariant blamed.size > 0 or down[0] == shallow[0] and up[0] == deep[0]
    invariant blamed.size == 0 or depth(shallow[0]) < depth(deep[0])
    decreases down.size + up.size

    (i, j) = first_meeting(solver, down, up)
    hops = hops_around(solver, down, up, i, j)
    culprits = left_over(hops, depth(down[0]))
    spec earlier = blamed
    for at, hop in reverse hops {
      invariant every piece in blamed { earlier.has(piece) or culprits.has(piece) }
      invariant blamed.size > 0
        or every later in at..hops.size { not culprits.has(hops[later].piece) }

      if culprits.has(hop.piece) { blamed.add(hop.piece) }
    }

    (down, up) = (down[i..], up[j..])
  }

  blamed.keys()
}

// Whether a chain has a link, and a demand's equation ties each to the next.
fn is_linked(solver: Solver, links: [Link]) -> Bool {
  links.size > 0 and every index, link in links {
    if link.demand is some(id) { solver.right_sides.has(id) } else { index == links.size - 1 }
  }
}

fn end_together(one: [Link], other: [Link]) -> Bool {
  one.size > 0 and other.size > 0 and one[one.size - 1].place == other[other.size - 1].place
}

pub spec fn cites(demands: [Demand], links: [Link], piece: Span) -> Bool {
  any link in links {
    link.demand is some(id) and id < demands.size and demands[id].source == piece
  }
}

fn depth(link: Link) -> Size { link.place.position.size }

// Finds the first links at which both chains have reached the same type, and the deep one has come
// down more levels. That's a conflict already, even if they go on to different places inside it,
// as they do from `p` in `(fst p == snd p, p == (y, p))`.
fn first_meeting(solver: Solver, shallow: [Link], deep: [Link]) -> (Size, Size) {
  proved require is_linked(solver, shallow) and is_linked(solver, deep)
  proved require end_together(shallow, deep) and depth(shallow[0]) < depth(deep[0])
  claim never panics
  claim terminates
  claim meet_at(shallow, deep, result.0, result.1)

  var visits = Map<PartId, List<Size>>()
  for i, link in shallow {
    invariant every _, indexes in visits {
      every index in indexes { index < i }
    }

    invariant i == 0
      or visits.get(shallow[i - 1].place.part) is some(indexes) and indexes.has(i - 1)

    visits.get_or_insert(link.place.part, []).push(i)
  }

  (shallow_reach, deep_reach) = (reaches(solver, shallow), reaches(solver, deep))
  for j, link in deep {
    invariant j < deep.size

    indexes = visits.get(link.place.part) else continue
    for at, i in indexes {
      invariant j < deep.size - 1 or not indexes[..at].has(shallow.size - 1)

      reach = max(shallow_reach[i], deep_reach[j])
      if shallow[i].place.position.first_items(reach) == link.place.position.first_items(reach)
          and depth(deep[0]) - depth(link) > depth(shallow[0]) - depth(shallow[i]) {
        return (i, j)
      }
    }
  }

  panic("both chains end at the same place")
}

// For each link, how many of its outer levels the chain has depended on so far. It has only carried
// the inner ones along.
fn reaches(solver: Solver, links: [Link]) -> List<Size> {
  proved require is_linked(solver, links)
  claim never panics
  claim terminates
  claim result.size == links.size
  claim every index, reach in result {
    reach <= depth(links[index]) and carries(links, index, depth(links[index]) - reach)
  }

  var found = List<Size>(), carried = depth(links[0])
  for index, link in links {
    invariant found.size == index and carried >= 0 and carries(links, index - 1, carried)

    earlier = links[max(0, index - 1)]
    carried = min(carried, shared_levels(earlier.place.position, link.place.position))

    // Two places in one use can end alike by chance, as both parameters of `a -> a -> Bool` do.
    if index > 0 and earlier.place.part == link.place.part and earlier.demand is some(id) {
      carried = min(carried, levels_beyond(solver, id, earlier.place.position))
    }

    found.push(depth(link) - carried)
  }

  found
}

// How many levels of a position in a demand's subject are beyond the shapes that the demand made.
fn levels_beyond(solver: Solver, id: DemandId, position: [Descent]) -> Size {
  proved require solver.right_sides.has(id)
  claim never panics
  claim terminates

  var node = solver.right_sides[id]
  for passed, descent in position {
    Node { head, children } = solver.graph.nodes[node]
    if solver.makers[node] == id
        and head == :shape(descent.kind)
        and descent.index < children.size {
      node = children[descent.index]
    } else {
      return position.size - passed
    }
  }

  0
}

// How many of their innermost levels are the same.
fn shared_levels(one: [Descent], other: [Descent]) -> Size {
  claim never panics
  claim terminates
  claim result <= min(one.size, other.size)

  var count = 0
  while count < min(one.size, other.size)
      and one[one.size - 1 - count] == other[other.size - 1 - count] {
    count += 1
  }

  count
}

// What a level is to the piece that takes it off or puts it on. An `arrow` is the one after that
// many parameters of the piece's own, and any other level is known just by its shape.
type Role = arrow(Size) | shape(Kind)

fn roles_of(levels: [Descent]) -> List<Role> {
  claim result.size == levels.size

  last_arrow =
    levels.find_where(level => level != Descent { kind: :function, index: 1 }) else levels.size
  List.filled_by(levels.size, index => {
    kind = levels[index].kind
    if kind == :function and index <= last_arrow { Role.arrow(index) } else { Role.shape(kind) }
  })
}

// From one link to the next, a piece takes some outer levels off and puts others on. From
// `[?1] -> _` to `_ -> ?1`, `head` takes off an arrow and a list, and puts on an arrow. The
// outermost level is first.
data Hop { piece: Span, takes: List<Role>, gives: List<Role> }

// The hops down one chain as far as link `i`, and back up the other from link `j`.
fn hops_around(solver: Solver, down: [Link], up: [Link], i: Size, j: Size) -> List<Hop> {
  proved require is_linked(solver, down) and is_linked(solver, up) and meet_at(down, up, i, j)
  claim never panics
  claim terminates
  claim can_go_around(result, depth(down[0]))
  claim every hop in result {
    cites(solver.demands, down, hop.piece) or cites(solver.demands, up, hop.piece)
  }

  hops = hops_along(solver, down, i) + hops_along(solver, up, j)
    .reversed()
    .map(hop => Hop { ..hop, takes: hop.gives, gives: hop.takes })
  proof loop_has_room(down, up, i, j, hops)
  hops
}

// The first `count` hops of a chain.
fn hops_along(solver: Solver, links: [Link], count: Size) -> List<Hop> {
  proved require is_linked(solver, links) and count < links.size
  claim never panics
  claim terminates
  claim result.size == count
  claim every index, hop in result {
    is_hop(hop, links[index], links[index + 1], 1) and cites(solver.demands, links, hop.piece)
  }

  List.filled_by(count, index => {
    (from, to) = (links[index].place.position, links[index + 1].place.position)
    shared = shared_levels(from, to)
    Hop {
      piece: solver.demands[
        links[index].demand else panic("a demand ties it to the next link")
      ].source,
      takes: roles_of(from[..from.size - shared]),
      gives: roles_of(to[..to.size - shared]),
    }
  })
}

// Where a level came from. Those that the loop starts with are counted from the outside.
type Giver = piece(Span, Role) | start(Size)

// Goes around the loop from a type with `count` levels, and returns who gave it the extra ones.
fn left_over(hops: [Hop], count: Size) -> Set<Span> {
  proved require can_go_around(hops, count) and count <= 1 << 48
  claim never panics
  claim terminates
  claim result.size > 0 and every piece in result { has_piece(hops, piece) }

  // The outermost level is last, since a type can be very deep and changes near the outside.
  var levels = List.filled_by(count, index => Giver.start(count - 1 - index))
  var taken = Map<Giver, List<Giver>>()
  proof starts_once(levels, count)
  for at, hop in hops {
    invariant levels.size == depth_after(hops, count, at)
      and is_accounted(hops, count, levels, taken)
    invariant every giver, _ in taken { giver is :piece(..) }

    spec size = levels.size
    prove depth_after(hops, count, at + 1) == size - hop.takes.size + hop.gives.size
      and has_piece(hops, hop.piece)
    for done, role in hop.takes {
      invariant levels.size == size - done and is_accounted(hops, count, levels, taken)
      invariant every giver, _ in taken { giver is :piece(..) }

      level = levels.pop() else panic("a hop takes off only levels that are there")
      taken.get_or_insert(:piece(hop.piece, role), []).push(level)
    }

    for left, role in reverse hop.gives {
      invariant levels.size == size - hop.takes.size + hop.gives.size - left
        and is_accounted(hops, count, levels, taken)

      levels.push(:piece(hop.piece, role))
    }
  }

  // The loop ends in the part where it began, so the outer levels are the ones that it began with.
  for index in 0..count {
    invariant levels.size + index > count and is_accounted(hops, count, levels, taken)
    invariant are_replaced(taken, index)

    taken[:start(index)] = [levels.pop() else panic("the loop ends with more levels")]
  }

  // A piece that takes a level off and puts on one like it, as `::` can, only hands it on.
  var culprits = Set<Span>()
  while levels.pop() is some(extra) {
    invariant can_hand_on(hops, levels, taken) and (levels.size > 0 or culprits.size > 0)
    invariant every piece in culprits { has_piece(hops, piece) }
    decreases levels.size

    var giver = extra
    while taken.get_or_insert(giver, []).pop() is some(earlier) {
      invariant can_hand_on(hops, levels + [giver], taken)
      decreases taken.values().sum(givers => givers.size)

      giver = earlier
    }

    prove times_held(levels + [giver], taken, giver) > 0
    :piece(piece, _) = giver else panic("a level from the start leads to the one that replaced it")
    culprits.add(piece)
  }

  culprits
}
