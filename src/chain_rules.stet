// What `explain` claims of the two chains of a clash.
part of chains

pub spec fn explains(solver: Solver, both: [Chain; 2]) -> Bool {
  is_reasoned(solver, both[0])
    and is_reasoned(solver, both[1])
    and contradict(solver, both[0], both[1])
}

// Whether each link follows from the next by the equation that it cites, and the last one cites
// what brought in the chain's type.
pub spec fn is_reasoned(solver: Solver, chain: Chain) -> Bool {
  origin = chain.links[chain.links.size - 1]
  match chain.head {
    :shape(kind) =>
      is_sound(solver, chain.links, chain.head) and demands_shape(solver, origin, kind)
    :unknown(_) => is_sound(solver, chain.links, none) and any unknown: TypeId {
      ends_at(solver, chain.links, unknown) and solver.graph.nodes[unknown].head == chain.head
    }
  }
}

// Whether the language's rule for the cited source has this shape, at just the link's place.
pub spec fn demands_shape(solver: Solver, link: Link, kind: Kind) -> Bool {
  id = link.demand else return false
  demand = solver.demands.get(id) else return false
  demand.subject == link.place.part
    and demand.need is :equal(pattern)
    and pattern_at(pattern, link.place.position) is some(:shape(found, _))
    and found == kind
}

// Whether two chains start at the part whose equation failed, and can't both be right about it.
// They give it two shapes at one place, or else one has an unknown deeper than the other does, and
// blames that on pieces of source that the links cite.
pub spec fn contradict(solver: Solver, left: Chain, right: Chain) -> Bool {
  clash = solver.worked.last() else return false
  failed = clash.equation
  (one, other) = (left.links[0].place, right.links[0].place)
  graph = solver.graph
  failed.demand < solver.demands.size
    and one.part == solver.demands[failed.demand].subject
    and other.part == one.part
    and if left.head is :shape(_) {
      one == other
        and right.head is :shape(_)
        and right.head != left.head
        and graph.root(failed.left) < graph.nodes.size
        and left.head == graph.nodes[graph.root(failed.left)].head
        and graph.root(failed.right) < graph.nodes.size
        and right.head == graph.nodes[graph.root(failed.right)].head
    } else {
      (wraps(solver, left, right) and lead_to(solver, left, right, graph.root(failed.right)))
        or (wraps(solver, right, left) and lead_to(solver, left, right, graph.root(failed.left)))
    }
}

pub spec fn lead_to(solver: Solver, left: Chain, right: Chain, unknown: TypeId) -> Bool {
  ends_at(solver, left.links, unknown)
    and ends_at(solver, right.links, unknown)
    and left.head == solver.graph.nodes[unknown].head
    and right.head == left.head
}

pub spec fn wraps(solver: Solver, deep: Chain, shallow: Chain) -> Bool {
  (outer, inner) = (shallow.links[0].place.position, deep.links[0].place.position)
  outer.size < inner.size
    and outer.is_prefix_of(inner)
    and shallow.wrappers.is_empty()
    and not deep.wrappers.is_empty()
    and every piece in deep.wrappers {
      blame.cites(solver.demands, shallow.links, piece)
        or blame.cites(solver.demands, deep.links, piece)
    }
}

// Whether each link follows from the next. `shape` is the one that they're all about, or none if
// their places have to have the very same type.
pub spec fn is_sound(solver: Solver, links: [Link], shape: Head?) -> Bool {
  links.size > 0 and every index, link in links {
    index == links.size - 1 or follows(solver, link, links[index + 1].place, shape)
  }
}

pub spec fn follows(solver: Solver, link: Link, next: Place, shape: Head?) -> Bool {
  id = link.demand else return false
  ties(solver, id, link.place, next)
    or ties(solver, id, next, link.place)
    or repeats(solver, id, link.place, next, shape)
}

// Whether a demand's equation makes a place in its subject equal to another place. That's in a part
// on its right, or elsewhere in the subject, or in a definition whose type a use shares there.
pub spec fn ties(solver: Solver, id: DemandId, one: Place, other: Place) -> Bool {
  opaque

  demand = solver.demands.get(id) else return false
  spot = spot_at(solver, id, one.position)
  solver.right_sides.has(id)
    and one.part == demand.subject
    and (other.part == spot.node
        and other.position == spot.rest
        and is_part(solver.makers, spot.node)
      or other.part == one.part and spot_at(solver, id, other.position) == spot
      or demand.need == :copy_of(other.part)
        and other.position == one.position
        and not is_made_by(solver.makers, spot.node, id))
}

// Whether a use has this shape at a place because its definition has it there.
pub spec fn repeats(
  solver: Solver,
  id: DemandId,
  use: Place,
  original: Place,
  shape: Head?,
) -> Bool {
  opaque

  node = spot_at(solver, id, use.position).node
  is_written(solver, id, use, node)
    and solver.demands[id].need == :copy_of(original.part)
    and original.position == use.position
    and solver.graph.nodes[node].head is :shape(_)
    and shape == solver.graph.nodes[node].head
}

// Where a position leads on the right of a demand's equation: a node, and what's left of the
// position once the shapes that the demand made run out.
pub spec data Spot { node: TypeId, rest: List<Descent> }

pub spec fn spot_at(solver: Solver, id: DemandId, position: [Descent]) -> Spot {
  last = position.last() else return Spot { node: solver.right_sides.get(id) else 0, rest: [] }
  outer = spot_at(solver, id, position[..position.size - 1])
  if outer.rest.is_empty()
      and is_made_by(solver.makers, outer.node, id)
      and child_of(solver.graph, outer.node, last) is some(child) {
    Spot { node: child, rest: [] }
  } else {
    Spot { node: outer.node, rest: outer.rest + [last] }
  }
}

pub spec fn child_of(graph: Types, shape: TypeId, descent: Descent) -> TypeId? {
  if shape < graph.nodes.size and graph.nodes[shape].head == :shape(descent.kind) {
    graph.nodes[shape].children.get(descent.index)
  } else {
    none
  }
}

pub spec fn pattern_at(pattern: Pattern, position: [Descent]) -> Pattern? {
  last = position.last() else return pattern
  some(:shape(kind, children)) = pattern_at(pattern, position[..position.size - 1]) else return none
  if kind == last.kind { children.get(last.index) } else { none }
}

// Whether a demand's equation has this node opposite a place in its subject.
pub spec fn is_written(solver: Solver, id: DemandId, place: Place, node: TypeId) -> Bool {
  spot = spot_at(solver, id, place.position)
  id < solver.demands.size
    and solver.right_sides.has(id)
    and node < solver.graph.nodes.size
    and place.part == solver.demands[id].subject
    and spot.node == node
    and spot.rest.is_empty()
}

// Whether a place is a part's own unknown, or is where a demand made the node.
pub spec fn is_place_of(solver: Solver, place: Place, node: TypeId) -> Bool {
  node < solver.makers.size and node < solver.graph.nodes.size and match solver.makers[node] {
    some(maker) => is_written(solver, maker, place, node)
    none => place.part == node and place.position.is_empty()
  }
}

pub spec fn ends_at(solver: Solver, links: [Link], node: TypeId) -> Bool {
  links.size > 0
    and is_place_of(solver, links[links.size - 1].place, node)
    and links[links.size - 1].demand == solver.makers[node]
}

// `ties` is only as good as its wording, so this checks it against what a student takes it to mean:
// once the cited equation holds, the two places really have the same type.
pub proof fn tied_places_have_one_type(solver: Solver, id: DemandId, one: Place, other: Place) {
  require ties(solver, id, one, other), solver.is_met(id)
  claim tree_at(solver.graph.tree(one.part), one.position)
    == tree_at(solver.graph.tree(other.part), other.position)

  spot_has_the_type(solver, id, one.position)
  spot_has_the_type(solver, id, other.position)
  if solver.demands[id].need == :copy_of(other.part) {
    shared_spot_has_the_type(solver, id, other.part, one.position)
  }
}

// The type inside another at a position, if it has the shapes that lead there.
pub spec fn tree_at(tree: Tree, position: [Descent]) -> Tree? {
  last = position.last() else return tree
  some(:shape(kind, first, second)) = tree_at(tree, position[..position.size - 1]) else return none
  if kind != last.kind or last.index >= kind.child_count { return none }
  if last.index == 0 { first } else { second }
}
