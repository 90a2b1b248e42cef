part of chains

// The node at a position in a type as it's solved so far.
spec fn node_at(graph: Types, start: TypeId, position: [Descent]) -> TypeId? {
  last = position.last() else return start
  outer = node_at(graph, start, position[..position.size - 1]) else return none
  child_of(graph, graph.root(outer), last)
}

spec fn starts_at(links: [Link], part: PartId, position: [Descent]) -> Bool {
  links.size > 0 and links[0].place.part == part and links[0].place.position == position
}

// Whether a trail still starts where it did, and is as sound as it was.
spec fn extends(solver: Solver, before: [Link], after: [Link]) -> Bool {
  before.size > 0 and after.size > 0 and after[0].place == before[0].place and every shape: Head? {
    if is_sound(solver, before, shape) { is_sound(solver, after, shape) }
  }
}

spec fn crosses(solver: Solver, trail: [Link], near: TypeId, far: TypeId) -> Bool {
  is_sound(solver, trail, none)
    and is_place_of(solver, trail[0].place, near)
    and ends_at(solver, trail, far)
}

// Whether a trail with this last link can go on from a place.
spec fn meets(solver: Solver, last: Link, next: Place) -> Bool {
  if last.demand is none { last.place == next } else { follows(solver, last, next, none) }
}

spec fn across(equation: Equation, node: TypeId) -> TypeId {
  if equation.left == node { equation.right } else { equation.left }
}

spec fn is_recorded(solver: Solver, equation: Equation) -> Bool {
  is_derived(solver.graph, solver.demands, solver.right_sides, solver.worked, equation)
}

// Whether an equation's sides are at this position in those of its demand's own equation.
spec fn is_at(solver: Solver, equation: Equation, position: [Descent]) -> Bool {
  equation.demand < solver.demands.size
    and solver.right_sides.has(equation.demand)
    and equation.left < solver.graph.nodes.size
    and equation.right < solver.graph.nodes.size
    and node_at(solver.graph, solver.demands[equation.demand].subject, position) == equation.left
    and node_at(solver.graph, solver.right_sides[equation.demand], position) == equation.right
}

spec fn is_one_level_down(above: [Link], below: [Link], descent: Descent) -> Bool {
  below.size == above.size and every index, link in below {
    link.demand == above[index].demand and is_inside(above[index].place, link.place, descent)
  }
}

spec fn is_inside(outer: Place, inner: Place, descent: Descent) -> Bool {
  inner.part == outer.part and inner.position == outer.position + [descent]
}

proof fn node_from_outside(graph: Types, start: TypeId, position: [Descent], inside: [Descent]) {
  require position.size > 0, position[1..] == inside
  claim if child_of(graph, graph.root(start), position[0]) is some(child) {
    node_at(graph, start, position) == node_at(graph, child, inside)
  }

  decreases position.size

  if inside.size > 0 {
    node_from_outside(graph, start, position[..position.size - 1], inside[..inside.size - 1])
  }
}

proof fn node_on_the_way(graph: Types, start: TypeId, position: [Descent], count: Int) {
  require node_at(graph, start, position) is not none, 0 <= count <= position.size
  claim node_at(graph, start, position[..count]) is not none
  decreases position.size

  if count < position.size {
    node_on_the_way(graph, start, position[..position.size - 1], count)
  }
}

// What a demand's equation has at a position is what its rule asks for there, or for a use, what
// the definition has there.
proof fn written_as_demanded(solver: Solver, id: DemandId, position: [Descent]) {
  spec spot = spot_at(solver, id, position)

  require id < solver.demands.size, solver.right_sides.has(id), spot.rest.is_empty()

  claim match solver.demands[id].need {
    :equal(pattern) => pattern_at(pattern, position) is some(inner)
      and spells(solver.graph, solver.makers, id, spot.node, inner)
    :copy_of(name) => node_at(solver.graph, name, position) is some(original)
      and mirrors(solver.graph, solver.makers, id, spot.node, original)
    :general_except(_) => false
  }

  decreases position.size

  if position.size > 0 {
    written_as_demanded(solver, id, position[..position.size - 1])
  }
}

proof fn shape_was_demanded(solver: Solver, link: Link, shape: TypeId) {
  require is_place_of(solver, link.place, shape), link.demand == solver.makers[shape]
  claim if solver.graph.nodes[shape].head is :shape(kind) {
    link.demand is some(id)
      and id < solver.demands.size
      and (solver.demands[id].need is :copy_of(_) or demands_shape(solver, link, kind))
  }

  if link.demand is some(id) { written_as_demanded(solver, id, link.place.position) }
}

proof fn use_repeats_shape(solver: Solver, use: Place, shape: TypeId, name: PartId) {
  require is_place_of(solver, use, shape), solver.graph.nodes[shape].head is :shape(_)
  require solver.makers[shape] is some(id) and solver.demands[id].need == :copy_of(name)
  claim is_part(solver.makers, name)
  claim node_at(solver.graph, name, use.position) is some(original)
    and original < solver.graph.nodes.size
    and solver.graph.nodes[solver.graph.root(original)].head == solver.graph.nodes[shape].head
  claim solver.makers[shape] is some(id)
    and repeats(
      solver,
      id,
      use,
      Place { part: name, position: use.position },
      solver.graph.nodes[shape].head,
    )

  if solver.makers[shape] is some(id) { written_as_demanded(solver, id, use.position) }
}

// The child of a shape is written one level further in. It's the maker's own or a part's, unless a
// use shares it with its definition.
proof fn child_is_written(
  solver: Solver,
  outer: Place,
  inner: Place,
  shape: TypeId,
  descent: Descent,
) {
  require is_place_of(solver, outer, shape), is_inside(outer, inner, descent)
  require child_of(solver.graph, shape, descent) is not none

  spec child = solver.graph.nodes[shape].children[descent.index]
  claim solver.makers[shape] is some(id)
    and is_written(solver, id, inner, child)
    and (is_made_by(solver.makers, child, id)
      or if solver.demands[id].need is :copy_of(name) {
        is_part(solver.makers, name)
          and node_at(solver.graph, name, inner.position) == child
          and ties(solver, id, inner, Place { part: name, position: inner.position })
      } else {
        is_part(solver.makers, child)
      })

  if solver.makers[shape] is some(id) { written_as_demanded(solver, id, inner.position) }
}

// If two places have the same type, so do the places one level inside them.
proof fn stays_sound_inside(solver: Solver, above: [Link], below: [Link], descent: Descent) {
  require is_sound(solver, above, none), is_one_level_down(above, below, descent)
  claim is_sound(solver, below, none)

  prove every index, link in below {
    index == below.size - 1 or follows(solver, link, below[index + 1].place, none)
  }
}

proof fn repeats_needs_a_shape(
  solver: Solver,
  id: DemandId,
  use: Place,
  original: Place,
  shape: Head?,
) {
  about repeats(solver, id, use, original, shape)
  claim if repeats(solver, id, use, original, shape) {
    shape is not none and id < solver.demands.size
  }
}

proof fn holds_for_any_head(solver: Solver, links: [Link], shape: Head?) {
  require is_sound(solver, links, none)
  claim is_sound(solver, links, shape)
}

proof fn meets_at_node(solver: Solver, last: Link, next: Place, node: TypeId) {
  require is_place_of(solver, last.place, node),
    is_place_of(solver, next, node),
    last.demand == solver.makers[node]
  claim meets(solver, last, next)
}

proof fn joined_is_sound(solver: Solver, first: [Link], rest: [Link], whole: [Link]) {
  require whole == first + rest, is_sound(solver, rest, none)
  claim every shape: Head? {
    if first.is_empty()
        or is_sound(solver, first, shape)
          and follows(solver, first[first.size - 1], rest[0].place, shape) {
      is_sound(solver, whole, shape)
    }
  }
}

proof fn a_child_holds(graph: Types, whole: TypeId, root: TypeId, unknown: TypeId) {
  require graph.contains(whole, root), graph.contains(root, unknown), root != unknown
  require unknown < graph.nodes.size and graph.nodes[unknown].is_unsolved()
  claim any child in graph.nodes[root].children { graph.contains(child, unknown) }
  claim every child in graph.nodes[root].children {
    graph.contains(whole, child)
      and graph.contains(whole, graph.root(child))
      and if graph.contains(child, unknown) { graph.contains(graph.root(child), unknown) }
  } by {
    types.contains_is_transitive(graph, whole, root, child)
    if graph.contains(child, unknown) { root_holds(graph, child, unknown) }
  }
}

proof fn root_holds(graph: Types, id: TypeId, unknown: TypeId) {
  require graph.contains(id, unknown),
    unknown < graph.nodes.size and graph.nodes[unknown].is_unsolved()
  claim graph.contains(graph.root(id), unknown)
  decreases graph.height(id)

  if graph.nodes[id].head is :unknown(_) and graph.nodes[id].children.size > 0 {
    root_holds(graph, graph.nodes[id].children[0], unknown)
  }
}

// Whether equation `id` solved an unknown, and has these two nodes as its sides.
spec fn is_join(solver: Solver, id: EquationId, node: TypeId, neighbor: TypeId) -> Bool {
  worked = solver.worked.get(id) else return false
  worked.outcome is :solved(..)
    and (worked.equation.left == node and worked.equation.right == neighbor
      or worked.equation.right == node and worked.equation.left == neighbor)
}

// Whether every node but a root has an equation that joins it to another.
spec fn leads_to_roots(solver: Solver, toward_root: Map<TypeId, EquationId>) -> Bool {
  has_only_joins(solver, toward_root) and every node: TypeId {
    node >= solver.graph.nodes.size or toward_root.has(node) or solver.graph.root(node) == node
  }
}

spec fn has_only_joins(solver: Solver, toward_root: Map<TypeId, EquationId>) -> Bool {
  every node, id in toward_root {
    id < solver.worked.size and is_join(solver, id, node, across(solver.worked[id].equation, node))
  }
}

spec fn lists(joins: Joins, id: EquationId, node: TypeId, neighbor: TypeId) -> Bool {
  joins.get(node) is some(entries)
    and any entry in entries { entry.0 == id and entry.1 == neighbor }
}

// Whether these are the joins among the first `count` equations, each listed from both ends.
spec fn are_joins(solver: Solver, joins: Joins, count: Int) -> Bool {
  every node, entries in joins {
    node < solver.graph.nodes.size and every entry in entries {
      is_join(solver, entry.0, node, entry.1) and joins.has(entry.1)
    }
  }
    and every id, worked in solver.worked {
      if id < count and worked.outcome is :solved(..) {
        lists(joins, id, worked.equation.left, worked.equation.right)
          and lists(joins, id, worked.equation.right, worked.equation.left)
      }
    }
}

// Whether the search has reached all the roots, and has a join for each other node that it reached.
spec fn is_search(
  solver: Solver,
  joins: Joins,
  reached: Set<TypeId>,
  toward_root: Map<TypeId, EquationId>,
) -> Bool {
  has_only_joins(solver, toward_root)
    and every node in reached {
      joins.has(node) and (toward_root.has(node) or solver.graph.root(node) == node)
    }
    and every node, _ in joins { reached.has(node) or solver.graph.root(node) != node }
}

spec fn has_neighbors(joins: Joins, reached: Set<TypeId>, node: TypeId) -> Bool {
  joins.get(node) is some(entries) and every entry in entries { reached.has(entry.1) }
}

proof fn search_is_complete(
  solver: Solver,
  joins: Joins,
  reached: Set<TypeId>,
  toward_root: Map<TypeId, EquationId>,
) {
  require are_joins(solver, joins, solver.worked.size),
    is_search(solver, joins, reached, toward_root)
  require every node in reached { has_neighbors(joins, reached, node) }
  claim leads_to_roots(solver, toward_root)

  prove every id, each in solver.worked {
    if each.outcome is :solved(..) {
      reached.has(each.equation.left) == reached.has(each.equation.right)
    }
  } by {
    prove lists(joins, id, each.equation.left, each.equation.right)
    prove lists(joins, id, each.equation.right, each.equation.left)
  }

  prove splits_no_join(solver.worked, SpecSet.of(reached.keys()))
  prove every node: TypeId {
    node >= solver.graph.nodes.size or toward_root.has(node) or solver.graph.root(node) == node
  } by {
    spec root = solver.graph.root(node)
    keeps_roots(solver.graph, SpecSet.of(reached.keys()), node)

    // A root that no equation mentions stands alone.
    if not joins.has(root) {
      spec alone = SpecSet<TypeId>().with_key(root)
      prove splits_no_join(solver.worked, alone)
      keeps_roots(solver.graph, alone, node)
    }
  }
}

proof fn ties_needs_a_demand(solver: Solver, id: DemandId, one: Place, other: Place) {
  about ties(solver, id, one, other)
  claim if ties(solver, id, one, other) { id < solver.demands.size }
}

proof fn spot_has_the_type(solver: Solver, id: DemandId, position: [Descent]) {
  require solver.right_sides.has(id)

  spec spot = spot_at(solver, id, position)
  claim tree_at(solver.graph.tree(solver.right_sides[id]), position)
    == tree_at(solver.graph.tree(spot.node), spot.rest)

  decreases position.size

  if position.size > 0 { spot_has_the_type(solver, id, position[..position.size - 1]) }
}

proof fn node_has_the_type(graph: Types, start: TypeId, position: [Descent]) {
  require start < graph.nodes.size
  claim if node_at(graph, start, position) is some(node) {
    node < graph.nodes.size and tree_at(graph.tree(start), position) == graph.tree(node)
  }

  decreases position.size

  if position.size > 0 {
    node_has_the_type(graph, start, position[..position.size - 1])
  }
}

proof fn shared_spot_has_the_type(solver: Solver, id: DemandId, name: PartId, position: [Descent]) {
  require solver.right_sides.has(id),
    id < solver.demands.size,
    solver.demands[id].need == :copy_of(name)

  spec spot = spot_at(solver, id, position)
  claim is_made_by(solver.makers, spot.node, id)
    or tree_at(solver.graph.tree(name), position)
      == tree_at(solver.graph.tree(spot.node), spot.rest)

  decreases position.size

  if spot.rest.is_empty() {
    written_as_demanded(solver, id, position)
    node_has_the_type(solver.graph, name, position)
  } else {
    shared_spot_has_the_type(solver, id, name, position[..position.size - 1])
  }
}
