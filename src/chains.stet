// Explains a clash by two chains of reasoning, each of which leads from the equation that failed
// back to the source that demanded one of its types.
//
// Each equation that solved an unknown joined its two sides, so the types that are known to be
// equal form a tree, with one shape or one unsolved unknown at its root. A chain follows those
// trees.
part chain_rules, proofs/chains

import ./blame
import ./demands { DemandId, Pattern }
import ./solver {
  Equation, EquationId, Side, Solver, Worked, is_derived, is_made_by, is_part, keeps_roots,
  keeps_solutions, mirrors, spells, splits_no_join,
}
import ./source { Span }
import ./syntax { PartId }
import ./types { Head, Kind, Tree, TypeId, Types }

// One level down in a type, such as from a function to its result.
pub data Descent { kind: Kind, index: Size }

// Somewhere in the type of a part. The position starts from the outside.
pub data Place { part: PartId, position: List<Descent> = [] }

// The place has the chain's type because the demand ties it to the next link's place. In the last
// link, the demand is what brought the type in, and it's none for a part's own unknown.
pub data Link { place: Place, demand: DemandId? }

// Why one side of the equation has a certain shape, or holds a certain unknown.
// `wrappers` are the pieces of source that put that unknown deeper in this side than in the other.
pub data Chain { head: Head, links: List<Link>, wrappers: List<Span> = [] } where links.size > 0

pub fn Chain.origin(self) -> read Link { @links[@links.size - 1] }

// Returns the chains for the left side and the right side, or none if there's been no clash.
pub fn explain(solver: Solver) -> [Chain; 2]? {
  claim never panics except ["deep recursion"]
  claim (result is not none) == solver.has_clashed()
  claim if result is some(both) { explains(solver, both) }

  Worked { equation, outcome } = try solver.clash()
  var tracer = Tracer { solver, toward_root: joins_toward_roots(solver) }
  position = position_of(solver, equation)
  :contains_itself(side) = outcome else return [
    tracer.chain_to_shape(equation, position, :left),
    tracer.chain_to_shape(equation, position, :right),
  ]

  unknown = solver.graph.resolve(equation.side(side))
  var both = [
    tracer.chain_to_unknown(equation, position, :left, unknown),
    tracer.chain_to_unknown(equation, position, :right, unknown),
  ]

  (bare, wrapped) = (Int(side), 1 - Int(side))
  both[wrapped].wrappers = blame.wrappers(solver, both[bare].links, both[wrapped].links)
  both
}

// A trail leads to a node, and all of its places have that node's type. Its last link cites the
// demand that made the node, or none if it's a part's own unknown.
type Trail = List<Link>

type Tracer {
  solver: read Solver,
  // For each node but a root, the equation that joins it to the next node toward its root.
  toward_root: Map<TypeId, EquationId>,
  // The trail from each of those nodes across its equation, once it has been worked out.
  crossings: Map<TypeId, Trail> = Map(),
}
  claim leads_to_roots(@solver, @toward_root)
  claim every node, crossing in @crossings {
    @toward_root.get(node) is some(id)
      and id < @solver.worked.size
      and crosses(@solver, crossing, node, across(@solver.worked[id].equation, node))
  }

  claim every method {
    identical(@solver, old @solver) and identical(@toward_root, old @toward_root)
  }

fn joins_toward_roots(solver: Solver) -> Map<TypeId, EquationId> {
  claim never panics
  claim leads_to_roots(solver, result)

  joins = joins_of(solver)
  var reached = Set<TypeId>()
  for node, _ in joins {
    invariant every each: TypeId {
      reached.has(each)
        == (joins.has(each) and not _rest.has(each) and solver.graph.root(each) == each)
    }

    if solver.graph.resolve(node) == node { reached.add(node) }
  }

  var waiting = reached.keys(), toward_root = Map<TypeId, EquationId>()
  while waiting.pop() is some(node) {
    invariant is_search(solver, joins, reached, toward_root)
    invariant every each in waiting { reached.has(each) }
    invariant every each in reached { waiting.has(each) or has_neighbors(joins, reached, each) }

    prove reached.has(node) and joins.has(node)
    for at, (id, neighbor) in joins[node] {
      invariant is_search(solver, joins, reached, toward_root) and reached.has(node)
      invariant every each in waiting { reached.has(each) }
      invariant every each in reached {
        each == node or waiting.has(each) or has_neighbors(joins, reached, each)
      }

      invariant every done in 0..at { reached.has(joins[node][done].1) }

      if reached.add(neighbor) {
        toward_root[neighbor] = id
        waiting.push(neighbor)
      }
    }
  }

  proof search_is_complete(solver, joins, reached, toward_root)
  toward_root
}

// For each node, the equations that join it to another, and that other node.
type Joins = Map<TypeId, List<(EquationId, TypeId)>>

fn joins_of(solver: Solver) -> Joins {
  claim never panics
  claim are_joins(solver, result, solver.worked.size)

  var joins = Joins()
  for id, worked in solver.worked {
    invariant are_joins(solver, joins, id)

    if worked.outcome is :solved(..) {
      Equation { left, right, .. } = worked.equation
      joins.get_or_insert(left, []).push((id, right))
      joins.get_or_insert(right, []).push((id, left))
    }
  }

  joins
}

// Where an equation's sides are, inside those of its demand's own equation.
fn position_of(solver: Solver, equation: Equation) -> List<Descent> {
  proved require is_recorded(solver, equation)
  claim never panics
  claim is_at(solver, equation, result)

  var outer = equation, descents = List<Descent>()
  while outer.parent is some(parent) {
    invariant is_recorded(solver, outer) and outer.demand == equation.demand
    invariant node_at(solver.graph, outer.left, descents.reversed()) == equation.left
    invariant node_at(solver.graph, outer.right, descents.reversed()) == equation.right

    spec inside = descents.reversed()
    outer = solver.worked[parent.equation].equation
    descents.push(descent_in(solver.graph, solver.graph.resolve(outer.left), parent.index))
    proof node_from_outside(solver.graph, outer.left, descents.reversed(), inside)
    proof node_from_outside(solver.graph, outer.right, descents.reversed(), inside)
  }

  descents.reversed()
}

fn descent_in(graph: Types, shape: TypeId, index: Size) -> Descent {
  :shape(kind) = graph.nodes[shape].head else panic("only a shape is split")
  Descent { kind, index }
}

fn Tracer.chain_to_shape(edit self, equation: Equation, position: [Descent], side: Side) -> Chain {
  proved require is_at(@solver, equation, position)
  proved require @solver.graph.nodes[@solver.graph.root(equation.side(side))].head is :shape(_)
  claim never panics except ["deep recursion"]
  claim result.head == @solver.graph.nodes[@solver.graph.root(equation.side(side))].head
  claim is_reasoned(@solver, result) and result.wrappers.is_empty()
  claim starts_at(result.links, @solver.demands[equation.demand].subject, position)

  var trail = @trail_to_side(equation, position, side)
  var shape = @follow_to_root(edit trail, equation.side(side))
  spec head = @solver.graph.nodes[shape].head
  proof holds_for_any_head(@solver, trail, head)

  // A use only repeats a shape that something in the definition demanded.
  while @copied_name(shape) is some(name) {
    invariant ends_at(@solver, trail, shape) and @solver.graph.nodes[shape].head == head
    invariant is_sound(@solver, trail, head)

    proof use_repeats_shape(@solver, trail[trail.size - 1].place, shape, name)
    shape = @follow_to_root(edit trail, @enter_definition(edit trail, name))
  }

  proof shape_was_demanded(@solver, trail[trail.size - 1], shape)
  Chain { head: @solver.graph.nodes[shape].head, links: @without_detours(trail) }
}

fn Tracer.chain_to_unknown(
  edit self,
  equation: Equation,
  position: [Descent],
  side: Side,
  unknown: TypeId,
) -> Chain {
  proved require is_at(@solver, equation, position)
  proved require unknown < @solver.graph.nodes.size and @solver.graph.nodes[unknown].is_unsolved()
  proved require @solver.graph.contains(@solver.graph.root(equation.side(side)), unknown)
  claim never panics except ["deep recursion"]
  claim result.head == @solver.graph.nodes[unknown].head and result.wrappers.is_empty()
  claim is_sound(@solver, result.links, none) and ends_at(@solver, result.links, unknown)
  claim result.links[0].place.part == @solver.demands[equation.demand].subject
  claim position.is_prefix_of(result.links[0].place.position)
  claim (result.links[0].place.position.size == position.size)
    == (@solver.graph.root(equation.side(side)) == unknown)

  graph = @solver.graph
  holders = holders_of(graph, unknown, equation.side(side))
  var trail = @trail_to_side(equation, position, side)
  var root = @follow_to_root(edit trail, equation.side(side))
  while root != unknown {
    invariant is_sound(@solver, trail, none) and ends_at(@solver, trail, root)
    invariant graph.root(root) == root
      and graph.contains(equation.side(side), root)
      and graph.contains(root, unknown)
    invariant trail[0].place.part == @solver.demands[equation.demand].subject
    invariant position.is_prefix_of(trail[0].place.position)
    invariant if trail[0].place.position.size == position.size {
      root == graph.root(equation.side(side))
    } else {
      graph.root(equation.side(side)) != unknown
    }

    proof a_child_holds(graph, equation.side(side), root, unknown)
    index = graph.nodes[root].children.find_where(child => holders.has(child))
      else panic("both sides hold the unknown")
    root = @follow_to_root(edit trail, @descend(edit trail, root, descent_in(graph, root, index)))
  }

  Chain { head: graph.nodes[unknown].head, links: @without_detours(trail) }
}

// The unknown, and the nodes of a type that contain it.
fn holders_of(graph: Types, unknown: TypeId, whole: TypeId) -> Set<TypeId> {
  proved require whole < graph.nodes.size
  claim never panics
  claim every id: TypeId {
    if graph.contains(whole, id) { result.has(id) == graph.contains(id, unknown) }
  }

  var holders = Set.of([unknown])
  order = graph.nodes_in(whole).keys()
  for at, id in order {
    invariant every each: TypeId {
      holders.has(each)
        == (each == unknown or order[..at].has(each) and graph.contains(each, unknown))
    }

    prove every child in graph.nodes[id].children {
      holders.has(child) == graph.contains(child, unknown)
    }

    if graph.nodes[id].children.any(child => holders.has(child)) { holders.add(id) }
  }

  holders
}

// The trail from the subject of the equation's demand, through each split, to one of its sides.
fn Tracer.trail_to_side(edit self, equation: Equation, position: [Descent], side: Side) -> Trail {
  proved require is_at(@solver, equation, position)
  claim never panics except ["deep recursion"]
  claim is_sound(@solver, result, none) and ends_at(@solver, result, equation.side(side))
  claim starts_at(result, @solver.demands[equation.demand].subject, position)

  var start = @solver.demands[equation.demand].subject
  var trail: Trail = [link_at(start)]
  if side == :right {
    start = @solver.right_sides[equation.demand]
    @arrive(edit trail, equation.demand, start)
  }

  _ = @follow_down(edit trail, start, position)
  trail
}

// The trail from one side of an equation to the other.
fn Tracer.crossing(edit self, equation: Equation, near: Side) -> Trail {
  proved require is_recorded(@solver, equation)
  claim never panics except ["deep recursion"]
  claim crosses(@solver, result, equation.side(near), equation.side(near.other()))

  position = position_of(@solver, equation)
  var trail = @turned_around(@trail_to_side(equation, position, near))
  far = @trail_to_side(equation, position, near.other())
  @join(edit trail, far)
  @without_detours(trail)
}

// These methods extend a trail that ends at a given node, and return the node where it then ends.

fn Tracer.follow_to_root(edit self, edit trail: Trail, start: TypeId) -> TypeId {
  proved require ends_at(@solver, trail, start)
  claim never panics except ["deep recursion"]
  claim result == @solver.graph.root(start) and ends_at(@solver, trail, result)
  claim extends(@solver, old trail, trail)

  var node = start
  while @toward_root.get(node) is some(id) {
    invariant ends_at(@solver, trail, node)
      and @solver.graph.root(node) == @solver.graph.root(start)
    invariant extends(@solver, old trail, trail)

    equation = @solver.worked[id].equation
    near: Side = if equation.left == node { :left } else { :right }
    if not @crossings.has(node) {
      crossing = @crossing(equation, near)
      @crossings[node] = crossing
    }

    proof meets_at_node(@solver, trail[trail.size - 1], @crossings[node][0].place, node)
    @join(edit trail, @crossings[node])
    node = equation.side(near.other())
  }

  node
}

fn Tracer.follow_down(edit self, edit trail: Trail, start: TypeId, position: [Descent]) -> TypeId {
  proved require is_sound(@solver, trail, none) and ends_at(@solver, trail, start)
  proved require node_at(@solver.graph, start, position) is not none
  claim never panics except ["deep recursion"]
  claim node_at(@solver.graph, start, position) == result
  claim is_sound(@solver, trail, none) and ends_at(@solver, trail, result)
  claim starts_at(trail, (old trail)[0].place.part, (old trail)[0].place.position + position)

  var node = start
  for at, descent in position {
    invariant node_at(@solver.graph, start, position[..at]) == node
    invariant is_sound(@solver, trail, none) and ends_at(@solver, trail, node)
    invariant starts_at(
      trail,
      (old trail)[0].place.part,
      (old trail)[0].place.position + position[..at],
    )

    proof node_on_the_way(@solver.graph, start, position, at + 1)
    prove position[..at + 1][..at] == position[..at]
    node = @descend(edit trail, @follow_to_root(edit trail, node), descent)
  }

  node
}

fn Tracer.descend(edit self, edit trail: Trail, shape: TypeId, descent: Descent) -> TypeId {
  proved require is_sound(@solver, trail, none) and ends_at(@solver, trail, shape)
  proved require child_of(@solver.graph, shape, descent) is not none
  claim never panics except ["deep recursion"]
  claim child_of(@solver.graph, shape, descent) == result
  claim is_sound(@solver, trail, none) and ends_at(@solver, trail, result)
  claim starts_at(trail, (old trail)[0].place.part, (old trail)[0].place.position + [descent])

  spec above = trail
  go_down(edit trail, descent)
  proof stays_sound_inside(@solver, above, trail, descent)
  proof child_is_written(
    @solver,
    above[above.size - 1].place,
    trail[trail.size - 1].place,
    shape,
    descent,
  )
  child = @solver.graph.nodes[shape].children[descent.index]
  maker = @maker(shape)
  if @copied_name(shape) is some(name) and @solver.makers[child] != maker {
    // The copy shares this child with the definition, which is where its reasons are.
    return @enter_definition(edit trail, name)
  }

  @arrive(edit trail, maker, child)
  child
}

// Goes from a node in a copy of the type of `name` to the same place in the original. A copy can
// only be reached through its use, so that's the trail's last place.
fn Tracer.enter_definition(edit self, edit trail: Trail, name: PartId) -> TypeId {
  proved require trail.size > 0 and is_part(@solver.makers, name)
  spec use = (old trail)[old trail.size - 1]
  proved require node_at(@solver.graph, name, use.place.position) is not none
  claim never panics except ["deep recursion"]
  claim node_at(@solver.graph, name, use.place.position) == result
    and ends_at(@solver, trail, result)
  claim trail[0] == (old trail)[0]
  claim every head: Head? {
    if is_sound(@solver, old trail, head)
        and follows(@solver, use, Place { part: name, position: use.place.position }, head) {
      is_sound(@solver, trail, head)
    }
  }

  var inside: Trail = [link_at(name)]
  node = @follow_down(edit inside, name, trail[trail.size - 1].place.position)
  prove inside[0].place == Place { part: name, position: use.place.position }
  proof joined_is_sound(@solver, trail, inside, trail + inside)
  trail.append(inside)
  node
}

fn Tracer.arrive(self, edit trail: Trail, demand: DemandId, node: TypeId) {
  proved require is_sound(@solver, trail, none)
    and is_written(@solver, demand, trail[trail.size - 1].place, node)
  proved require is_part(@solver.makers, node) or is_made_by(@solver.makers, node, demand)
  claim never panics
  claim is_sound(@solver, trail, none)
    and ends_at(@solver, trail, node)
    and trail[0].place == (old trail)[0].place

  trail[trail.size - 1].demand = demand
  if @solver.makers[node] is none { trail.push(link_at(node)) }
}

fn Tracer.maker(self, shape: TypeId) -> DemandId {
  @solver.makers[shape] else panic("every shape comes from a demand")
}

// If the node is part of a copy of a definition's type, returns the name that's defined.
fn Tracer.copied_name(self, node: TypeId) -> PartId? {
  if @solver.demands[try @solver.makers[node]].need is :copy_of(name) { name } else { none }
}

fn link_at(part: PartId) -> Link { Link { place: Place { part }, demand: none } }

fn go_down(edit trail: Trail, descent: Descent) {
  claim never panics
  claim is_one_level_down(old trail, trail, descent)

  for edit link in trail { link.place.position.push(descent) }
}

// Adds a trail that starts at the node where this one ends.
fn Tracer.join(self, edit trail: Trail, rest: [Link]) {
  proved require trail.size > 0 and is_sound(@solver, rest, none)
  proved require meets(@solver, trail[trail.size - 1], rest[0].place)
  claim never panics
  claim extends(@solver, old trail, trail) and trail[trail.size - 1] == rest[rest.size - 1]

  // A part's own unknown is a place, which both of them have.
  if trail[trail.size - 1].demand is none { trail.truncate(trail.size - 1) }
  trail.extend(rest)
}

fn Tracer.turned_around(self, trail: [Link]) -> Trail {
  proved require is_sound(@solver, trail, none)
  claim never panics
  claim is_sound(@solver, result, none) and result[0].place == trail[trail.size - 1].place
  claim result[result.size - 1].place == trail[0].place and result[result.size - 1].demand is none

  List.filled_by(trail.size, index => {
    at = trail.size - 1 - index
    Link { place: trail[at].place, demand: if at > 0 { trail[at - 1].demand } else { none } }
  })
}

// Drops whatever lies between two visits to the same place.
fn Tracer.without_detours(self, trail: [Link]) -> Trail {
  proved require trail.size > 0
  claim never panics
  claim extends(@solver, trail, result) and result[result.size - 1] == trail[trail.size - 1]

  var kept = Trail(), indexes = Map<Place, Size>()
  for at, link in trail {
    invariant if at == 0 {
      kept.is_empty()
    } else {
      extends(@solver, trail, kept) and kept[kept.size - 1] == trail[at - 1]
    }

    if indexes.get(link.place) is some(index)
        and index < kept.size
        and kept[index].place == link.place {
      kept.truncate(index)
    }

    indexes[link.place] = kept.size
    kept.push(link)
  }

  kept
}
