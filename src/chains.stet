// Explains a clash by two chains of reasoning, each of which leads from the equation that failed
// back to the source that demanded one of its types.
//
// Each equation that solved an unknown joined its two sides, so the types that are known to be
// equal form a tree, with one shape or one unsolved unknown at its root. A chain follows those
// trees.
import ./blame
import ./demands { DemandId }
import ./solver { Equation, EquationId, Side, Solver, Worked }
import ./source { Span }
import ./syntax { PartId }
import ./types { Head, Kind, TypeId, Types }

// One level down in a type, such as from a function to its result.
pub data Descent { kind: Kind, index: Size }

// Somewhere in the type of a part. The position starts from the outside.
pub data Place { part: PartId, position: List<Descent> = [] }

// The place has the chain's type because the demand ties it to the next link's place. In the last
// link, the demand is what brought the type in, and it's none for a part's own unknown.
pub data Link { place: Place, demand: DemandId? }

// Why one side of the equation has a certain shape, or holds a certain unknown.
// `wrappers` are the pieces of source that put that unknown deeper in this side than in the other.
pub data Chain { head: Head, links: List<Link>, wrappers: List<Span> = [] } where links.size > 0

pub fn Chain.origin(self) -> read Link { @links[@links.size - 1] }

// Returns the chains for the left side and the right side, or none if there's been no clash.
pub fn explain(solver: Solver) -> [Chain; 2]? {
  Worked { equation, outcome } = try solver.clash()
  var tracer = Tracer { solver, toward_root: joins_toward_roots(solver) }
  position = position_of(solver, equation)
  :contains_itself(side) = outcome else return [
    tracer.chain_to_shape(equation, position, :left),
    tracer.chain_to_shape(equation, position, :right),
  ]

  unknown = solver.graph.resolve(equation.side(side))
  var both = [
    tracer.chain_to_unknown(equation, position, :left, unknown),
    tracer.chain_to_unknown(equation, position, :right, unknown),
  ]

  (bare, wrapped) = (Int(side), 1 - Int(side))
  both[wrapped].wrappers = blame.wrappers(solver.demands, both[bare].links, both[wrapped].links)
  both
}

// A trail leads to a node, and all of its places have that node's type. Its last link cites the
// demand that made the node, or none if it's a part's own unknown.
type Trail = List<Link>

type Tracer {
  solver: read Solver,
  // For each node but a root, the equation that joins it to the next node toward its root.
  toward_root: Map<TypeId, EquationId>,
  // The trail from each of those nodes across its equation, once it has been worked out.
  crossings: Map<TypeId, Trail> = Map(),
}

fn joins_toward_roots(solver: Solver) -> Map<TypeId, EquationId> {
  var joins = Map<TypeId, List<(EquationId, TypeId)>>()
  for id, worked in solver.worked {
    if worked.outcome is :solved(..) {
      Equation { left, right, .. } = worked.equation
      joins.get_or_insert(left, []).push((id, right))
      joins.get_or_insert(right, []).push((id, left))
    }
  }

  var reached = Set.of(joins.keys().filter(node => solver.graph.resolve(node) == node))
  var waiting = reached.keys(), toward_root = Map<TypeId, EquationId>()
  while waiting.pop() is some(node) {
    for (id, neighbor) in joins[node] {
      if reached.add(neighbor) {
        toward_root[neighbor] = id
        waiting.push(neighbor)
      }
    }
  }

  toward_root
}

// Where an equation's sides are, inside those of its demand's own equation.
fn position_of(solver: Solver, equation: Equation) -> List<Descent> {
  var outer = equation, descents = List<Descent>()
  while outer.parent is some(parent) {
    outer = solver.worked[parent.equation].equation
    descents.push(descent_in(solver.graph, solver.graph.resolve(outer.left), parent.index))
  }

  descents.reversed()
}

fn descent_in(graph: Types, shape: TypeId, index: Size) -> Descent {
  :shape(kind) = graph.nodes[shape].head else panic("only a shape is split")
  Descent { kind, index }
}

fn Tracer.chain_to_shape(edit self, equation: Equation, position: [Descent], side: Side) -> Chain {
  var trail = @trail_to_side(equation, position, side)
  var shape = @follow_to_root(edit trail, equation.side(side))

  // A use only repeats a shape that something in the definition demanded.
  while @copied_name(shape) is some(name) {
    shape = @follow_to_root(edit trail, @enter_definition(edit trail, name))
  }

  Chain { head: @solver.graph.nodes[shape].head, links: without_detours(trail) }
}

fn Tracer.chain_to_unknown(
  edit self,
  equation: Equation,
  position: [Descent],
  side: Side,
  unknown: TypeId,
) -> Chain {
  graph = @solver.graph
  holders = holders_of(graph, unknown, equation.side(side))
  var trail = @trail_to_side(equation, position, side)
  var root = @follow_to_root(edit trail, equation.side(side))
  while root != unknown {
    index = graph.nodes[root].children.find_where(child => holders.has(child))
      else panic("both sides hold the unknown")
    root = @follow_to_root(edit trail, @descend(edit trail, root, descent_in(graph, root, index)))
  }

  Chain { head: graph.nodes[unknown].head, links: without_detours(trail) }
}

// The unknown, and the nodes of a type that contain it.
fn holders_of(graph: Types, unknown: TypeId, whole: TypeId) -> Set<TypeId> {
  var holders = Set.of([unknown])
  for id in graph.nodes_in(whole) {
    if graph.nodes[id].children.any(child => holders.has(child)) { holders.add(id) }
  }

  holders
}

// The trail from the subject of the equation's demand, through each split, to one of its sides.
fn Tracer.trail_to_side(edit self, equation: Equation, position: [Descent], side: Side) -> Trail {
  var start = @solver.demands[equation.demand].subject
  var trail: Trail = [link_at(start)]
  if side == :right {
    start = @solver.right_sides[equation.demand]
    @arrive(edit trail, equation.demand, start)
  }

  _ = @follow_down(edit trail, start, position)
  trail
}

// The trail from one side of an equation to the other.
fn Tracer.crossing(edit self, equation: Equation, near: Side) -> Trail {
  position = position_of(@solver, equation)
  var trail = turned_around(@trail_to_side(equation, position, near))
  join(edit trail, @trail_to_side(equation, position, near.other()))
  without_detours(trail)
}

// These methods extend a trail that ends at a given node, and return the node where it then ends.

fn Tracer.follow_to_root(edit self, edit trail: Trail, start: TypeId) -> TypeId {
  var node = start
  while @toward_root.get(node) is some(id) {
    equation = @solver.worked[id].equation
    near: Side = if equation.left == node { :left } else { :right }
    if not @crossings.has(node) {
      crossing = @crossing(equation, near)
      @crossings[node] = crossing
    }

    join(edit trail, @crossings[node])
    node = equation.side(near.other())
  }

  node
}

fn Tracer.follow_down(edit self, edit trail: Trail, start: TypeId, position: [Descent]) -> TypeId {
  var node = start
  for descent in position {
    node = @descend(edit trail, @follow_to_root(edit trail, node), descent)
  }

  node
}

fn Tracer.descend(edit self, edit trail: Trail, shape: TypeId, descent: Descent) -> TypeId {
  go_down(edit trail, descent)
  child = @solver.graph.nodes[shape].children[descent.index]
  maker = @maker(shape)
  if @copied_name(shape) is some(name) and @solver.makers[child] != maker {
    // The copy shares this child with the definition, which is where its reasons are.
    return @enter_definition(edit trail, name)
  }

  @arrive(edit trail, maker, child)
  child
}

// Goes from a node in a copy of the type of `name` to the same place in the original. A copy can
// only be reached through its use, so that's the trail's last place.
fn Tracer.enter_definition(edit self, edit trail: Trail, name: PartId) -> TypeId {
  var inside: Trail = [link_at(name)]
  node = @follow_down(edit inside, name, trail[trail.size - 1].place.position)
  trail.append(inside)
  node
}

fn Tracer.arrive(self, edit trail: Trail, demand: DemandId, node: TypeId) {
  trail[trail.size - 1].demand = demand
  if @solver.makers[node] is none { trail.push(link_at(node)) }
}

fn Tracer.maker(self, shape: TypeId) -> DemandId {
  @solver.makers[shape] else panic("every shape comes from a demand")
}

// If the node is part of a copy of a definition's type, returns the name that's defined.
fn Tracer.copied_name(self, node: TypeId) -> PartId? {
  if @solver.demands[try @solver.makers[node]].need is :copy_of(name) { name } else { none }
}

fn link_at(part: PartId) -> Link { Link { place: Place { part }, demand: none } }

fn go_down(edit trail: Trail, descent: Descent) {
  for edit link in trail { link.place.position.push(descent) }
}

// Adds a trail that starts at the node where this one ends.
fn join(edit trail: Trail, rest: [Link]) {
  // A part's own unknown is a place, which both of them have.
  if trail[trail.size - 1].demand is none { trail.truncate(trail.size - 1) }
  trail.extend(rest)
}

fn turned_around(trail: [Link]) -> Trail {
  List.filled_by(trail.size, index => {
    at = trail.size - 1 - index
    Link { place: trail[at].place, demand: if at > 0 { trail[at - 1].demand } else { none } }
  })
}

// Drops whatever lies between two visits to the same place.
fn without_detours(trail: [Link]) -> Trail {
  var kept = Trail(), indexes = Map<Place, Size>()
  for link in trail {
    if indexes.get(link.place) is some(index)
        and index < kept.size
        and kept[index].place == link.place {
      kept.truncate(index)
    }

    indexes[link.place] = kept.size
    kept.push(link)
  }

  kept
}
