// Explains a clash by two chains of reasoning, each of which leads from the equation that failed
// back to the source that demanded one of its types.
//
// Each equation that solved an unknown joined its two sides, so the types that are known to be
// equal form a tree, with one shape or one unsolved unknown at its root. A chain follows those
// trees.
import ./blame
import ./demands { DemandId }
import ./solver { Equation, EquationId, Side, Solver, Worked }
import ./source { Span }
import ./syntax { PartId }
import ./types { Head, Kind, TypeId }

// One level down in a type, such as from a function to its result.
pub data Descent { kind: Kind, index: Size }

// Somewhere in the type of a part. The position starts from the outside.
pub data Place { part: PartId, position: List<Descent> = [] }

// The place has the chain's type because the demand ties it to the next link's place. In the last
// link, the demand is what brought the type in, and it's none for a part's own unknown.
pub data Link { place: Place, demand: DemandId? }

// Why one side of the equation has a certain shape, or holds a certain unknown.
// `wrappers` are the pieces of source that put that unknown deeper in this side than in the other.
pub data Chain { head: Head, links: List<Link>, wrappers: List<Span> = [] } where links.size > 0

pub fn Chain.origin(self) -> read Link { @links[@links.size - 1] }

// Returns the chains for the left side and the right side, or none if there's been no clash.
pub fn explain(solver: Solver) -> [Chain; 2]? {
  Worked { equation, outcome } = try solver.clash()
  var tracer = Tracer { solver, toward_root: joins_toward_roots(solver) }
  :contains_itself(side) = outcome
    else return [tracer.chain_to_shape(equation, :left), tracer.chain_to_shape(equation, :right)]

  unknown = solver.graph.resolve(equation.side(side))
  var both = [
    tracer.chain_to_unknown(equation, :left, unknown),
    tracer.chain_to_unknown(equation, :right, unknown),
  ]

  (bare, wrapped) = (Int(side), 1 - Int(side))
  both[wrapped].wrappers = blame.wrappers(solver.demands, both[bare].links, both[wrapped].links)
  both
}

// A trail leads to a node, and all of its places have that node's type.
type Stop = at(Place) | by(DemandId)
type Trail = List<Stop>

type Tracer {
  solver: read Solver,
  // For each node but a root, the equation that joins it to the next node toward its root.
  toward_root: Map<TypeId, EquationId>,
  // The trail across each of those equations, toward the root, once it has been worked out.
  crossings: Map<EquationId, Trail> = Map(),
}

fn joins_toward_roots(solver: Solver) -> Map<TypeId, EquationId> {
  var joins = Map<TypeId, List<(EquationId, TypeId)>>()
  for id, worked in solver.worked {
    if worked.outcome is :solved(..) {
      Equation { left, right, .. } = worked.equation
      joins.get_or_insert(left, []).push((id, right))
      joins.get_or_insert(right, []).push((id, left))
    }
  }

  var reached = Set.of(joins.keys().filter(node => solver.graph.resolve(node) == node))
  var waiting = reached.keys(), toward_root = Map<TypeId, EquationId>()
  while waiting.pop() is some(node) {
    for (id, neighbor) in joins[node] {
      if reached.add(neighbor) {
        toward_root[neighbor] = id
        waiting.push(neighbor)
      }
    }
  }

  toward_root
}

fn Tracer.chain_to_shape(edit self, equation: Equation, side: Side) -> Chain {
  var trail = @trail_to_side(equation, side)
  var shape = @follow_to_root(edit trail, equation.side(side))

  // A use only repeats a shape that something in the definition demanded.
  while @copied_name(shape) is some(name) {
    shape = @follow_to_root(edit trail, @enter_definition(edit trail, name))
  }

  Chain { head: @solver.graph.nodes[shape].head, links: links_of(trail) }
}

fn Tracer.chain_to_unknown(edit self, equation: Equation, side: Side, unknown: TypeId) -> Chain {
  graph = @solver.graph
  var holders = Set.of([unknown])
  for id in graph.nodes_in(equation.side(side)) {
    if graph.nodes[id].children.any(child => holders.has(child)) { holders.add(id) }
  }

  var trail = @trail_to_side(equation, side)
  var root = @follow_to_root(edit trail, equation.side(side))
  while root != unknown {
    index = graph.nodes[root].children.find_where(child => holders.has(child))
      else panic("both sides hold the unknown")
    root = @follow_to_root(edit trail, @descend(edit trail, root, index))
  }

  Chain { head: graph.nodes[unknown].head, links: links_of(trail) }
}

// The trail from the subject of the equation's demand, through each split, to one of its sides.
fn Tracer.trail_to_side(edit self, equation: Equation, side: Side) -> Trail {
  var outermost = equation, indexes = List<Size>()
  while outermost.parent is some(parent) {
    indexes.push(parent.index)
    outermost = @solver.worked[parent.equation].equation
  }

  var trail: Trail = [:at(Place { part: outermost.left })]
  if side == :right { @arrive(edit trail, outermost.demand, outermost.right) }
  _ = @follow_down(edit trail, outermost.side(side), indexes.reversed())
  trail
}

// These methods extend a trail that ends at a given node, and return the node where it then ends.

fn Tracer.follow_to_root(edit self, edit trail: Trail, start: TypeId) -> TypeId {
  var node = start
  while @toward_root.get(node) is some(id) {
    equation = @solver.worked[id].equation
    (near, far) = if equation.left == node {
      (Side.left, Side.right)
    } else {
      (Side.right, Side.left)
    }

    if not @crossings.has(id) {
      crossing =
        without_detours(@trail_to_side(equation, near).reversed() + @trail_to_side(equation, far))
      @crossings[id] = crossing
    }

    trail.extend(@crossings[id])
    node = equation.side(far)
  }

  node
}

fn Tracer.follow_down(edit self, edit trail: Trail, start: TypeId, indexes: [Size]) -> TypeId {
  var node = start
  for index in indexes {
    node = @descend(edit trail, @follow_to_root(edit trail, node), index)
  }

  node
}

fn Tracer.descend(edit self, edit trail: Trail, shape: TypeId, index: Size) -> TypeId {
  :shape(kind) = @solver.graph.nodes[shape].head else panic("only a shape is split")
  for edit stop in trail {
    if edit stop is :at(place) { place.position.push(Descent { kind, index }) }
  }

  child = @solver.graph.nodes[shape].children[index]
  maker = @maker(shape)
  if @copied_name(shape) is some(name) and @solver.makers[child] != maker {
    // The copy shares this child with the definition, which is where its reasons are.
    trail.push(:by(maker))
    return @enter_definition(edit trail, name)
  }

  @arrive(edit trail, maker, child)
  child
}

// Goes from a node in a copy of the type of `name` to the same place in the original. A copy can
// only be reached through its use, so that's the trail's last place.
fn Tracer.enter_definition(edit self, edit trail: Trail, name: PartId) -> TypeId {
  some(:at(use)) = trail.last_where(stop => stop is :at(_)) else panic("a trail starts at a place")
  var inside: Trail = [:at(Place { part: name })]
  node = @follow_down(edit inside, name, use.position.map(descent => descent.index))
  trail.append(inside)
  node
}

fn Tracer.arrive(self, edit trail: Trail, demand: DemandId, node: TypeId) {
  if trail.last() != :by(demand) { trail.push(:by(demand)) }
  if @solver.makers[node] is none { trail.push(:at(Place { part: node })) }
}

fn Tracer.maker(self, shape: TypeId) -> DemandId {
  @solver.makers[shape] else panic("every shape comes from a demand")
}

// If the node is part of a copy of a definition's type, returns the name that's defined.
fn Tracer.copied_name(self, node: TypeId) -> PartId? {
  if @solver.demands[try @solver.makers[node]].need is :copy_of(name) { name } else { none }
}

// Drops whatever lies between two visits to the same place.
fn without_detours(trail: Trail) -> Trail {
  var kept = Trail(), indexes = Map<Place, Size>()
  for stop in trail {
    if stop is :at(place) {
      if indexes.get(place) is some(index) and kept.get(index) == stop { kept.truncate(index) }
      indexes[place] = kept.size
    }

    if kept.last() != stop { kept.push(stop) }
  }

  kept
}

fn links_of(trail: Trail) -> List<Link> {
  var links = List<Link>()
  for stop in without_detours(trail) {
    match stop {
      :at(place) => links.push(Link { place, demand: none })
      :by(demand) => links[links.size - 1].demand = demand
    }
  }

  links
}
