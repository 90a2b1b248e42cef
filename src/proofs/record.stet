part of solver

// What a Solver claims of its record, from which the chains of a clash are traced.

pub spec fn is_part(makers: [DemandId?], id: TypeId) -> Bool {
  id < makers.size and makers[id] is none
}

pub spec fn is_made_by(makers: [DemandId?], id: TypeId, demand: DemandId) -> Bool {
  id < makers.size and makers[id] is some(maker) and maker == demand
}

// Each node is a part's unknown or was made by a demand, and each demand's right side is what the
// demand asks for.
pub spec fn knows_makers(
  graph: Types,
  makers: [DemandId?],
  demands: [Demand],
  right_sides: Map<DemandId, TypeId>,
) -> Bool {
  makers.size == graph.nodes.size
    and every id, maker in makers {
      if maker is some(demand) {
        right_sides.has(demand)
      } else {
        graph.nodes[id].head is :unknown(_)
      }
    }
    and every demand in demands {
      is_part(makers, demand.subject) and if demand.need is :copy_of(name) { is_part(makers, name) }
    }
    and every id, right in right_sides {
      id < demands.size and is_right_side(graph, makers, id, demands[id], right)
    }
}

pub spec fn is_right_side(
  graph: Types,
  makers: [DemandId?],
  id: DemandId,
  demand: Demand,
  node: TypeId,
) -> Bool {
  match demand.need {
    :equal(pattern) => spells(graph, makers, id, node, pattern)
    :copy_of(name) => mirrors(graph, makers, id, node, name)
    :general_except(_) => false
  }
}

// Whether a demand built this node from the pattern.
pub spec fn spells(
  graph: Types,
  makers: [DemandId?],
  demand: DemandId,
  node: TypeId,
  pattern: Pattern,
) -> Bool {
  node < graph.nodes.size and match pattern {
    :part(part) => node == part and is_part(makers, node)
    :blank(_) => is_made_by(makers, node, demand) and graph.nodes[node].head is :unknown(_)
    :shape(kind, patterns) => is_made_by(makers, node, demand)
      and graph.nodes[node].head == :shape(kind)
      and graph.nodes[node].children.size == patterns.size
      and every index, child in patterns {
        spells(graph, makers, demand, graph.nodes[node].children[index], child)
      }
  }
}

// Whether a use shares this node with the original, or made it as a fresh unknown, or made it as
// the original's shape.
pub spec fn mirrors(
  graph: Types,
  makers: [DemandId?],
  use: DemandId,
  node: TypeId,
  original: TypeId,
) -> Bool {
  decreases graph.height(node)

  if node >= graph.nodes.size or node >= makers.size or original >= graph.nodes.size {
    return false
  }

  if not is_made_by(makers, node, use) { return node == original }
  graph.nodes[node].head is :unknown(_)
    or have_one_shape(graph, node, graph.root(original))
      and every index, child in graph.nodes[node].children {
        mirrors(graph, makers, use, child, graph.nodes[graph.root(original)].children[index])
      }
}

// Whether an equation is its demand's own, or is between the children of its parent's two sides.
pub spec fn is_derived(
  graph: Types,
  demands: [Demand],
  right_sides: Map<DemandId, TypeId>,
  worked: [Worked],
  equation: Equation,
) -> Bool {
  if equation.left >= graph.nodes.size or equation.right >= graph.nodes.size { return false }
  if equation.demand >= demands.size or not right_sides.has(equation.demand) { return false }
  parent = equation.parent
    else return equation.left == demands[equation.demand].subject
      and equation.right == right_sides[equation.demand]

  if parent.equation >= worked.size { return false }
  outer = worked[parent.equation].equation
  (left, right) = (graph.root(outer.left), graph.root(outer.right))
  outer.demand == equation.demand
    and have_one_shape(graph, left, right)
    and parent.index < graph.nodes[left].children.size
    and equation.left == graph.nodes[left].children[parent.index]
    and equation.right == graph.nodes[right].children[parent.index]
}

// Whether no equation that solved an unknown has just one of its sides among these nodes.
pub spec fn splits_no_join(worked: [Worked], nodes: SpecSet<TypeId>) -> Bool {
  every each in worked {
    if each.outcome is :solved(..) {
      nodes.has(each.equation.left) == nodes.has(each.equation.right)
    }
  }
}

pub spec fn keeps_solutions(graph: Types, nodes: SpecSet<TypeId>) -> Bool {
  every id: TypeId {
    if id < graph.nodes.size
        and graph.nodes[id].head is :unknown(_)
        and graph.nodes[id].children.size > 0 {
      nodes.has(id) == nodes.has(graph.nodes[id].children[0])
    }
  }
}

// The equations that solved an unknown join just the nodes that have one root.
pub spec fn has_every_join(graph: Types, worked: [Worked]) -> Bool {
  every each in worked {
    if each.outcome is :solved(..) {
      each.equation.left < graph.nodes.size
        and each.equation.right < graph.nodes.size
        and graph.root(each.equation.left) == graph.root(each.equation.right)
    }
  }
    and every nodes: SpecSet<TypeId> {
      if splits_no_join(worked, nodes) { keeps_solutions(graph, nodes) }
    }
}

pub proof fn keeps_roots(graph: Types, nodes: SpecSet<TypeId>, id: TypeId) {
  require keeps_solutions(graph, nodes)
  claim nodes.has(graph.root(id)) == nodes.has(id)
  decreases graph.height(id)

  if id < graph.nodes.size
      and graph.nodes[id].head is :unknown(_)
      and graph.nodes[id].children.size > 0 {
    keeps_roots(graph, nodes, graph.nodes[id].children[0])
  }
}

spec fn are_blanks(
  graph: Types,
  makers: [DemandId?],
  demand: DemandId,
  blanks: Map<Char, TypeId>,
) -> Bool {
  every _, node in blanks {
    node < graph.nodes.size
      and is_made_by(makers, node, demand)
      and graph.nodes[node].head is :unknown(_)
  }
}

// Whether the only change is that a demand has made some shapes and unsolved unknowns.
spec fn adds_nodes(
  before: Types,
  earlier: [DemandId?],
  after: Types,
  makers: [DemandId?],
  demand: DemandId,
) -> Bool {
  before.nodes.is_prefix_of(after.nodes)
    and earlier.is_prefix_of(makers)
    and earlier.size == before.nodes.size
    and makers.size == after.nodes.size
    and types.has_no_solved(after.nodes, before.nodes.size)
    and every id in earlier.size..makers.size { makers[id] == demand }
}

proof fn still_spells(
  before: Types,
  earlier: [DemandId?],
  after: Types,
  makers: [DemandId?],
  demand: DemandId,
  node: TypeId,
  pattern: Pattern,
) {
  require before.grows_into(after),
    earlier.is_prefix_of(makers),
    spells(before, earlier, demand, node, pattern)
  claim spells(after, makers, demand, node, pattern)

  if pattern is :shape(_, patterns) {
    prove every index, child in patterns {
      spells(after, makers, demand, before.nodes[node].children[index], child)
    } by {
      still_spells(
        before,
        earlier,
        after,
        makers,
        demand,
        before.nodes[node].children[index],
        child,
      )
    }
  }
}

proof fn all_still_spell(
  before: Types,
  earlier: [DemandId?],
  after: Types,
  makers: [DemandId?],
  demand: DemandId,
  nodes: [TypeId],
  patterns: [Pattern],
) {
  require before.grows_into(after), earlier.is_prefix_of(makers), nodes.size <= patterns.size
  require every index, node in nodes { spells(before, earlier, demand, node, patterns[index]) }
  claim every index, node in nodes { spells(after, makers, demand, node, patterns[index]) } by {
    still_spells(before, earlier, after, makers, demand, node, patterns[index])
  }
}

proof fn still_mirrors(
  before: Types,
  earlier: [DemandId?],
  after: Types,
  makers: [DemandId?],
  use: DemandId,
  node: TypeId,
  original: TypeId,
) {
  require before.grows_into(after),
    earlier.is_prefix_of(makers),
    mirrors(before, earlier, use, node, original)
  claim mirrors(after, makers, use, node, original)
  decreases before.height(node)

  if is_made_by(earlier, node, use) and before.nodes[node].head is :shape(_) {
    types.root_moves_on(before, after, original)
    spec originals = before.nodes[before.root(original)].children
    prove every index, child in before.nodes[node].children {
      mirrors(after, makers, use, child, originals[index])
    } by {
      still_mirrors(before, earlier, after, makers, use, child, originals[index])
    }
  }
}

proof fn makers_survive(
  before: Types,
  earlier: [DemandId?],
  after: Types,
  makers: [DemandId?],
  demands: [Demand],
  right_sides: Map<DemandId, TypeId>,
) {
  require before.grows_into(after),
    earlier.is_prefix_of(makers),
    knows_makers(before, earlier, demands, right_sides)
  claim every id, right in right_sides { is_right_side(after, makers, id, demands[id], right) } by {
    if demands[id].need is :equal(pattern) {
      still_spells(before, earlier, after, makers, id, right, pattern)
    }

    if demands[id].need is :copy_of(name) {
      still_mirrors(before, earlier, after, makers, id, right, name)
    }
  }
}

proof fn copy_mirrors(
  before: Types,
  after: Types,
  makers: [DemandId?],
  use: DemandId,
  copies: Map<TypeId, TypeId>,
  id: TypeId,
) {
  require before.nodes.is_prefix_of(after.nodes), types.is_copy(before.nodes, after.nodes, copies)
  require every _, fresh in copies { fresh >= before.nodes.size }
  require makers.size == after.nodes.size, id < before.nodes.size
  require every each, maker in makers { (maker == use) == (each >= before.nodes.size) }
  claim mirrors(after, makers, use, copies.get(id) else id, id)
  decreases before.height(id)

  prove every child in before.nodes[id].children {
    mirrors(after, makers, use, copies.get(child) else child, child)
  } by {
    copy_mirrors(before, after, makers, use, copies, child)
  }
}

proof fn roots_survive(before: Types, after: Types) {
  require before.grows_into(after)
  claim every id: TypeId {
    if id < before.nodes.size and before.nodes[before.root(id)].head is :shape(_) {
      after.root(id) == before.root(id)
    }
  } by {
    types.root_moves_on(before, after, id)
  }
}

// Whether one of two roots has been solved by the other, and nothing else has changed.
spec fn joins_just(before: Types, after: Types, left: TypeId, right: TypeId) -> Bool {
  after.nodes.size == before.nodes.size
    and after.root(left) == after.root(right)
    and every id: TypeId {
      id >= after.nodes.size
        or after.nodes[id] == before.nodes[id]
        or id == left and after.nodes[id].children == [right]
        or id == right and after.nodes[id].children == [left]
    }
}

proof fn roots_stay_together(before: Types, after: Types, worked: [Worked]) {
  require before.grows_into(after), has_every_join(before, worked)
  claim every each in worked {
    if each.outcome is :solved(..) {
      after.root(each.equation.left) == after.root(each.equation.right)
    }
  } by {
    types.root_moves_on(before, after, each.equation.left)
    types.root_moves_on(before, after, each.equation.right)
  }
}

proof fn joins_survive(before: Types, after: Types, worked: [Worked]) {
  require before.nodes.is_prefix_of(after.nodes), has_every_join(before, worked)
  require types.has_no_solved(after.nodes, before.nodes.size)
  claim has_every_join(after, worked)

  roots_stay_together(before, after, worked)
}

proof fn joins_grow(before: Types, after: Types, earlier: [Worked], worked: [Worked]) {
  require before.grows_into(after), has_every_join(before, earlier)
  require earlier.is_prefix_of(worked), worked.size == earlier.size + 1

  spec last = worked[earlier.size]

  require last.equation.left < before.nodes.size, last.equation.right < before.nodes.size
  require if last.outcome is :solved(..) {
    joins_just(before, after, before.root(last.equation.left), before.root(last.equation.right))
  } else {
    identical(after, before)
  }

  claim has_every_join(after, worked)

  roots_stay_together(before, after, earlier)
  types.root_moves_on(before, after, last.equation.left)
  types.root_moves_on(before, after, last.equation.right)
  prove every nodes: SpecSet<TypeId> {
    if splits_no_join(worked, nodes) { keeps_solutions(after, nodes) }
  } by {
    keeps_roots(before, nodes, last.equation.left)
  }
}

proof fn record_is_still_true(solver: Solver, graph: Types, next: [Equation], worked: [Worked]) {
  require solver.worked.is_prefix_of(worked), worked.size == solver.worked.size + 1
  require solver.works_to(graph, next, worked[worked.size - 1].outcome)
  require worked[worked.size - 1].equation == solver.pending[solver.pending.size - 1]
  claim knows_makers(graph, solver.makers, solver.demands, solver.right_sides)
  claim every each in worked {
    is_derived(graph, solver.demands, solver.right_sides, worked, each.equation)
  }

  claim every equation in next {
    is_derived(graph, solver.demands, solver.right_sides, worked, equation)
  }

  claim has_every_join(graph, worked)

  makers_survive(
    solver.graph, solver.makers, graph, solver.makers, solver.demands, solver.right_sides,
  )
  joins_grow(solver.graph, graph, solver.worked, worked)
  prove every each in solver.worked {
    is_derived(graph, solver.demands, solver.right_sides, worked, each.equation)
  } by {
    still_derived(solver, graph, solver.right_sides, worked, each.equation)
  }
}

proof fn still_derived(
  solver: Solver,
  graph: Types,
  right_sides: Map<DemandId, TypeId>,
  worked: [Worked],
  equation: Equation,
) {
  require solver.graph.grows_into(graph), solver.worked.is_prefix_of(worked)
  require right_sides.get(equation.demand) == solver.right_sides.get(equation.demand)
  require is_derived(solver.graph, solver.demands, solver.right_sides, solver.worked, equation)
  claim is_derived(graph, solver.demands, right_sides, worked, equation)

  if equation.parent is some(parent) {
    types.root_moves_on(solver.graph, graph, solver.worked[parent.equation].equation.left)
    types.root_moves_on(solver.graph, graph, solver.worked[parent.equation].equation.right)
  }
}
