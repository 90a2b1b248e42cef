part of solver

// Demands are taken in turn, and nothing is worked after a clash.
spec fn Solver.is_in_order(self) -> Bool {
  @demands_begun <= @demands.size
    and every equation in @pending { equation.demand + 1 == @demands_begun }
    and every id, worked in @worked {
      worked.equation.demand < @demands_begun
        and if worked.outcome.is_clash() {
          id == @worked.size - 1 and worked.equation.demand + 1 == @demands_begun
        }
    }
}

// Whether no equation comes before the one that's listed for its subject, or for an earlier part.
spec fn are_first_worked(firsts: [EquationId], demands: [Demand], record: [Worked]) -> Bool {
  (every first in firsts { first <= record.size }) and every id, worked in record {
    demands.get(worked.equation.demand) is some(demand)
      and demand.subject < firsts.size
      and every part, first in firsts { part > demand.subject or first <= id }
  }
}

// Whatever has been begun will hold once the pending equations do.
spec fn rest_on(
  graph: Types,
  demands: [Demand],
  begun: Size,
  right_sides: Map<DemandId, TypeId>,
  worked: [Worked],
  split_pairs: Set<(TypeId, TypeId)>,
  pending: [Equation],
) -> Bool {
  every each in worked {
    follows(graph, each.equation.left, each.equation.right, pending, 0)
  }
    and every id, right in right_sides {
      if id < begun and id < demands.size { follows(graph, demands[id].subject, right, pending, 0) }
    }
    and every pair in split_pairs { awaits_only_its_own(graph, pair.0, pair.1, pending) }
}

// Whether two nodes are shapes of one kind.
pub spec fn have_one_shape(graph: Types, left: TypeId, right: TypeId) -> Bool {
  left < graph.nodes.size
    and right < graph.nodes.size
    and graph.nodes[left].head is :shape(_)
    and graph.nodes[left].head == graph.nodes[right].head
}

// Whether two types are the same but for the pending equations from `first` on.
spec fn follows(
  graph: Types,
  left: TypeId,
  right: TypeId,
  pending: [Equation],
  first: Int,
) -> Bool {
  decreases graph.height(left)

  (one, other) = (graph.root(left), graph.root(right))
  graph.is_same(left, right)
    or (any at, equation in pending {
      at >= first and equation.left == left and equation.right == right
    })
    or left < graph.nodes.size
      and right < graph.nodes.size
      and have_one_shape(graph, one, other)
      and every index, child in graph.nodes[one].children {
        follows(graph, child, graph.nodes[other].children[index], pending, first)
      }
}

spec fn is_below(graph: Types, outer: TypeId, inner: TypeId) -> Bool {
  outer < graph.nodes.size
    and any child in graph.nodes[outer].children { graph.contains(child, inner) }
}

// Two shapes that were split wait only for the last few pending equations, which are about what's
// inside them.
spec fn awaits_only_its_own(
  graph: Types,
  left: TypeId,
  right: TypeId,
  pending: [Equation],
) -> Bool {
  follows(graph, left, right, pending, 0) and every at, equation in pending {
    is_below(graph, left, equation.left) or follows(graph, left, right, pending, at + 1)
  }
}

proof fn holds_with_none_pending(
  graph: Types,
  left: TypeId,
  right: TypeId,
  pending: [Equation],
  first: Int,
) {
  about follows(graph, left, right, pending, first)
  claim if first >= pending.size and follows(graph, left, right, pending, first) {
    graph.is_same(left, right)
  }

  decreases graph.height(left)

  spec one = graph.root(left)
  spec other = graph.root(right)
  if left < graph.nodes.size and right < graph.nodes.size and have_one_shape(graph, one, other) {
    spec lefts = graph.nodes[one].children
    spec rights = graph.nodes[other].children
    if lefts.size > 0 {
      holds_with_none_pending(graph, lefts[0], rights[0], pending, first)
    }

    if lefts.size > 1 {
      holds_with_none_pending(graph, lefts[1], rights[1], pending, first)
    }
  }
}

// Whether the last pending equation has been solved, or has given way to others that settle it.
spec fn replaces_last(before: Types, after: Types, pending: [Equation], next: [Equation]) -> Bool {
  last = pending.size - 1
  before.grows_into(after)
    and 0 <= last <= next.size
    and every at in 0..last { next[at] == pending[at] }
    and follows(after, pending[last].left, pending[last].right, next, last)
}

proof fn follows_from_more(
  graph: Types,
  left: TypeId,
  right: TypeId,
  pending: [Equation],
  first: Int,
  earlier: Int,
) {
  require follows(graph, left, right, pending, first), earlier <= first
  claim follows(graph, left, right, pending, earlier)
  decreases graph.height(left)

  (one, other) = (graph.root(left), graph.root(right))
  if left < graph.nodes.size and right < graph.nodes.size and have_one_shape(graph, one, other) {
    prove every index, child in graph.nodes[one].children {
      if follows(graph, child, graph.nodes[other].children[index], pending, first) {
        follows(graph, child, graph.nodes[other].children[index], pending, earlier)
      }
    } by {
      follows_from_more(graph, child, graph.nodes[other].children[index], pending, first, earlier)
    }
  }
}

proof fn still_follows(
  before: Types,
  after: Types,
  pending: [Equation],
  next: [Equation],
  left: TypeId,
  right: TypeId,
  first: Int,
) {
  require replaces_last(before, after, pending, next), follows(before, left, right, pending, first)
  claim follows(after, left, right, next, first)
  decreases before.height(left)

  spec last = pending.size - 1
  if before.is_same(left, right) {
    types.stays_same(before, after, left, right)
  } else if pending[last].left == left and pending[last].right == right and first <= last {
    follows_from_more(after, left, right, next, last, first)
  } else if not any at, equation in pending {
    at >= first and equation.left == left and equation.right == right
  } {
    types.root_moves_on(before, after, left)
    types.root_moves_on(before, after, right)
    spec rights = before.nodes[before.root(right)].children
    prove every index, child in before.nodes[before.root(left)].children {
      follows(after, child, rights[index], next, first)
    } by {
      still_follows(before, after, pending, next, child, rights[index], first)
    }
  }
}

// No type contains itself, so the next equation can't be inside a split of its own two sides.
proof fn earlier_split_is_complete(solver: Solver, left: TypeId, right: TypeId) {
  require not solver.has_clashed(), solver.pending.size > 0, solver.split_pairs.has((left, right))
  require left < solver.graph.nodes.size,
    solver.graph.contains(solver.pending[solver.pending.size - 1].left, left)
  claim solver.graph.is_same(left, right)

  spec next = solver.pending[solver.pending.size - 1]
  types.no_type_contains_itself(solver.graph, left)
  prove every child in solver.graph.nodes[left].children {
    if solver.graph.contains(child, next.left) { false }
  } by {
    types.contains_is_transitive(solver.graph, child, next.left, left)
  }
}

// Whether the equations from `first` on are all about what's inside `outer`.
spec fn are_below(graph: Types, outer: TypeId, pending: [Equation], first: Int) -> Bool {
  every at, equation in pending { at < first or is_below(graph, outer, equation.left) }
}

proof fn split_still_awaits(
  before: Types,
  after: Types,
  pending: [Equation],
  next: [Equation],
  left: TypeId,
  right: TypeId,
) {
  require replaces_last(before, after, pending, next),
    awaits_only_its_own(before, left, right, pending)
  require are_below(before, before.root(pending[pending.size - 1].left), next, pending.size - 1)
  claim awaits_only_its_own(after, left, right, next)

  spec last = pending.size - 1
  still_follows(before, after, pending, next, left, right, 0)
  prove every at, equation in next {
    is_below(after, left, equation.left) or follows(after, left, right, next, at + 1)
  } by {
    if at < last {
      if is_below(before, left, equation.left) {
        still_below(before, after, left, equation.left)
      } else {
        still_follows(before, after, pending, next, left, right, at + 1)
      }
    } else if is_below(before, left, pending[last].left) {
      below_is_transitive(before, left, pending[last].left, equation.left)
      still_below(before, after, left, equation.left)
    } else {
      types.stays_same(before, after, left, right)
    }
  }
}

proof fn still_below(before: Types, after: Types, outer: TypeId, inner: TypeId) {
  require before.grows_into(after), is_below(before, outer, inner)
  claim is_below(after, outer, inner)

  prove every child in before.nodes[outer].children {
    if before.contains(child, inner) { after.contains(child, inner) }
  } by {
    types.still_contains(before, after, child, inner)
  }
}

proof fn below_is_transitive(graph: Types, outer: TypeId, middle: TypeId, inner: TypeId) {
  require is_below(graph, outer, middle), is_below(graph, graph.root(middle), inner)
  claim is_below(graph, outer, inner)

  types.contains_is_transitive(graph, middle, graph.root(middle), inner)
}

proof fn keeps_the_rest(solver: Solver, graph: Types, next: [Equation]) {
  require not solver.has_clashed(), replaces_last(solver.graph, graph, solver.pending, next)
  require are_below(
    solver.graph,
    solver.graph.root(solver.pending[solver.pending.size - 1].left),
    next,
    solver.pending.size - 1,
  )
  claim every left: TypeId {
    every right: TypeId {
      if follows(solver.graph, left, right, solver.pending, 0) {
        follows(graph, left, right, next, 0)
      }
    }
  } by {
    still_follows(solver.graph, graph, solver.pending, next, left, right, 0)
  }

  claim every pair in solver.split_pairs { awaits_only_its_own(graph, pair.0, pair.1, next) } by {
    split_still_awaits(solver.graph, graph, solver.pending, next, pair.0, pair.1)
  }

  claim follows(
    graph,
    solver.pending[solver.pending.size - 1].left,
    solver.pending[solver.pending.size - 1].right,
    next,
    0,
  ) by {
    follows_from_more(
      graph,
      solver.pending[solver.pending.size - 1].left,
      solver.pending[solver.pending.size - 1].right,
      next,
      solver.pending.size - 1,
      0,
    )
  }
}

// Whether the equations from `first` on are those between the children of two shapes.
spec fn are_children(
  graph: Types,
  left: TypeId,
  right: TypeId,
  pending: [Equation],
  first: Int,
) -> Bool {
  have_one_shape(graph, left, right)
    and first >= 0
    and pending.size == first + graph.nodes[left].children.size
    and every at, equation in pending {
      at < first
        or equation.left == graph.nodes[left].children[pending.size - 1 - at]
          and equation.right == graph.nodes[right].children[pending.size - 1 - at]
    }
}

proof fn new_split_awaits(graph: Types, equation: Equation, next: [Equation], first: Int) {
  spec left = graph.root(equation.left)
  spec right = graph.root(equation.right)

  require are_children(graph, left, right, next, first)

  claim follows(graph, equation.left, equation.right, next, first)
  claim are_below(graph, left, next, first) and awaits_only_its_own(graph, left, right, next)

  prove every index, child in graph.nodes[left].children {
    next[next.size - 1 - index].left == child
      and follows(graph, child, graph.nodes[right].children[index], next, first)
  }

  prove follows(graph, left, right, next, first)
  prove every earlier in 0..=first { follows(graph, left, right, next, earlier) }
}

// Whether the equations from `first` on come from splitting equation `id`, with its first child
// last.
spec fn have_parent(pending: [Equation], first: Int, demand: DemandId, id: Int) -> Bool {
  every at, each in pending {
    at < first
      or each.demand == demand
        and each.parent is some(parent)
        and parent.equation == id
        and parent.index == pending.size - 1 - at
  }
}

// Whether this is the graph, and these are the pending equations, once the next one is worked.
spec fn Solver.works_to(self, graph: Types, next: [Equation], outcome: Outcome) -> Bool {
  last = @pending.size - 1
  if @has_clashed() or last < 0 or next.size < last { return false }
  (left, right) = (@graph.root(@pending[last].left), @graph.root(@pending[last].right))
  is_outcome(@graph, graph, left, right, outcome)
    and every at in 0..last { next[at] == @pending[at] }
    and if outcome is :split {
      are_children(graph, left, right, next, last)
        and have_parent(next, last, @pending[last].demand, @worked.size)
    } else {
      next.size == last
    }
}

proof fn equations_still_hold(
  solver: Solver,
  graph: Types,
  next: [Equation],
  split_pairs: Set<(TypeId, TypeId)>,
  outcome: Outcome,
) {
  require solver.works_to(graph, next, outcome)

  spec equation = solver.pending[solver.pending.size - 1]

  require every pair in split_pairs {
    solver.split_pairs.has(pair)
      or outcome is :split
        and pair.0 == solver.graph.root(equation.left)
        and pair.1 == solver.graph.root(equation.right)
  }

  claim every one: TypeId {
    every other: TypeId {
      if solver.graph.is_same(one, other) { graph.is_same(one, other) }
    }
  }

  claim if outcome is :solved(..) | :already_true { graph.is_same(equation.left, equation.right) }
  claim outcome.is_clash() or follows(graph, equation.left, equation.right, next, 0)
  claim outcome.is_clash()
    or rest_on(
      graph, solver.demands, solver.demands_begun, solver.right_sides, solver.worked, split_pairs,
      next,
    )

  types.all_stay_same(solver.graph, graph)
  prove solver.graph.is_same(equation.left, solver.graph.root(equation.left))
  prove solver.graph.is_same(equation.right, solver.graph.root(equation.right))
  if outcome is :split {
    new_split_awaits(graph, equation, next, solver.pending.size - 1)
  } else if not outcome.is_clash() {
    prove graph.is_same(equation.left, equation.right)
  }

  if not outcome.is_clash() { keeps_the_rest(solver, graph, next) }
}
