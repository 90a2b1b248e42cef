// Solves a program's demands one step at a time, and keeps the record that explains a clash.
import ./demands { Demand, DemandId, Pattern }
import ./syntax { PartId }
import ./types { TypeId, Types, renamed }

// A position in `Solver.worked`.
pub type EquationId = Size

// The equation that was split to make another, and which children of its two sides that one is for.
pub data Parent { equation: EquationId, index: Size }

// An equation with no parent is the demand's own, and has the demand's subject on its left.
pub data Equation {
  demand: DemandId,
  left: TypeId,
  right: TypeId,
  parent: Parent? = none,
  depth: Size = 0,
}

pub type Side = left | right

pub fn Equation.side(self, side: Side) -> TypeId {
  match side {
    :left => @left
    :right => @right
  }
}

pub type Outcome =
  | already_true
  // The side that was an unknown now stands for the other side.
  | solved(Side, unknown: TypeId)
  // The sides have the same shape, so there's a new equation for each child.
  | split
  | different_shapes
  // This side is an unknown, and the other side contains it.
  | contains_itself(Side)

pub fn Outcome.is_clash(self) -> Bool { self is :different_shapes | :contains_itself(_) }

pub data Worked { equation: Equation, outcome: Outcome }

pub type Step =
  | worked(EquationId)
  | generalized(DemandId)
  // Each pair is a general unknown, and the fresh one that this use has in its place.
  | copied(DemandId, List<(TypeId, TypeId)>)

// The first nodes of the graph are the unknowns of the parts, so a PartId is also a TypeId.
pub type Solver {
  pub readonly demands: List<Demand>,
  pub readonly graph: Types = Types.new(),
  // For each node, the demand that made it, or none for a part's unknown.
  pub readonly makers: List<DemandId?> = [],
  // The right side of each demand's equation. A use of a definition has none until its turn comes.
  pub readonly right_sides: Map<DemandId, TypeId> = Map(),
  // The general unknowns of each defined name that has had its turn.
  pub readonly general: Map<PartId, Set<TypeId>> = Map(),
  pub readonly worked: List<Worked> = [],
  // The equations that the current demand still needs, with the next one last.
  pub readonly pending: List<Equation> = [],
  pub readonly demands_begun: Size = 0,
  // Shapes share their children, so without this the same two could be split exponentially often.
  split_pairs: Set<(TypeId, TypeId)> = Set(),
}

pub fn Solver.new(part_count: Size, demands: [Demand]) -> Solver {
  var solver = Solver { demands }
  for _ in 0..part_count {
    _ = solver.graph.add_unknown()
    solver.makers.push(none)
  }

  for id, demand in demands {
    if demand.need is :equal(pattern) {
      var blanks = Map<Char, TypeId>()
      solver.right_sides[id] = build(edit solver.graph, pattern, edit blanks)
      solver.makers.grow_to(solver.graph.nodes.size, id)
    }
  }

  solver
}

fn build(edit graph: Types, pattern: Pattern, edit blanks: Map<Char, TypeId>) -> TypeId {
  match pattern {
    :part(part) => part
    :blank(letter) => blanks.get_or_insert_by(letter, () => graph.add_unknown())
    :shape(kind, patterns) => {
      children = patterns.map(child => build(edit graph, child, edit blanks))
      graph.add_shape(kind, children)  // allow(slow-guard): it checks at most two children.
    }
  }
}

// Solving stops at the first clash, so it's always the last equation that was worked.
pub fn Solver.clash(self) -> read Worked? {
  last = try @worked.last()
  if last.outcome.is_clash() { last } else { none }
}

pub fn Solver.is_finished(self) -> Bool {
  @clash() is not none or @pending.is_empty() and @demands_begun == @demands.size
}

pub fn Solver.step(edit self) -> Step {
  require not @is_finished()

  // A definition is made general in just the unknowns that no name from around it has, and a use
  // gets a copy with fresh unknowns in their place.
  spec id = old @demands_begun
  claim if (old @pending).is_empty() {
    match @demands[id].need {
      :equal(_) => true
      :general_except(fixed) => @is_general_except(@demands[id].subject, fixed)
      :copy_of(name) => @has_fresh_copy(old self, id, name)
    }
  }

  // Nothing else changes which unknowns are general.
  claim result is :generalized(_) or identical(@general, old @general)
  claim every name: PartId {
    if result is :generalized(demand) and name != @demands[demand].subject {
      identical(@general.get(name), (old @general).get(name))
    }
  }

  if @pending.pop() is some(equation) { @work(equation) } else { @begin_demand() }
}

spec fn Solver.is_general_except(self, name: PartId, fixed: [PartId]) -> Bool {
  @general.get(name) is some(general) and every id: TypeId {
    general.has(id) == (@has_unknown(name, id) and not any part in fixed { @has_unknown(part, id) })
  }
}

spec fn Solver.has_unknown(self, part: PartId, id: TypeId) -> Bool {
  @graph.contains(part, id) and id < @graph.nodes.size and @graph.nodes[id].is_unsolved()
}

// Whether a use's equation has the definition's type on its right, but for a brand-new unknown in
// place of each general one.
spec fn Solver.has_fresh_copy(self, before: Solver, use: DemandId, name: PartId) -> Bool {
  general = before.general.get(name) else return false
  right = @right_sides.get(use) else return false
  if general.is_empty() { return right == name }
  any fresh: Map<TypeId, TypeId> {
    @graph.tree(right) == renamed(before.graph.tree(name), general, fresh) and every id in general {
      fresh.has(id)
        and fresh[id] >= before.graph.nodes.size
        and every other in general { other == id or fresh.get(other) != fresh[id] }
    }
  }
}

fn Solver.begin_demand(edit self) -> Step {
  id = @demands_begun
  @demands_begun += 1
  match @demands[id].need {
    :equal(_) => @work(@equation_of(id))
    :copy_of(name) => @use_definition(id, name)
    :general_except(fixed) => {
      @general[@demands[id].subject] =
        @unknowns_in([@demands[id].subject]).difference(@unknowns_in(fixed))
      :generalized(id)
    }
  }
}

fn Solver.equation_of(self, demand: DemandId) -> Equation {
  Equation { demand, left: @demands[demand].subject, right: @right_sides[demand] }
}

// The unsolved unknowns in the types of these parts.
pub fn Solver.unknowns_in(self, parts: [PartId]) -> Set<TypeId> {
  claim every id: TypeId {
    result.has(id) == any part in parts { @has_unknown(part, id) }
  }

  var unknowns = Set<TypeId>()
  for at, part in parts {
    invariant every id: TypeId {
      unknowns.has(id) == any each in parts[..at] { @has_unknown(each, id) }
    }

    unknowns.add_all(@graph.nodes_in(part).filter(id => @graph.nodes[id].is_unsolved()))
  }

  unknowns
}

fn Solver.use_definition(edit self, demand: DemandId, name: PartId) -> Step {
  if @general[name].is_empty() {
    @right_sides[demand] = name
    return @work(@equation_of(demand))
  }

  copies = @graph.fresh_copy(name, @general[name])
  @makers.grow_to(@graph.nodes.size, demand)
  @right_sides[demand] = copies[name]
  @pending.push(@equation_of(demand))
  :copied(demand, @general[name].map(unknown => (unknown, copies[unknown])))
}

fn Solver.work(edit self, equation: Equation) -> Step {
  outcome = @unify(equation)
  @worked.push(Worked { equation, outcome })
  :worked(@worked.size - 1)
}

fn Solver.unify(edit self, equation: Equation) -> Outcome {
  left = @graph.resolve(equation.left)
  right = @graph.resolve(equation.right)
  if left == right { return :already_true }

  match (@graph.nodes[left].head, @graph.nodes[right].head) {
    // The older unknown stays, so that a parameter's is still there when its uses are solved.
    (:unknown(_), :unknown(_)) if left < right => @solve(:right, right, left)
    (:unknown(_), _) => @solve(:left, left, right)
    (_, :unknown(_)) => @solve(:right, right, left)
    (:shape(one), :shape(other)) => if one == other {
      @split(equation, left, right)
    } else {
      :different_shapes
    }
  }
}

fn Solver.solve(edit self, side: Side, unknown: TypeId, solution: TypeId) -> Outcome {
  if @graph.solve(unknown, solution) { :solved(side, unknown) } else { :contains_itself(side) }
}

fn Solver.split(edit self, equation: Equation, left: TypeId, right: TypeId) -> Outcome {
  // An equation's children are all worked before the next one, so an earlier split is complete.
  if @graph.nodes[left].children.is_empty() or not @split_pairs.add((left, right)) {
    return :already_true
  }

  for index in reverse 0..@graph.nodes[left].children.size {
    @pending.push(Equation {
      demand: equation.demand,
      left: @graph.nodes[left].children[index],
      right: @graph.nodes[right].children[index],
      parent: Parent { equation: @worked.size, index },
      depth: equation.depth + 1,
    })
  }

  :split
}
