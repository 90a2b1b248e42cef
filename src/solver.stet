// Solves a program's demands one step at a time, and keeps the record that explains a clash.
part proofs/solver

import ./demands { Demand, DemandId, Pattern }
import ./syntax { PartId }
import ./types { TypeId, Types, renamed }

// A position in `Solver.worked`.
pub type EquationId = Size

// The equation that was split to make another, and which children of its two sides that one is for.
pub data Parent { equation: EquationId, index: Size }

// An equation with no parent is the demand's own, and has the demand's subject on its left.
pub data Equation {
  demand: DemandId,
  left: TypeId,
  right: TypeId,
  parent: Parent? = none,
  depth: Size = 0,
}

pub type Side = left | right

pub fn Side.other(self) -> Side {
  if self == :left { :right } else { :left }
}

pub fn Equation.side(self, side: Side) -> TypeId {
  match side {
    :left => @left
    :right => @right
  }
}

pub type Outcome =
  | already_true
  // The side that was an unknown now stands for the other side.
  | solved(Side, unknown: TypeId)
  // The sides have the same shape, so there's a new equation for each child.
  | split
  | different_shapes
  // This side is an unknown, and the other side contains it.
  | contains_itself(Side)

pub fn Outcome.is_clash(self) -> Bool { self is :different_shapes | :contains_itself(_) }

pub data Worked { equation: Equation, outcome: Outcome }

pub type Step =
  | worked(EquationId)
  | generalized(DemandId)
  // Each pair is a general unknown, and the fresh one that this use has in its place.
  | copied(DemandId, List<(TypeId, TypeId)>)

// The first nodes of the graph are the unknowns of the parts, so a PartId is also a TypeId.
pub type Solver {
  pub readonly demands: List<Demand>,
  pub readonly graph: Types = Types.new(),
  // For each node, the demand that made it, or none for a part's unknown.
  pub readonly makers: List<DemandId?> = [],
  // The right side of each demand's equation. A use of a definition has none until its turn comes.
  pub readonly right_sides: Map<DemandId, TypeId> = Map(),
  // The general unknowns of each defined name that has had its turn.
  pub readonly general: Map<PartId, Set<TypeId>> = Map(),
  pub readonly worked: List<Worked> = [],
  // The equations that the current demand still needs, with the next one last.
  pub readonly pending: List<Equation> = [],
  pub readonly demands_begun: Size = 0,
  // Shapes share their children, so without this the same two could be split exponentially often.
  split_pairs: Set<(TypeId, TypeId)> = Set(),
}
  // An equation holds from the step that solves it, or finds it already true, and after every later
  // one. So does one that was split, once all of its demand's equations are solved.
  claim every worked in @worked {
    if worked.outcome is :solved(..) | :already_true or @is_met(worked.equation.demand) {
      @graph.is_same(worked.equation.left, worked.equation.right)
    }
  }

  claim every id, right in @right_sides {
    id < @demands.size and if @is_met(id) { @graph.is_same(@demands[id].subject, right) }
  }

  // No demand's equation is passed over.
  claim every id, demand in @demands {
    @right_sides.has(id)
      == (demand.need is :equal(_) or demand.need is :copy_of(_) and id < @demands_begun)
  }

  claim @is_in_order()
  claim @has_clashed() or @rests_on_pending()

// Whether solving has got past a demand.
pub spec fn Solver.is_met(self, demand: DemandId) -> Bool {
  demand + 1 < @demands_begun
    or demand < @demands_begun and @pending.is_empty() and not @has_clashed()
}

pub spec fn Solver.has_clashed(self) -> Bool {
  @worked.size > 0 and @worked[@worked.size - 1].outcome.is_clash()
}

pub fn Solver.new(part_count: Size, demands: [Demand]) -> Solver {
  var graph = Types.new(), makers = List<DemandId?>(), right_sides = Map<DemandId, TypeId>()
  for _ in 0..part_count {
    _ = graph.add_unknown()
    makers.push(none)
  }

  for id, demand in demands {
    invariant every each: DemandId {
      right_sides.has(each) == (each < id and demands[each].need is :equal(_))
    }

    if demand.need is :equal(pattern) {
      var blanks = Map<Char, TypeId>()
      right_sides[id] = build(edit graph, pattern, edit blanks)
      makers.grow_to(graph.nodes.size, id)
    }
  }

  Solver { demands, graph, makers, right_sides }
}

fn build(edit graph: Types, pattern: Pattern, edit blanks: Map<Char, TypeId>) -> TypeId {
  match pattern {
    :part(part) => part
    :blank(letter) => blanks.get_or_insert_by(letter, () => graph.add_unknown())
    :shape(kind, patterns) => {
      children = patterns.map(child => build(edit graph, child, edit blanks))
      graph.add_shape(kind, children)  // allow(slow-guard): it checks at most two children.
    }
  }
}

// Solving stops at the first clash, so it's always the last equation that was worked.
pub fn Solver.clash(self) -> read Worked? {
  last = try @worked.last()
  if last.outcome.is_clash() { last } else { none }
}

pub fn Solver.is_finished(self) -> Bool {
  claim result == (@has_clashed() or @pending.is_empty() and @demands_begun == @demands.size)
  claim if result and not @has_clashed() {
    every id in 0..@demands.size { @is_met(id) }
  }

  @clash() is not none or @pending.is_empty() and @demands_begun == @demands.size
}

pub fn Solver.step(edit self) -> Step {
  require not @is_finished()
  claim @demands == old @demands and (old @worked).is_prefix_of(@worked)
  claim (old @graph).grows_into(@graph)

  // A definition is made general in just the unknowns that no name from around it has, and a use
  // gets a copy with fresh unknowns in their place.
  spec id = old @demands_begun
  claim if (old @pending).is_empty() {
    match @demands[id].need {
      :equal(_) => true
      :general_except(fixed) => @is_general_except(@demands[id].subject, fixed)
      :copy_of(name) => @has_fresh_copy(old self, id, name)
    }
  }

  // Nothing else changes which unknowns are general.
  claim every name: PartId {
    (old @pending).is_empty()
        and @demands[id].need is :general_except(_)
        and @demands[id].subject == name
      or identical(@general.get(name), (old @general).get(name))
  }

  if @pending.is_empty() { @begin_demand() } else { @work() }
}

spec fn Solver.is_general_except(self, name: PartId, fixed: [PartId]) -> Bool {
  @general.get(name) is some(general) and every id: TypeId {
    general.has(id) == (@has_unknown(name, id) and not any part in fixed { @has_unknown(part, id) })
  }
}

spec fn Solver.has_unknown(self, part: PartId, id: TypeId) -> Bool {
  @graph.contains(part, id) and id < @graph.nodes.size and @graph.nodes[id].is_unsolved()
}

// Whether a use's equation has the definition's type on its right, but for a brand-new unknown in
// place of each general one.
spec fn Solver.has_fresh_copy(self, before: Solver, use: DemandId, name: PartId) -> Bool {
  general = before.general.get(name) else return false
  right = @right_sides.get(use) else return false
  if general.is_empty() { return right == name }
  any fresh: Map<TypeId, TypeId> {
    @graph.tree(right) == renamed(before.graph.tree(name), general, fresh) and every id in general {
      fresh.has(id)
        and fresh[id] >= before.graph.nodes.size
        and every other in general { other == id or fresh.get(other) != fresh[id] }
    }
  }
}

fn Solver.begin_demand(edit self) -> Step {
  proved require @pending.is_empty() and not @has_clashed() and @demands_begun < @demands.size

  id = @demands_begun
  match @demands[id].need {
    :equal(_) => {
      @begin_equation(@right_sides[id])
      @work()
    }
    :copy_of(name) if @general[name].is_empty() => {
      @begin_equation(name)
      @work()
    }
    :copy_of(name) => @copy_definition(name)
    :general_except(fixed) => {
      @general[@demands[id].subject] =
        @unknowns_in([@demands[id].subject]).difference(@unknowns_in(fixed))
      @demands_begun += 1
      :generalized(id)
    }
  }
}

// Begins the next demand, whose equation has this on its right.
fn Solver.begin_equation(edit self, right: TypeId) {
  proved require @pending.is_empty() and not @has_clashed() and @demands_begun < @demands.size
  proved require @demands[@demands_begun].need is not :general_except(_)

  demand = @demands_begun
  @right_sides[demand] = right
  @pending.push(Equation { demand, left: @demands[demand].subject, right })
  @demands_begun += 1
}

// The unsolved unknowns in the types of these parts.
pub fn Solver.unknowns_in(self, parts: [PartId]) -> Set<TypeId> {
  claim every id: TypeId {
    result.has(id) == any part in parts { @has_unknown(part, id) }
  }

  var unknowns = Set<TypeId>()
  for at, part in parts {
    invariant every id: TypeId {
      unknowns.has(id) == any each in parts[..at] { @has_unknown(each, id) }
    }

    unknowns.add_all(@graph.nodes_in(part).filter(id => @graph.nodes[id].is_unsolved()))
  }

  unknowns
}

// Begins the next demand, which is a use of a definition that has general unknowns.
fn Solver.copy_definition(edit self, name: PartId) -> Step {
  proved require @pending.is_empty() and not @has_clashed() and @demands_begun < @demands.size
  proved require @demands[@demands_begun].need == :copy_of(name)

  spec before = self
  demand = @demands_begun
  copies = @graph.fresh_copy(name, @general[name])
  proof types.all_stay_same(before.graph, @graph)
  @makers.grow_to(@graph.nodes.size, demand)
  @right_sides[demand] = copies[name]
  @pending.push(Equation { demand, left: @demands[demand].subject, right: copies[name] })
  @demands_begun += 1
  :copied(demand, @general[name].map(unknown => (unknown, copies[unknown])))
}

// Works the next pending equation.
fn Solver.work(edit self) -> Step {
  proved require not @has_clashed()

  spec before = self
  equation = @pending.pop() else panic("there's an equation to work")
  (left, right) = (@graph.resolve(equation.left), @graph.resolve(equation.right))
  var outcome = unify(edit @graph, left, right)

  // An equation's children are all worked before the next one, so an earlier split is complete.
  if outcome is :split and not @split_pairs.add((left, right)) {
    proof earlier_split_is_complete(before, left, right)
    outcome = :already_true
  }

  if outcome is :split {
    for index in reverse 0..@graph.nodes[left].children.size {
      @pending.push(Equation {
        demand: equation.demand,
        left: @graph.nodes[left].children[index],
        right: @graph.nodes[right].children[index],
        parent: Parent { equation: @worked.size, index },
        depth: equation.depth + 1,
      })
    }
  }

  @worked.push(Worked { equation, outcome })
  proof {
    types.all_stay_same(before.graph, @graph)
    prove before.graph.is_same(equation.left, left) and before.graph.is_same(equation.right, right)
    if outcome is :split {
      prove are_children(@graph, left, right, @pending, before.pending.size - 1)
      new_split_awaits(@graph, equation, @pending, before.pending.size - 1)
    } else if not outcome.is_clash() {
      prove @graph.is_same(equation.left, equation.right)
    }

    if not outcome.is_clash() { keeps_the_rest(before, @graph, @pending) }
  }

  :worked(@worked.size - 1)
}

// Compares the two sides of an equation, and solves one if it's an unknown.
fn unify(edit graph: Types, left: TypeId, right: TypeId) -> Outcome {
  proved require left < graph.nodes.size and graph.root(left) == left
  proved require right < graph.nodes.size and graph.root(right) == right
  claim (old graph).grows_into(graph)
  claim result is :solved(..) or identical(graph, old graph)
  claim if result is :solved(..) | :already_true { graph.is_same(left, right) }
  claim if result is :split { have_one_shape(graph, left, right) }

  if left == right { return :already_true }
  match (graph.nodes[left].head, graph.nodes[right].head) {
    // The older unknown stays, so that a parameter's is still there when its uses are solved.
    (:unknown(_), :unknown(_)) if left < right => solve(edit graph, :right, right, left)
    (:unknown(_), _) => solve(edit graph, :left, left, right)
    (_, :unknown(_)) => solve(edit graph, :right, right, left)
    (:shape(one), :shape(other)) if one != other => :different_shapes
    (:shape(kind), :shape(_)) => if kind.child_count == 0 { :already_true } else { :split }
  }
}

fn solve(edit graph: Types, side: Side, unknown: TypeId, solution: TypeId) -> Outcome {
  if graph.solve(unknown, solution) { :solved(side, unknown) } else { :contains_itself(side) }
}
