// Solves a program's demands one step at a time, and keeps the record that explains a clash.
part proofs/solver, proofs/record

import ./demands { Demand, DemandId, Pattern }
import ./syntax { PartId }
import ./types { TypeId, Types, renamed }

// A position in `Solver.worked`.
pub type EquationId = Size

// The equation that was split to make another, and which children of its two sides that one is for.
pub data Parent { equation: EquationId, index: Size }

// An equation with no parent is the demand's own, and has the demand's subject on its left.
pub data Equation {
  demand: DemandId,
  left: TypeId,
  right: TypeId,
  parent: Parent? = none,
  depth: Size = 0,
}

pub type Side = left | right

pub fn Side.other(self) -> Side {
  if self == :left { :right } else { :left }
}

pub fn Equation.side(self, side: Side) -> TypeId {
  match side {
    :left => @left
    :right => @right
  }
}

pub type Outcome =
  | already_true
  // The side that was an unknown now stands for the other side.
  | solved(Side, unknown: TypeId)
  // The sides have the same shape, so there's a new equation for each child.
  | split
  | different_shapes
  // This side is an unknown, and the other side contains it.
  | contains_itself(Side)

pub fn Outcome.is_clash(self) -> Bool { self is :different_shapes | :contains_itself(_) }

pub data Worked { equation: Equation, outcome: Outcome }

pub type Step =
  | worked(EquationId)
  | generalized(DemandId)
  // Each pair is a general unknown, and the fresh one that this use has in its place.
  | copied(DemandId, List<(TypeId, TypeId)>)

// The first nodes of the graph are the unknowns of the parts, so a PartId is also a TypeId.
pub type Solver {
  pub readonly demands: List<Demand>,
  pub readonly graph: Types = Types.new(),
  // For each node, the demand that made it, or none for a part's unknown.
  pub readonly makers: List<DemandId?> = [],
  // The right side of each demand's equation. A use of a definition has none until its turn comes.
  pub readonly right_sides: Map<DemandId, TypeId> = Map(),
  // The general unknowns of each defined name that has had its turn.
  pub readonly general: Map<PartId, Set<TypeId>> = Map(),
  pub readonly worked: List<Worked> = [],
  // For each part, the first equation that was worked about it or about a later part, if any was.
  first_worked: List<EquationId> = [],
  // The equations that the current demand still needs, with the next one last.
  pub readonly pending: List<Equation> = [],
  pub readonly demands_begun: Size = 0,
  // Shapes share their children, so without this the same two could be split exponentially often.
  split_pairs: Set<(TypeId, TypeId)> = Set(),
}
  // An equation holds from the step that solves it, or finds it already true, and after every later
  // one. So does one that was split, once all of its demand's equations are solved.
  claim every worked in @worked {
    if worked.outcome is :solved(..) | :already_true or @is_met(worked.equation.demand) {
      @graph.is_same(worked.equation.left, worked.equation.right)
    }
  }

  claim every id, right in @right_sides {
    id < @demands.size and if @is_met(id) { @graph.is_same(@demands[id].subject, right) }
  }

  // No demand's equation is passed over.
  claim every id, demand in @demands {
    @right_sides.has(id)
      == (demand.need is :equal(_) or demand.need is :copy_of(_) and id < @demands_begun)
  }

  // A clash is real, and isn't just reported.
  claim if @has_clashed() {
    last = @worked[@worked.size - 1]
    is_conflict(
      @graph,
      @graph.root(last.equation.left),
      @graph.root(last.equation.right),
      last.outcome,
    )
  }

  // The record that explains a clash is true.
  claim knows_makers(@graph, @makers, @demands, @right_sides)
  claim every worked in @worked {
    is_derived(@graph, @demands, @right_sides, @worked, worked.equation)
  }
  claim every equation in @pending {
    is_derived(@graph, @demands, @right_sides, @worked, equation)
  }
  claim has_every_join(@graph, @worked)

  // Nothing that has been worked or solved is ever taken back.
  claim every method {
    @demands == old @demands
      and (old @worked).is_prefix_of(@worked)
      and (old @graph).grows_into(@graph)
      and every id, right in old @right_sides { @right_sides.get(id) == right }
  }

  claim are_first_worked(@first_worked, @demands, @worked)
  claim @is_in_order()
  claim @has_clashed()
    or rest_on(@graph, @demands, @demands_begun, @right_sides, @worked, @split_pairs, @pending)

// Whether solving has got past a demand.
pub spec fn Solver.is_met(self, demand: DemandId) -> Bool {
  demand + 1 < @demands_begun
    or demand < @demands_begun and @pending.is_empty() and not @has_clashed()
}

pub spec fn Solver.has_clashed(self) -> Bool {
  @worked.size > 0 and @worked[@worked.size - 1].outcome.is_clash()
}

// Whether two roots can't be made the same, for the reason that the outcome gives.
pub spec fn is_conflict(graph: Types, left: TypeId, right: TypeId, outcome: Outcome) -> Bool {
  left < graph.nodes.size and right < graph.nodes.size and match outcome {
    :different_shapes => graph.nodes[left].head is :shape(one)
      and graph.nodes[right].head is :shape(other)
      and one != other
    :contains_itself(:left) =>
      left != right and graph.nodes[left].is_unsolved() and graph.contains(right, left)
    :contains_itself(:right) =>
      left != right and graph.nodes[right].is_unsolved() and graph.contains(left, right)
    else => false
  }
}

pub fn Solver.new(part_count: Size, demands: [Demand]) -> Solver {
  require every demand in demands {
    demand.subject < part_count and if demand.need is :copy_of(name) { name < part_count }
  }

  claim result.demands == demands and result.demands_begun == 0 and result.worked.is_empty()

  var graph = Types.new(), makers = List<DemandId?>(), right_sides = Map<DemandId, TypeId>()
  for part in 0..part_count {
    invariant graph.nodes.size == part and makers.size == part
    invariant every id in 0..part { makers[id] is none and graph.nodes[id].is_unsolved() }

    _ = graph.add_unknown()
    makers.push(none)
  }

  for id, demand in demands {
    invariant every each: DemandId {
      right_sides.has(each) == (each < id and demands[each].need is :equal(_))
    }

    if demand.need is :equal(pattern) {
      spec (earlier, earlier_makers) = (graph, makers)
      var blanks = Map<Char, TypeId>()
      right = build(edit graph, edit makers, id, pattern, edit blanks)
      proof makers_survive(earlier, earlier_makers, graph, makers, demands, right_sides)
      right_sides[id] = right
    }
  }

  Solver { demands, graph, makers, right_sides }
}

// Adds the nodes for a pattern, which are made by `demand`.
fn build(
  edit graph: Types,
  edit makers: List<DemandId?>,
  demand: DemandId,
  pattern: Pattern,
  edit blanks: Map<Char, TypeId>,
) -> TypeId {
  proved require makers.size == graph.nodes.size and are_blanks(graph, makers, demand, blanks)
  claim adds_nodes(old graph, old makers, graph, makers, demand)
    and are_blanks(graph, makers, demand, blanks)
  claim spells(graph, makers, demand, result, pattern)

  match pattern {
    :part(part) => if makers[part] is none { part } else { panic("a pattern names only parts") }
    :blank(letter) => {
      if blanks.get(letter) is some(unknown) { return unknown }
      blanks[letter] = graph.add_unknown()
      makers.push(demand)
      blanks[letter]
    }
    :shape(kind, patterns) => {
      var children = List<TypeId>()
      for child in patterns {
        spec (earlier, earlier_makers) = (graph, makers)
        built = build(edit graph, edit makers, demand, child, edit blanks)
        proof all_still_spell(earlier, earlier_makers, graph, makers, demand, children, patterns)
        children.push(built)
      }

      spec (last, last_makers) = (graph, makers)
      shape = graph.add_shape(kind, children)  // allow(slow-guard): it checks at most two children.
      makers.push(demand)
      proof all_still_spell(
        last,
        last_makers,
        graph,
        makers,
        demand,
        graph.nodes[shape].children,
        patterns,
      )
      shape
    }
  }
}

// Solving stops at the first clash, so it's always the last equation that was worked.
pub fn Solver.clash(self) -> read Worked? {
  last = try @worked.last()
  if last.outcome.is_clash() { last } else { none }
}

// How many equations were worked before any about this part or a later one.
pub fn Solver.worked_before(self, part: PartId) -> Size {
  claim result <= @worked.size
    and every worked in @worked[..result] { @demands[worked.equation.demand].subject < part }

  @first_worked.get(part) else @worked.size
}

pub fn Solver.is_finished(self) -> Bool {
  claim result == (@has_clashed() or @pending.is_empty() and @demands_begun == @demands.size)
  claim if result and not @has_clashed() {
    every id in 0..@demands.size { @is_met(id) }
  }

  @clash() is not none or @pending.is_empty() and @demands_begun == @demands.size
}

pub fn Solver.step(edit self) -> Step {
  require not @is_finished()
  claim if (old @pending).is_empty() {
    @generalizes_rightly(old self)
  } else {
    identical(@general, old @general)
  }

  if @pending.is_empty() { @begin_demand() } else { @work() }
}

// What beginning the next demand has to do. A definition is made general in just the unknowns that
// no name from around it has, and a use gets a copy with fresh unknowns in their place. Nothing
// else changes which unknowns are general.
spec fn Solver.generalizes_rightly(self, before: Solver) -> Bool {
  demand = before.demands.get(before.demands_begun) else return false
  match demand.need {
    :equal(_) => identical(@general, before.general)
    :copy_of(name) =>
      identical(@general, before.general) and @has_fresh_copy(before, before.demands_begun, name)
    :general_except(fixed) => @is_general_except(demand.subject, fixed) and every name: PartId {
      name == demand.subject or identical(@general.get(name), before.general.get(name))
    }
  }
}

spec fn Solver.is_general_except(self, name: PartId, fixed: [PartId]) -> Bool {
  @general.get(name) is some(general) and every id: TypeId {
    general.has(id) == (@has_unknown(name, id) and not any part in fixed { @has_unknown(part, id) })
  }
}

pub spec fn Solver.has_unknown(self, part: PartId, id: TypeId) -> Bool {
  @graph.contains(part, id) and id < @graph.nodes.size and @graph.nodes[id].is_unsolved()
}

// Whether a use's equation has the definition's type on its right, but for a brand-new unknown in
// place of each general one.
spec fn Solver.has_fresh_copy(self, before: Solver, use: DemandId, name: PartId) -> Bool {
  general = before.general.get(name) else return false
  right = @right_sides.get(use) else return false
  if general.is_empty() { return right == name }
  any fresh: Map<TypeId, TypeId> {
    is_renaming(before.graph, @graph, name, right, general, fresh)
  }
}

spec fn is_renaming(
  before: Types,
  after: Types,
  original: TypeId,
  its_copy: TypeId,
  general: Set<TypeId>,
  fresh: Map<TypeId, TypeId>,
) -> Bool {
  after.tree(its_copy) == renamed(before.tree(original), general, fresh) and every id in general {
    fresh.has(id)
      and fresh[id] >= before.nodes.size
      and every other in general { other == id or fresh.get(other) != fresh[id] }
  }
}

fn Solver.begin_demand(edit self) -> Step {
  proved require @pending.is_empty() and not @has_clashed() and @demands_begun < @demands.size
  claim @generalizes_rightly(old self)

  id = @demands_begun
  match @demands[id].need {
    :equal(_) => {
      @begin_equation(@right_sides[id])
      @work()
    }
    :copy_of(name) if @general[name].is_empty() => {
      @begin_equation(name)
      @work()
    }
    :copy_of(name) => @copy_definition(name)
    :general_except(fixed) => {
      @general[@demands[id].subject] =
        @unknowns_in([@demands[id].subject]).difference(@unknowns_in(fixed))
      @demands_begun += 1
      :generalized(id)
    }
  }
}

// Begins the next demand, whose equation has this on its right.
fn Solver.begin_equation(edit self, right: TypeId) {
  proved require @pending.is_empty() and not @has_clashed() and @demands_begun < @demands.size
  proved require match @demands[@demands_begun].need {
    :equal(_) => @right_sides.get(@demands_begun) == right
    :copy_of(name) => name == right
    :general_except(_) => false
  }

  claim not @has_clashed() and identical(@general, old @general) and identical(@graph, old @graph)
  claim @right_sides.get(old @demands_begun) == right

  demand = @demands_begun
  @right_sides[demand] = right
  @pending.push(Equation { demand, left: @demands[demand].subject, right })
  @demands_begun += 1
}

// The unsolved unknowns in the types of these parts.
pub fn Solver.unknowns_in(self, parts: [PartId]) -> Set<TypeId> {
  claim every id: TypeId {
    result.has(id) == any part in parts { @has_unknown(part, id) }
  }

  var unknowns = Set<TypeId>()
  for at, part in parts {
    invariant every id: TypeId {
      unknowns.has(id) == any each in parts[..at] { @has_unknown(each, id) }
    }

    unknowns.add_all(@graph.nodes_in(part).filter(id => @graph.nodes[id].is_unsolved()))
  }

  unknowns
}

// Begins the next demand, which is a use of a definition that has general unknowns.
fn Solver.copy_definition(edit self, name: PartId) -> Step {
  proved require @pending.is_empty() and not @has_clashed() and @demands_begun < @demands.size
  proved require @demands[@demands_begun].need == :copy_of(name)
  proved require @general.get(name) is some(general) and not general.is_empty()
  claim identical(@general, old @general) and @has_fresh_copy(old self, old @demands_begun, name)

  spec before = self
  demand = @demands_begun
  copies = @graph.fresh_copy(name, @general[name])
  proof types.all_stay_same(before.graph, @graph)
  @makers.grow_to(@graph.nodes.size, demand)
  proof {
    makers_survive(before.graph, before.makers, @graph, @makers, @demands, @right_sides)
    copy_mirrors(before.graph, @graph, @makers, demand, copies, name)
    roots_survive(before.graph, @graph)
    joins_survive(before.graph, @graph, @worked)
  }

  @right_sides[demand] = copies[name]
  @pending.push(Equation { demand, left: @demands[demand].subject, right: copies[name] })
  @demands_begun += 1
  swaps = @general[name].map(unknown => (unknown, copies[unknown]))
  prove every unknown in @general[name] { copies.has(unknown) }
  prove is_renaming(before.graph, @graph, name, copies[name], @general[name], copies)
  :copied(demand, swaps)
}

// Works the next pending equation.
fn Solver.work(edit self) -> Step {
  proved require not @has_clashed()
  claim identical(@general, old @general) and identical(@right_sides, old @right_sides)

  spec before = self
  equation = @pending.pop() else panic("there's an equation to work")
  (left, right) = (@graph.resolve(equation.left), @graph.resolve(equation.right))
  var outcome = unify(edit @graph, left, right)

  // An equation's children are all worked before the next one, so an earlier split is complete.
  if outcome is :split and not @split_pairs.add((left, right)) {
    proof earlier_split_is_complete(before, left, right)
    outcome = :already_true
  }

  if outcome is :split {
    split(edit @pending, @graph, equation, @worked.size, left, right)
  }

  @first_worked.grow_to(@demands[equation.demand].subject + 1, @worked.size)
  @worked.push(Worked { equation, outcome })
  proof {
    equations_still_hold(before, @graph, @pending, @split_pairs, outcome)
    record_is_still_true(before, @graph, @pending, @worked)
  }

  :worked(@worked.size - 1)
}

// Adds an equation for each pair of children of two shapes, which are the sides of equation `id`.
fn split(
  edit pending: List<Equation>,
  graph: Types,
  equation: Equation,
  id: EquationId,
  left: TypeId,
  right: TypeId,
) {
  proved require have_one_shape(graph, left, right)
  claim (old pending).is_prefix_of(pending)
    and are_children(graph, left, right, pending, old pending.size)
  claim have_parent(pending, old pending.size, equation.demand, id)

  for index in reverse 0..graph.nodes[left].children.size {
    pending.push(Equation {
      demand: equation.demand,
      left: graph.nodes[left].children[index],
      right: graph.nodes[right].children[index],
      parent: Parent { equation: id, index },
      depth: equation.depth + 1,
    })
  }
}

// Compares the two sides of an equation, and solves one if it's an unknown.
fn unify(edit graph: Types, left: TypeId, right: TypeId) -> Outcome {
  proved require left < graph.nodes.size and graph.root(left) == left
  proved require right < graph.nodes.size and graph.root(right) == right
  claim is_outcome(old graph, graph, left, right, result)

  if left == right { return :already_true }
  match (graph.nodes[left].head, graph.nodes[right].head) {
    // The older unknown stays, so that a parameter's is still there when its uses are solved.
    (:unknown(_), :unknown(_)) if left < right => solve(edit graph, :right, right, left)
    (:unknown(_), _) => solve(edit graph, :left, left, right)
    (_, :unknown(_)) => solve(edit graph, :right, right, left)
    (:shape(one), :shape(other)) if one != other => :different_shapes
    (:shape(kind), :shape(_)) => if kind.child_count == 0 { :already_true } else { :split }
  }
}

// What each outcome says of two roots, and of the graph.
spec fn is_outcome(
  before: Types,
  after: Types,
  left: TypeId,
  right: TypeId,
  outcome: Outcome,
) -> Bool {
  before.grows_into(after) and match outcome {
    :solved(..) => after.is_same(left, right) and joins_just(before, after, left, right)
    :already_true => identical(after, before) and after.is_same(left, right)
    :split => identical(after, before) and have_one_shape(after, left, right)
    :different_shapes | :contains_itself(_) =>
      identical(after, before) and is_conflict(after, left, right, outcome)
  }
}

fn solve(edit graph: Types, side: Side, unknown: TypeId, solution: TypeId) -> Outcome {
  if graph.solve(unknown, solution) { :solved(side, unknown) } else { :contains_itself(side) }
}
