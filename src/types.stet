// Every type that inference builds, as one graph. Types share their nodes, so solving an unknown
// changes each type that mentions it. Only this module can change the graph.
part proofs/types

// A position in `Types.nodes`.
pub type TypeId = Size

pub type Kind = int | bool | text | list | pair | function

// An unknown has the number that it's shown with.
pub type Head = unknown(Size) | shape(Kind)

// A shape's children are the types inside it, such as a function's parameter and its result. An
// unknown has no child until it's solved, and then has its solution.
pub data Node { head: Head, children: List<TypeId> = [] }

pub fn Node.is_unsolved(self) -> Bool { @head is :unknown(_) and @children.is_empty() }

spec data Heights { of: List<Int> }

pub type Types {
  pub readonly nodes: List<Node> = [],
  pub readonly unknown_count: Size = 0,
  heights: ProofOnly<Heights> = proof_only(Heights { of: [] }),
}
  // Each node is higher than its children, which leaves no room for a cycle.
  claim @heights.of.size == @nodes.size
  claim every id in 0..@nodes.size { @heights.of[id] >= 0 }
  claim every id in 0..@nodes.size {
    every child in @nodes[id].children {
      child < @nodes.size and @heights.of[child] < @heights.of[id]
    }
  }

// Whether `inner` is `outer`, or is anywhere inside it.
pub spec fn Types.contains(self, outer: TypeId, inner: TypeId) -> Bool {
  decreases if outer < @nodes.size { @heights.of[outer] } else { 0 }

  outer < @nodes.size
    and (outer == inner or any child in @nodes[outer].children { @contains(child, inner) })
}

pub proof fn no_type_contains_itself(types: Types, id: TypeId) {
  require id < types.nodes.size
  claim every child in types.nodes[id].children { not types.contains(child, id) }

  prove every child in types.nodes[id].children {
    if types.contains(child, id) { false }
  } by {
    inner_is_no_higher(types, child, id)
  }
}

pub fn Types.new() -> Types { Types {} }

pub fn Types.add_unknown(edit self) -> TypeId {
  @unknown_count += 1
  @add(Node { head: :unknown(@unknown_count) })
}

pub fn Types.add_shape(edit self, kind: Kind, take children: List<TypeId>) -> TypeId {
  require children.all(child => child < @nodes.size)

  @add(Node { head: :shape(kind), children })
}

fn Types.add(edit self, take node: Node) -> TypeId {
  proved require node.children.all(child => child < @nodes.size)

  @heights = proof_only(Heights { of: @heights.of + [highest(@heights.of) + 1] })
  @nodes.push(node)
  @nodes.size - 1
}

// Follows solved unknowns to the shape or the unsolved unknown that `id` stands for.
pub fn Types.resolve(self, id: TypeId) -> TypeId {
  var found = id
  while @nodes[found] is Node { head: :unknown(_), children: [solution] } { found = solution }
  found
}

// Returns each node of a type once, and after its children.
pub fn Types.nodes_in(self, root: TypeId) -> Set<TypeId> {
  require root < @nodes.size
  claim every id: TypeId { result.has(id) == @contains(root, id) }
  claim is_closed(@nodes, result)

  var found = Set<TypeId>(), route: List<TypeId> = [root]
  while route.last() is some(id) {
    invariant every each in route { each < @nodes.size and @contains(root, each) }
    invariant every each in found { @contains(root, each) }
    invariant is_closed(@nodes, found)
    invariant found.has(root) or route.size > 0 and route[0] == root

    if @nodes[id].children.first_where(child => not found.has(child)) is some(child) {
      proof contains_children(self, root, id, child)
      route.push(child)
    } else {
      found.add(id)
      _ = route.pop()
    }
  }

  prove every id: TypeId {
    if @contains(root, id) { found.has(id) }
  } by {
    closed_set_has_all(self, found, root, id)
  }

  found
}

// Makes `unknown` stand for `solution`. Returns false, and changes nothing, if the solution
// contains the unknown.
pub fn Types.solve(edit self, unknown: TypeId, solution: TypeId) -> Bool {
  require @nodes[unknown].is_unsolved()
  claim result == not (old self).contains(solution, unknown)
  claim @nodes
    == if result {
      (old @nodes).with_item_at(unknown, Node {
        head: (old @nodes)[unknown].head,
        children: [solution],
      })
    } else {
      old @nodes
    }

  inside = @nodes_in(solution)
  if inside.has(unknown) { return false }

  // Everything outside the solution is lifted above it.
  prove inside.has(solution)
  spec lift = @heights.of[solution] + 1
  @heights = proof_only(
    Heights {
      of: range_list(0, @nodes.size)
        .map(id => @heights.of[id] + if inside.has(id) { 0 } else { lift }),
    }
  )
  @nodes[unknown].children = [solution]
  true
}
