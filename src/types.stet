// Every type that inference builds, as one graph. Types share their nodes, so solving an unknown
// changes each type that mentions it. Only this module can change the graph.
part proofs/types

// A position in `Types.nodes`.
pub type TypeId = Size

pub table Kind | child_count: Size {
  int          | 0
  bool         | 0
  text         | 0
  list         | 1
  pair         | 2
  function     | 2
}

// An unknown has the number that it's shown with.
pub type Head = unknown(Size) | shape(Kind)

// A shape's children are the types inside it, such as a function's parameter and its result. An
// unknown has no child until it's solved, and then has its solution.
pub data Node { head: Head, children: List<TypeId> = [] }

pub fn Node.is_unsolved(self) -> Bool { @head is :unknown(_) and @children.is_empty() }

spec data Heights { of: List<Int> }

pub type Types {
  pub readonly nodes: List<Node> = [],
  pub readonly unknown_count: Size = 0,
  heights: ProofOnly<Heights> = proof_only(Heights { of: [] }),
}
  claim every node in @nodes {
    match node.head {
      :unknown(_) => node.children.size <= 1
      :shape(kind) => node.children.size == kind.child_count
    }
  }

  // Each node is higher than its children, which leaves no room for a cycle.
  claim @heights.of.size == @nodes.size
  claim every id in 0..@nodes.size { @heights.of[id] >= 0 }
  claim every id in 0..@nodes.size {
    every child in @nodes[id].children {
      child < @nodes.size and @heights.of[child] < @heights.of[id]
    }
  }

// Whether `inner` is `outer`, or is anywhere inside it.
pub spec fn Types.contains(self, outer: TypeId, inner: TypeId) -> Bool {
  decreases if outer < @nodes.size { @heights.of[outer] } else { 0 }

  outer < @nodes.size
    and (outer == inner or any child in @nodes[outer].children { @contains(child, inner) })
}

pub spec fn Types.contains_any(self, outer: TypeId, ids: Set<TypeId>) -> Bool {
  any id in ids { @contains(outer, id) }
}

// A type written out in full, with each solved unknown replaced by its solution.
pub spec type Tree = unknown(TypeId) | shape(Kind, first: Tree, second: Tree) | no_child

pub spec fn Types.tree(self, id: TypeId) -> Tree {
  decreases if id < @nodes.size { @heights.of[id] } else { 0 }

  if id >= @nodes.size or @nodes[id].is_unsolved() { return :unknown(id) }
  Node { head, children } = @nodes[id]
  :shape(kind) = head else return @tree(children[0])
  :shape(
    kind,
    if children.size > 0 { @tree(children[0]) } else { :no_child },
    if children.size > 1 { @tree(children[1]) } else { :no_child },
  )
}

// Whether two types are the same, when they're written out in full.
pub spec fn Types.is_same(self, one: TypeId, other: TypeId) -> Bool {
  one < @nodes.size and other < @nodes.size and @tree(one) == @tree(other)
}

// The shape or the unsolved unknown that `id` stands for.
pub spec fn Types.root(self, id: TypeId) -> TypeId {
  claim if id < @nodes.size {
    result < @nodes.size
      and (@nodes[result].head is :shape(_) or @nodes[result].is_unsolved())
      and @tree(result) == @tree(id)
      and @contains(id, result)
      and @height(result) <= @height(id)
  }

  decreases if id < @nodes.size { @heights.of[id] } else { 0 }

  if id < @nodes.size and @nodes[id].head is :unknown(_) and @nodes[id].children.size > 0 {
    @root(@nodes[id].children[0])
  } else {
    id
  }
}

// This is what a recursion over a type counts down.
pub spec fn Types.height(self, id: TypeId) -> Int {
  claim result >= 0

  if id < @nodes.size { @heights.of[id] } else { 0 }
}

// Whether `later` is this graph with perhaps more nodes, and more of its unknowns solved.
pub spec fn Types.grows_into(self, later: Types) -> Bool {
  @nodes.size <= later.nodes.size and every id, node in @nodes {
    later.nodes[id].head == node.head
      and (node.is_unsolved() or later.nodes[id].children == node.children)
  }
}

// The same tree, with other unknowns in place of the general ones.
pub spec fn renamed(tree: Tree, general: Set<TypeId>, fresh: Map<TypeId, TypeId>) -> Tree {
  match tree {
    :unknown(id) => if general.has(id) and fresh.get(id) is some(other) {
      :unknown(other)
    } else {
      tree
    }
    :shape(kind, first, second) =>
      :shape(kind, renamed(first, general, fresh), renamed(second, general, fresh))
    :no_child => tree
  }
}

pub proof fn no_type_contains_itself(types: Types, id: TypeId) {
  require id < types.nodes.size
  claim every child in types.nodes[id].children { not types.contains(child, id) }

  prove every child in types.nodes[id].children {
    if types.contains(child, id) { false }
  } by {
    inner_is_no_higher(types, child, id)
  }
}

pub fn Types.new() -> Types { Types {} }

pub fn Types.add_unknown(edit self) -> TypeId {
  @unknown_count += 1
  @add(Node { head: :unknown(@unknown_count) })
}

pub fn Types.add_shape(edit self, kind: Kind, take children: List<TypeId>) -> TypeId {
  require children.size == kind.child_count, children.all(child => child < @nodes.size)

  @add(Node { head: :shape(kind), children })
}

fn Types.add(edit self, take node: Node) -> TypeId {
  proved require node.children.all(child => child < @nodes.size)
  proved require node.children.size == if node.head is :shape(kind) { kind.child_count } else { 0 }
  claim @nodes == old @nodes + [node] and result == old @nodes.size

  @heights = proof_only(Heights { of: @heights.of + [highest(@heights.of) + 1] })
  @nodes.push(node)
  @nodes.size - 1
}

// Follows solved unknowns to the shape or the unsolved unknown that `id` stands for.
pub fn Types.resolve(self, id: TypeId) -> TypeId {
  require id < @nodes.size
  claim never panics
  claim result == @root(id)

  var found = id
  while @nodes[found] is Node { head: :unknown(_), children: [solution] } { found = solution }

  found
}

// Returns each node of a type once, and after its children.
pub fn Types.nodes_in(self, root: TypeId) -> Set<TypeId> {
  require root < @nodes.size
  claim every id: TypeId { result.has(id) == @contains(root, id) }
  claim is_closed(@nodes, result) and has_children_first(@nodes, result.keys())

  var found = Set<TypeId>(), route: List<TypeId> = [root]
  while route.last() is some(id) {
    invariant every each in route { each < @nodes.size and @contains(root, each) }
    invariant every each in found { @contains(root, each) }
    invariant is_closed(@nodes, found)
    invariant has_children_first(@nodes, found.keys())
    invariant found.has(root) or route.size > 0 and route[0] == root

    if @nodes[id].children.first_where(child => not found.has(child)) is some(child) {
      proof contains_children(self, root, id, child)
      route.push(child)
    } else {
      found.add(id)
      _ = route.pop()
    }
  }

  prove every id: TypeId {
    if @contains(root, id) { found.has(id) }
  } by {
    closed_set_has_all(self, found, root, id)
  }

  found
}

// The roots that contain any of `ids`. Many can share one huge type, which is only searched once.
pub fn Types.those_containing(self, roots: [TypeId], ids: Set<TypeId>) -> List<TypeId> {
  claim every id: TypeId { result.has(id) == (roots.has(id) and @contains_any(id, ids)) }

  var answers = Map<TypeId, Bool>(), route = copy roots
  while route.last() is some(id) {
    invariant every each, answer in answers { answer == @contains_any(each, ids) }

    if @nodes[id].children.first_where(child => not answers.has(child)) is some(child) {
      route.push(child)
    } else {
      proof contains_any_by_children(self, id, ids)
      answers[id] = ids.has(id) or @nodes[id].children.any(child => answers[child])
      _ = route.pop()
    }
  }

  roots.filter(root => answers[root])
}

// Makes `unknown` stand for `solution`. Returns false, and changes nothing, if the solution
// contains the unknown.
pub fn Types.solve(edit self, unknown: TypeId, solution: TypeId) -> Bool {
  require @nodes[unknown].is_unsolved()
  claim result == not (old self).contains(solution, unknown)
  claim @nodes
    == if result {
      (old @nodes).with_item_at(unknown, Node {
        head: (old @nodes)[unknown].head,
        children: [solution],
      })
    } else {
      old @nodes
    }

  claim result or identical(self, old self)

  inside = @nodes_in(solution)
  if inside.has(unknown) { return false }

  // Everything outside the solution is lifted above it.
  prove inside.has(solution)
  spec lift = @heights.of[solution] + 1
  @heights = proof_only(
    Heights {
      of: range_list(0, @nodes.size)
        .map(id => @heights.of[id] + if inside.has(id) { 0 } else { lift }),
    }
  )
  @nodes[unknown].children = [solution]
  true
}

// Copies a type, with a new unknown in place of each one in `general`. Whatever contains none of
// those is shared with the original. Returns the copy of each node that has one.
pub fn Types.fresh_copy(edit self, root: TypeId, general: Set<TypeId>) -> Map<TypeId, TypeId> {
  require root < @nodes.size
  require general.all(id => id < @nodes.size and @nodes[id].is_unsolved())
  claim (old @nodes).is_prefix_of(@nodes) and has_no_solved(@nodes, old @nodes.size)

  // Just the nodes that contain a general unknown are replaced, and by nodes that are new.
  claim every id: TypeId {
    result.has(id) == ((old self).contains(root, id) and (old self).contains_any(id, general))
  }

  claim every _, fresh in result { old @nodes.size <= fresh < @nodes.size }

  // Each general unknown is replaced by one that's unsolved, and that replaces no other.
  claim has_own_unknowns(@nodes, result, general)

  // No general unknown is left anywhere in the copy.
  claim every _, fresh in result {
    every id in general {
      if id < old @nodes.size { not @contains(fresh, id) }
    }
  }

  // Apart from those unknowns, the copy is the same type as the original.
  claim is_copy(old @nodes, @nodes, result)
  claim @tree(result.get(root) else root) == renamed((old self).tree(root), general, result)

  spec before = self
  order = @nodes_in(root).keys()
  var copies = Map<TypeId, TypeId>()
  for at, id in order {
    invariant before.nodes.is_prefix_of(@nodes) and has_no_solved(@nodes, before.nodes.size)
    invariant every each: TypeId {
      copies.has(each) == (order[..at].has(each) and before.contains_any(each, general))
    }

    invariant every _, fresh in copies { before.nodes.size <= fresh < @nodes.size }
    invariant has_own_unknowns(@nodes, copies, general)
    invariant avoids(before, @nodes, general)
    invariant is_copy(before.nodes, @nodes, copies)

    prove before.contains(root, id)
    proof inner_is_no_higher(before, root, id)
    proof contains_any_by_children(before, id, general)
    node = copy @nodes[id]
    prove node == before.nodes[id]
    prove every child in node.children { copies.has(child) == before.contains_any(child, general) }
    if general.has(id) {
      copies[id] = @add_unknown()
    } else if node.children.any(child => copies.has(child)) {
      children = node.children.map(child => copies.get(child) else child)
      prove every child in children {
        child < @nodes.size
          and (child >= before.nodes.size or not before.contains_any(child, general))
      }

      copies[id] = match node.head {
        :shape(_) => @add(Node { head: node.head, children })
        :unknown(_) => children[0]
      }
    }
  }

  prove every _, fresh in copies {
    every id in general {
      if id < before.nodes.size { not @contains(fresh, id) }
    }
  } by {
    new_node_avoids(before, self, general, fresh, id)
  }

  proof copy_is_renamed(before, self, general, copies, root, root)
  copies
}

// Whether each copy of a shape is that shape, with the copies of its children. The copy of a solved
// unknown is the copy of its solution.
pub spec fn is_copy(before: [Node], nodes: [Node], copies: Map<TypeId, TypeId>) -> Bool {
  every id, fresh in copies {
    id < before.size and fresh < nodes.size and match before[id].head {
      :unknown(_) => if before[id].children.is_empty() {
        nodes[fresh].is_unsolved()
      } else {
        copies.get(before[id].children[0]) == fresh
      }
      :shape(_) => nodes[fresh].head == before[id].head
        and nodes[fresh].children.size == before[id].children.size
        and every index, child in before[id].children {
          nodes[fresh].children[index] == (copies.get(child) else child)
        }
    }
  }
}

spec fn has_own_unknowns(nodes: [Node], copies: Map<TypeId, TypeId>, general: Set<TypeId>) -> Bool {
  every id, fresh in copies {
    if general.has(id) {
      fresh < nodes.size and nodes[fresh].is_unsolved() and every other, its_copy in copies {
        if general.has(other) and its_copy == fresh { other == id }
      }
    }
  }
}

// Whether no node from `first` on is a solved unknown.
pub spec fn has_no_solved(nodes: [Node], first: Size) -> Bool {
  every id in first..nodes.size { nodes[id].head is :shape(_) or nodes[id].is_unsolved() }
}
