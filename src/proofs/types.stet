part of types

// An upper bound for a list of heights.
spec fn highest(heights: [Int]) -> Int {
  claim result >= 0 and every height in heights { height <= result }

  last = heights.last() else return 0
  max(highest(heights[..heights.size - 1]), last)
}

proof fn inner_is_no_higher(types: Types, outer: TypeId, inner: TypeId) {
  require types.contains(outer, inner)
  claim inner < types.nodes.size and types.heights.of[inner] <= types.heights.of[outer]
  decreases types.heights.of[outer]

  prove every child in types.nodes[outer].children {
    if types.contains(child, inner) {
      inner < types.nodes.size and types.heights.of[inner] <= types.heights.of[child]
    }
  } by {
    inner_is_no_higher(types, child, inner)
  }
}

proof fn contains_children(types: Types, outer: TypeId, inner: TypeId, last: TypeId) {
  require types.contains(outer, inner), inner < types.nodes.size
  require types.nodes[inner].children.has(last)
  claim types.contains(outer, last)
  decreases types.heights.of[outer]

  prove every child in types.nodes[outer].children {
    if types.contains(child, inner) { types.contains(child, last) }
  } by {
    contains_children(types, child, inner, last)
  }
}

// Whether `ids` has the children of each node that it has.
spec fn is_closed(nodes: [Node], ids: Set<TypeId>) -> Bool {
  every id in ids {
    id < nodes.size and every child in nodes[id].children { ids.has(child) }
  }
}

proof fn closed_set_has_all(types: Types, ids: Set<TypeId>, outer: TypeId, inner: TypeId) {
  require is_closed(types.nodes, ids), ids.has(outer), types.contains(outer, inner)
  claim ids.has(inner)
  decreases types.heights.of[outer]

  prove every child in types.nodes[outer].children {
    if types.contains(child, inner) { ids.has(inner) }
  } by {
    closed_set_has_all(types, ids, child, inner)
  }
}

spec fn has_children_first(nodes: [Node], order: [TypeId]) -> Bool {
  every at in 0..order.size {
    order[at] < nodes.size and every child in nodes[order[at]].children { order[..at].has(child) }
  }
}

proof fn contains_any_by_children(types: Types, id: TypeId, ids: Set<TypeId>) {
  require id < types.nodes.size
  claim types.contains_any(id, ids)
    == (ids.has(id) or any child in types.nodes[id].children { types.contains_any(child, ids) })
}

// Whether the nodes that were added to `before` lead into it only where there's nothing general.
spec fn avoids(before: Types, nodes: [Node], general: Set<TypeId>) -> Bool {
  every id in before.nodes.size..nodes.size {
    every child in nodes[id].children {
      child >= before.nodes.size or not before.contains_any(child, general)
    }
  }
}

proof fn old_node_is_unchanged(before: Types, after: Types, outer: TypeId, inner: TypeId) {
  require before.nodes.is_prefix_of(after.nodes), outer < before.nodes.size
  require after.contains(outer, inner)
  claim before.contains(outer, inner)
  decreases before.heights.of[outer]

  prove every child in before.nodes[outer].children {
    if after.contains(child, inner) { before.contains(child, inner) }
  } by {
    old_node_is_unchanged(before, after, child, inner)
  }
}

proof fn new_node_avoids(
  before: Types,
  after: Types,
  general: Set<TypeId>,
  outer: TypeId,
  inner: TypeId,
) {
  require before.nodes.is_prefix_of(after.nodes), avoids(before, after.nodes, general)
  require before.nodes.size <= outer < after.nodes.size,
    general.has(inner),
    inner < before.nodes.size
  claim not after.contains(outer, inner)
  decreases after.heights.of[outer]

  prove every child in after.nodes[outer].children { not after.contains(child, inner) } by {
    if child >= before.nodes.size {
      new_node_avoids(before, after, general, child, inner)
    } else if after.contains(child, inner) {
      old_node_is_unchanged(before, after, child, inner)
    }
  }
}

proof fn copy_is_renamed(
  before: Types,
  after: Types,
  general: Set<TypeId>,
  copies: Map<TypeId, TypeId>,
  root: TypeId,
  id: TypeId,
) {
  require before.nodes.is_prefix_of(after.nodes), is_copy(before.nodes, after.nodes, copies)
  require every each in general {
    each < before.nodes.size and before.nodes[each].is_unsolved()
  }

  require every each: TypeId {
    copies.has(each) == (before.contains(root, each) and before.contains_any(each, general))
  }

  require id < before.nodes.size, before.contains(root, id)
  claim after.tree(copies.get(id) else id) == renamed(before.tree(id), general, copies)
  decreases before.heights.of[id]

  contains_any_by_children(before, id, general)
  prove every child in before.nodes[id].children {
    before.contains(root, child)
      and after.tree(copies.get(child) else child) == renamed(before.tree(child), general, copies)
  } by {
    contains_children(before, root, id, child)
    copy_is_renamed(before, after, general, copies, root, child)
  }
}

pub proof fn contains_is_transitive(types: Types, outer: TypeId, middle: TypeId, inner: TypeId) {
  require types.contains(outer, middle), types.contains(middle, inner)
  claim types.contains(outer, inner)
  decreases types.height(outer)

  prove every child in types.nodes[outer].children {
    if types.contains(child, middle) { types.contains(child, inner) }
  } by {
    contains_is_transitive(types, child, middle, inner)
  }
}

pub proof fn still_contains(before: Types, after: Types, outer: TypeId, inner: TypeId) {
  require before.grows_into(after), before.contains(outer, inner)
  claim after.contains(outer, inner)
  decreases before.height(outer)

  prove every child in before.nodes[outer].children {
    if before.contains(child, inner) { after.contains(child, inner) }
  } by {
    still_contains(before, after, child, inner)
  }
}

pub proof fn root_moves_on(before: Types, after: Types, id: TypeId) {
  require before.grows_into(after), id < before.nodes.size
  claim after.root(id) == after.root(before.root(id))
  claim if before.nodes[before.root(id)].head is :shape(_) { after.root(id) == before.root(id) }
  decreases before.height(id)

  if before.nodes[id].head is :unknown(_) and before.nodes[id].children.size > 0 {
    root_moves_on(before, after, before.nodes[id].children[0])
  }
}

// Types that are the same stay so, whatever is solved later.
pub proof fn stays_same(before: Types, after: Types, one: TypeId, other: TypeId) {
  require before.grows_into(after), before.is_same(one, other)
  claim after.is_same(one, other)
  decreases before.height(one)

  root_moves_on(before, after, one)
  root_moves_on(before, after, other)
  spec left = before.nodes[before.root(one)].children
  spec right = before.nodes[before.root(other)].children
  if left.size > 0 { stays_same(before, after, left[0], right[0]) }
  if left.size > 1 { stays_same(before, after, left[1], right[1]) }
}

pub proof fn all_stay_same(before: Types, after: Types) {
  require before.grows_into(after)
  claim every one: TypeId {
    every other: TypeId {
      if before.is_same(one, other) { after.is_same(one, other) }
    }
  } by {
    stays_same(before, after, one, other)
  }
}
