part of types

// An upper bound for a list of heights.
spec fn highest(heights: [Int]) -> Int {
  claim result >= 0 and every height in heights { height <= result }

  last = heights.last() else return 0
  max(highest(heights[..heights.size - 1]), last)
}

proof fn inner_is_no_higher(types: Types, outer: TypeId, inner: TypeId) {
  require types.contains(outer, inner)
  claim inner < types.nodes.size and types.heights.of[inner] <= types.heights.of[outer]
  decreases types.heights.of[outer]

  prove every child in types.nodes[outer].children {
    if types.contains(child, inner) {
      inner < types.nodes.size and types.heights.of[inner] <= types.heights.of[child]
    }
  } by {
    inner_is_no_higher(types, child, inner)
  }
}

proof fn contains_children(types: Types, outer: TypeId, inner: TypeId, last: TypeId) {
  require types.contains(outer, inner), inner < types.nodes.size
  require types.nodes[inner].children.has(last)
  claim types.contains(outer, last)
  decreases types.heights.of[outer]

  prove types.contains(last, last)
  prove every child in types.nodes[outer].children {
    if types.contains(child, inner) { types.contains(child, last) }
  } by {
    contains_children(types, child, inner, last)
  }
}

// Whether `ids` has the children of each node that it has.
spec fn is_closed(nodes: [Node], ids: Set<TypeId>) -> Bool {
  every id in ids {
    id < nodes.size and every child in nodes[id].children { ids.has(child) }
  }
}

proof fn closed_set_has_all(types: Types, ids: Set<TypeId>, outer: TypeId, inner: TypeId) {
  require is_closed(types.nodes, ids), ids.has(outer), types.contains(outer, inner)
  claim ids.has(inner)
  decreases types.heights.of[outer]

  prove every child in types.nodes[outer].children {
    if types.contains(child, inner) { ids.has(inner) }
  } by {
    closed_set_has_all(types, ids, child, inner)
  }
}
