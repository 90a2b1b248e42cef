import ./notation

test "an unknown can't be solved by a type that contains it, even through another unknown" {
  var graph = Types.new()
  first = graph.add_unknown()
  second = graph.add_unknown()
  list_of_first = graph.add_shape(:list, [first])
  expect not graph.solve(first, list_of_first)
  expect graph.solve(second, list_of_first)
  expect not graph.solve(first, graph.add_shape(:pair, [second, second]))
  expect graph.resolve(second) == list_of_first and graph.resolve(first) == first
}

test "a shared node is listed once, before the nodes that hold it" {
  var graph = Types.new()
  item = graph.add_unknown()
  list = graph.add_shape(:list, [item])
  pair = graph.add_shape(:pair, [list, item])
  expect graph.nodes_in(pair).keys() == [item, list, pair]
}

test "a copy has fresh unknowns for the general ones, and shares the rest" {
  var graph = Types.new()
  general = graph.add_unknown()
  alias = graph.add_unknown()
  fixed = graph.add_shape(:list, [graph.add_unknown()])
  expect graph.solve(alias, general)
  root = graph.add_shape(:function, [general, graph.add_shape(:pair, [alias, fixed])])

  first = graph.fresh_copy(root, Set.of([general]))
  second = graph.fresh_copy(root, Set.of([general]))
  expect notation.solved(graph, first[root]) == "?4 -> (?4, [?3])"
  expect graph.solve(first[general], graph.add_shape(:int, []))
  expect notation.solved(graph, first[root]) == "Int -> (Int, [?3])"
  expect notation.solved(graph, second[root]) == "?5 -> (?5, [?3])"
  expect notation.solved(graph, root) == "?1 -> (?1, [?3])"
  expect not first.has(fixed)
}
