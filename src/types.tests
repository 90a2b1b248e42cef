test "an unknown can't be solved by a type that contains it, even through another unknown" {
  var graph = Types.new()
  first = graph.add_unknown()
  second = graph.add_unknown()
  list_of_first = graph.add_shape(:list, [first])
  expect not graph.solve(first, list_of_first)
  expect graph.solve(second, list_of_first)
  expect not graph.solve(first, graph.add_shape(:pair, [second, second]))
  expect graph.resolve(second) == list_of_first and graph.resolve(first) == first
}

test "a shared node is listed once, before the nodes that hold it" {
  var graph = Types.new()
  item = graph.add_unknown()
  list = graph.add_shape(:list, [item])
  pair = graph.add_shape(:pair, [list, item])
  expect graph.nodes_in(pair).keys() == [item, list, pair]
}
