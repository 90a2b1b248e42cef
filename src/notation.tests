test "only a function that's a parameter is in parentheses" {
  var graph = Types.new()
  item = graph.add_unknown()
  function = graph.add_shape(:function, [item, graph.add_shape(:list, [item])])
  pair = graph.add_shape(:pair, [function, graph.add_shape(:text, [])])
  whole = graph.add_shape(:function, [function, graph.add_shape(:function, [pair, item])])
  expect solved(graph, whole) == "(?1 -> [?1]) -> (?1 -> [?1], Text) -> ?1"
}

test "a type can be written with or without its solutions" {
  var graph = Types.new()
  unknown = graph.add_unknown()
  int = graph.add_shape(:int, [])
  whole = graph.add_shape(:function, [unknown, int])
  expect graph.solve(unknown, graph.add_shape(:function, [int, int]))
  expect solved(graph, whole) == "(Int -> Int) -> Int"
  expect as_built(graph, whole) == "?1 -> Int"
}

test "a type with 2^60 leaves is cut short" {
  var graph = Types.new(), whole = graph.add_unknown()
  for _ in 0..60 { whole = graph.add_shape(:pair, [whole, whole]) }
  text = solved(graph, whole)
  expect text.size < 1000 and text.ends_with(", …)")
}

test "what a chain isn't about is left blank, and a deep type keeps its innermost levels" {
  parameter = Descent { kind: :function, index: 0 }
  item = Descent { kind: :list, index: 0 }
  expect with_blanks([parameter, parameter, item], :shape(:pair)) == "([(_, _)] -> _) -> _"
  expect with_blanks(List.filled(1000, item), :unknown(7)) == "…{"[".repeat(39)}?7{"]".repeat(39)}…"
}
