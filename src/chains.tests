import ./notation
import ./solving { solve_all }

// Each link of both chains, as its part, what it says of that part's type, and the demand's source.
fn reasoning(source: Str) -> List<List<Text>> {
  program = syntax.parse(source)
  run = solve_all(program)
  both = explain(run) else panic("there's no clash")
  both.map(chain => chain.links.map(link => {
    reason = if link.demand is some(id) { run.demands[id].source.text_in(source) } else { "itself" }
    "{program.text_of(link.place.part)} : {notation.outline(link.place.position, chain.head)}, by {reason}"
  }))
}

test "a program that has a type has no chains" {
  expect explain(solve_all(syntax.parse("1 + 2"))) is none
}

test "the chains lead through a function's parameter and its argument" {
  expect reasoning("let inc x = x + 1 in inc true") == [
    [
      "inc : Int -> _, by inc",
      "inc : Int -> _, by inc x = x + 1",
      "x : Int, by x",
      "x : Int, by +",
    ],
    ["inc : Bool -> _, by inc true", "true : Bool, by true"],
  ]
}

test "a chain passes through a use of a general function, and not through its other uses" {
  expect reasoning("let id x = x in (id 1, id true + 2)") == [
    [
      "id true : Bool, by id true",
      "id : _ -> Bool, by id",
      "id : Bool -> _, by id true",
      "true : Bool, by true",
    ],
    ["id true : Int, by +"],
  ]
}

test "a chain goes into a general definition for a shape that was demanded there" {
  expect reasoning("let wrap x = [x] in let f y = wrap y in not (f 1)")[1] == [
    "not : [_] -> _, by not (f 1)",
    "(f 1) : [_], by (f 1)",
    "f : _ -> [_], by f",
    "f : _ -> [_], by f y = wrap y",
    "wrap y : [_], by wrap y",
    "wrap : _ -> [_], by wrap",
    "wrap : _ -> [_], by wrap x = [x]",
    "[x] : [_], by [x]",
  ]
}

test "a chain leaves a general definition by a name from around it" {
  expect reasoning("fun y -> let f x = y in (not y, f 1 + 2)")[0] == [
    "f 1 : Bool, by f 1",
    "f : _ -> Bool, by f",
    "f : _ -> Bool, by f x = y",
    "y : Bool, by y",
    "y : Bool, by y",
    "y : Bool, by not y",
    "not : Bool -> _, by not",
  ]
}

test "both chains of a type that would contain itself lead to the same unknown" {
  expect reasoning("fun x -> x x") == [
    ["x : ?1, by x", "x : ?1, by itself"],
    ["x : ?1 -> _, by x x", "x : ?1, by x", "x : ?1, by itself"],
  ]
}
