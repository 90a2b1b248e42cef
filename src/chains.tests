import random
import ./demands { Pattern }
import ./exercises
import ./notation
import ./samples
import ./solving { solve_all }
import ./syntax { Program }

// Each link of both chains, as its part, what it says of that part's type, and the demand's source.
fn reasoning(source: Str) -> List<List<Text>> {
  program = syntax.parse(source)
  run = solve_all(program)
  both = explain(run) else panic("there's no clash")
  both.map(chain => chain.links.map(link => {
    reason = if link.demand is some(id) { run.demands[id].source.text_in(source) } else { "itself" }
    "{program.text_of(link.place.part)} : {notation.with_blanks(link.place.position, chain.head)}, by {reason}"
  }))
}

test "a program that has a type has no chains" {
  expect explain(solve_all(syntax.parse("1 + 2"))) is none
}

test "the chains lead through a function's parameter and its argument" {
  expect reasoning("let inc x = x + 1 in inc true") == [
    [
      "inc : Int -> _, by inc",
      "inc : Int -> _, by inc x = x + 1",
      "x : Int, by x",
      "x : Int, by +",
    ],
    ["inc : Bool -> _, by inc true", "true : Bool, by true"],
  ]
}

test "a chain passes through a use of a general function, and not through its other uses" {
  expect reasoning("let id x = x in (id 1, id true + 2)") == [
    [
      "id true : Bool, by id true",
      "id : _ -> Bool, by id",
      "id : Bool -> _, by id true",
      "true : Bool, by true",
    ],
    ["id true : Int, by +"],
  ]
}

test "a chain goes into a general definition for a shape that was demanded there" {
  expect reasoning("let wrap x = [x] in let f y = wrap y in not (f 1)")[1] == [
    "not : [_] -> _, by not (f 1)",
    "(f 1) : [_], by (f 1)",
    "f : _ -> [_], by f",
    "f : _ -> [_], by f y = wrap y",
    "wrap y : [_], by wrap y",
    "wrap : _ -> [_], by wrap",
    "wrap : _ -> [_], by wrap x = [x]",
    "[x] : [_], by [x]",
  ]
}

test "a chain leaves a general definition by a name from around it" {
  expect reasoning("fun y -> let f x = y in (not y, f 1 + 2)")[0] == [
    "f 1 : Bool, by f 1",
    "f : _ -> Bool, by f",
    "f : _ -> Bool, by f x = y",
    "y : Bool, by y",
    "y : Bool, by y",
    "y : Bool, by not y",
    "not : Bool -> _, by not",
  ]
}

test "both chains of a type that would contain itself lead to the same unknown" {
  expect reasoning("fun x -> x x") == [
    ["x : ?1, by x", "x : ?1, by itself"],
    ["x : ?1 -> _, by x x", "x : ?1, by x", "x : ?1, by itself"],
  ]
}

// The rest of this file checks each link as a student would, from the demand that it cites.

// Follows a position into a pattern for as long as it has those shapes. Returns where that ends,
// and what's left of the position.
fn follow(pattern: Pattern, position: [Descent]) -> (Pattern, List<Descent>) {
  if pattern is :shape(kind, children) and position is [descent, ..] and descent.kind == kind {
    return follow(children[descent.index], position[1..])
  }

  (pattern, position)
}

// The same, in the solved type of a part.
fn follow_solved(run: Solver, part: PartId, position: [Descent]) -> (TypeId, List<Descent>) {
  node = run.graph.resolve(part)
  if position is [descent, ..] and run.graph.nodes[node].head == :shape(descent.kind) {
    return follow_solved(run, run.graph.nodes[node].children[descent.index], position[1..])
  }

  (node, position)
}

// Whether the demand makes two places equal, where the first is in its subject.
fn ties(run: Solver, id: DemandId, one: Place, other: Place) -> Bool {
  demand = run.demands[id]
  if one.part != demand.subject { return false }
  match demand.need {
    :equal(pattern) => match follow(pattern, one.position) {
      (:part(part), position) => other == Place { part, position }
      (:blank(_), _) =>
        other.part == one.part and follow(pattern, other.position) == follow(pattern, one.position)
      (:shape(..), _) => false
    }
    :copy_of(name) => {
      (node, rest) = follow_solved(run, name, one.position)
      if other.part == one.part {
        return follow_solved(run, name, other.position) == (node, rest)
      }

      // A use has its own unknown in place of a general one, so the definition says nothing of it.
      other == Place { part: name, position: one.position } and not run.general[name].has(node)
    }
    :general_except(_) => false
  }
}

fn brings_in(run: Solver, link: Link, head: Head) -> Bool {
  id = link.demand
    else return link.place.position.is_empty() and run.graph.nodes[link.place.part].head == head
  demand = run.demands[id]
  demand.subject == link.place.part and match (demand.need, head) {
    (:equal(pattern), :shape(kind)) =>
      follow(pattern, link.place.position) is (:shape(found, _), []) and found == kind
    (_, :unknown(_)) => {
      (node, rest) = follow_solved(run, demand.subject, link.place.position)
      rest.is_empty() and run.graph.nodes[node].head == head and run.makers[node] == id
    }
    else => false
  }
}

// Whether source like this can demand such a type, going by its text alone.
fn could_demand(source: Str, kind: Kind) -> Bool {
  word = source.trim_chars(ascii_set("()"))
  match kind {
    :int => word is "0" | "1" | "2" | "+" | "-" | "*" | "<" | ">"
    :bool =>
      word is "true" | "not" | "empty" | "==" | "<" | ">" | "&&" | "||" or word.starts_with("if ")
    :text => word is "\"s\"" | "\"a\"" | "\"one\"" | "\"\"" | "++"
    :list => word is "::" | "head" | "tail" | "empty" or word.starts_with("[")
    :pair => word is "fst" | "snd" or source.starts_with("(") and source.contains(",")
    :function => word is "fst" | "snd" | "head" | "tail" | "empty" | "not" or word.contains(" ")
  }
}

fn check_chain(program: Program, run: Solver, chain: Chain) {
  for index in 1..chain.links.size {
    (link, next) = (chain.links[index - 1], chain.links[index])
    id = link.demand else panic("only the last link can lack a demand")
    expect ties(run, id, link.place, next.place) or ties(run, id, next.place, link.place)
  }

  expect brings_in(run, chain.origin(), chain.head)
  expect Set.of(chain.links.map(link => link.place)).size == chain.links.size
  if chain.head is :shape(kind) {
    id = chain.origin().demand else panic("a shape needs a demand")
    expect could_demand(run.demands[id].source.text_in(program.source), kind)
  }
}

fn check_clash(source: Str) {
  program = syntax.parse(source)
  run = solve_all(program)
  [left, right] = explain(run) else return
  check_chain(program, run, left)
  check_chain(program, run, right)

  // The chains have to contradict each other, about one part.
  (one, other) = (left.links[0].place, right.links[0].place)
  expect one.part == other.part
  if left.head is :shape(_) {
    expect right.head is :shape(_) and right.head != left.head and one == other
  } else {
    expect left.wrappers.is_empty() == (one.position.size < other.position.size)
    expect right.wrappers.is_empty() == (other.position.size < one.position.size)
    depth = min(one.position.size, other.position.size)
    expect right.head == left.head
      and one != other
      and one.position[..depth] == other.position[..depth]
  }
}

test "each link follows from its demand, and each chain ends at source that demands its type" (
  seed: u64,
) {
  var rng = random.new(seed)
  for _ in 0..50 { check_clash(samples.sample(edit rng).source()) }
}

test "the chains are right for every slip in a list recursion" {
  for sample in exercises.with_one_slip() { check_clash(sample.natural_source()) }
}

test "the chains are right for several slips at once" (seed: u64) {
  var rng = random.new(seed)
  check_clash(exercises.with_slips(edit rng).natural_source())
}

test "a chain doesn't grow with the work that a definition stands for" {
  source = "let f x = x in " + "let f x = f (f x) in ".repeat(60) + "not (f 1)"
  check_clash(source)
  expect reasoning(source).map(links => links.size) == [1, 5]
}
