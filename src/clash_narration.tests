import random
import ./demands { DemandId }
import ./exercises
import ./samples
import ./solver { Solver }
import ./syntax { PartId }
import ./types { Kind }

fn at_clash(source: Str) -> (Lesson, [Chain; 2]) {
  var lesson = Lesson.new(source)
  lesson.skip_to_end()
  both = lesson.chains else panic("there's no clash")
  (lesson, both)
}

// The caption, and then each light as its offset and its text.
fn said(source: Str, caption: Caption) -> List<Text> {
  "{caption.headline}\n{caption.detail}".lines().map(line => Text(line))
    + caption.lights.map(light => "{light.span.start}: {light.span.text_in(source)}")
}

fn summary(source: Str) -> List<Text> {
  (lesson, both) = at_clash(source)
  said(source, of_clash(lesson, both))
}

test "a clash names the source that demanded each type, and not where they met" {
  expect summary("let inc x = x + 1 in\nlet flag = true in\ninc flag") == [
    "`inc` can't be both Int -> _ and Bool -> _",
    "Int is demanded by `+` on line 1.",
    "Bool is demanded by `true` on line 2.",
    "14: +",
    "32: true",
  ]
}

test "a type that would contain itself names everything that wraps it" {
  expect summary("fun x y ->\n(x == [y],\ny == (1, x))") == [
    "`(1, x)` can't be both (_, [?2]) and ?2",
    "?2 would have to contain itself, and no type can.",
    "It comes from `y` on line 1, and is put inside a larger type by `(1, x)` on line 3 and `[y]` on line 2.",
    "27: (1, x)",
    "17: [y]",
    "6: y",
  ]
}

test "a link gives its reason, and then the link that it rests on" {
  source = "not 1"
  (lesson, [_, right]) = at_clash(source)
  expect said(source, of_link(lesson, :right, right, 0)) == [
    "Why is `not` : Int -> _?",
    "`not` is called, so it has to take the argument and give the result. (Equation 3: ?1 = ?2 -> ?3)",
    "And `1` on line 1 is Int.",
    "0: not 1",
  ]
  expect of_link(lesson, :right, right, 1).detail.ends_with("This is where Int comes from.")
}

// The pieces that a clash names, and lights, as putting an unknown inside a larger type.
fn blamed(lesson: Lesson, both: [Chain; 2]) -> List<Span> {
  caption = of_clash(lesson, both)

  // The last light is where the unknown comes from.
  spans = caption.lights[..caption.lights.size - 1].map(light => light.span)
  named = listed(spans.map(span => cite(lesson, span)))
  expect caption.detail.ends_with("is put inside a larger type by {named}.")
  spans
}

// Expects the blame to fall on just the pieces that the program has between « and ».
fn check_blame(marked: Str) {
  source = marked.replace("«", "").replace("»", "")
  (lesson, both) = at_clash(source)
  spans = blamed(lesson, both)
  var found = ""
  for at in 0..=source.size {
    found.add("»".repeat(spans.count(span => span.end == at)))
    found.add("«".repeat(spans.count(span => span.start == at)))
    if at < source.size { found.add(source[at..=at]) }
  }

  expect found == marked
}

test "a type that would contain itself is blamed on what makes it deeper" {
  marked = each(
    "let rec rev xs = if empty xs then [] else rev (tail xs) «::» head xs in rev",
    "fun xs -> if empty xs then xs else «[xs]»",
    "fun xs -> if empty xs then xs else xs «::» xs",
    "let rec len xs = if empty xs then 0 else 1 + len («head» xs) in len",
    "fun p -> (snd p, p == «(p, 1)»)",
    "fun x -> x == (if true then [] else «[x]»)",
    "fun x -> x == (if true then «[x]» else [])",
    "fun x -> «x x»",
    "fun x y -> (x == «[y]», y == «(1, x)»)",
    "fun x -> let wrap y = [y] in x == «wrap» x",
  )
  check_blame(marked)
}

test "a piece that adds nothing to the difference isn't blamed" {
  marked = each(
    "fun x y -> x == (y :: tail «[x]»)",
    "fun y ys -> let z = y :: ys in «[z]» == ys",
    "fun x y -> let p = (x, y) in (x == y, p == «(y, p)»)",
    "fun x y g -> let always a b = a in (g x, (x == g y, g == «always»))",
    "fun x -> [x] == [«[x]»]",
    "«head» == tail",
  )
  check_blame(marked)
}

test "a function that demands the extra level is blamed, and not its argument or its call" {
  marked = each(
    "let first p = [fst p] in fun x -> x == «first» (x, 1)",
    "let gives f a = f 1 == a in fun x -> «gives» x x",
    """
      let rec append xs ys = if empty xs then ys else head (head xs) :: append (tail xs) ys in
      let rec rev xs = if empty xs then [] else «append» (rev (tail xs)) [head xs] in
      rev
      """,
  )
  check_blame(marked)
}

test "a function whose parameters have one type isn't blamed for a list that its caller demands" {
  check_blame("let same a b = a == b in let split f xs = f (tail xs) (head xs) in «split» same")
}

test "chains that meet and then part again blame the source of each extra level" {
  marked = each(
    "fun p -> if fst p == snd p then p else «(fst p, p)»",
    "fun a y -> let q = («[«[a]»]», a) in q == «(y, q)»",
    "fun a y -> let q = (a, («(a, 1)», 1)) in (y, q) == q",
  )
  check_blame(marked)
}

// The lesson at its end, and what's blamed, if a type would contain itself.
fn self_containment(source: Str) -> (Lesson, [Chain; 2], List<Span>)? {
  var lesson = Lesson.new(source)
  lesson.skip_to_end()
  both = try lesson.chains
  if both[0].head is :unknown(_) { (lesson, both, blamed(lesson, both)) } else { none }
}

fn check_blame_is_cited(source: Str) {
  (lesson, both, spans) = self_containment(source) else return
  cited = (both[0].links + both[1].links)
    .filter_map(link => link.demand)
    .map(id => lesson.solver.demands[id].source)
  expect not spans.is_empty() and spans.all(span => cited.has(span))
}

test "each piece that's blamed is one that a link cites" (seed: u64) {
  var rng = random.new(seed)
  for _ in 0..50 { check_blame_is_cited(samples.sample(edit rng).source()) }
  for _ in 0..5 {
    check_blame_is_cited(exercises.with_slips(edit rng).natural_source())
  }
}

// The shapes that a piece's own equations have in them.
fn shapes_demanded_by(solver: Solver, piece: Span) -> Set<Kind> {
  var kinds = Set<Kind>()
  for id, node in solver.graph.nodes {
    if node.head is :shape(kind)
        and solver.makers[id] is some(maker)
        and solver.demands[maker].source == piece {
      kinds.add(kind)
    }
  }

  kinds
}

fn check_blamed_shapes(source: Str) {
  (lesson, both, pieces) = self_containment(source) else return
  [shallow, deep] = both.map(chain => chain.links[0].place.position).sorted_by(each => each.size)
    else panic("there are two chains")
  extra = Set.of(deep[shallow.size..].map(level => level.kind))
  demanded = pieces.map(piece => shapes_demanded_by(lesson.solver, piece))
  expect (source, demanded.all(kinds => kinds.has_any(extra))) == (source, true)
  expect (source, extra.all(kind => demanded.any(kinds => kinds.has(kind)))) == (source, true)
}

test "the pieces that are blamed for a slip demand the shapes of the extra levels" {
  for sample in exercises.with_one_slip() { check_blamed_shapes(sample.natural_source()) }
}

test "so do those that are blamed where general functions are used on each other" {
  for source in samples.combinations() { check_blamed_shapes(source) }
}

// The demands that the chains cite. A use stands for all the demands inside its definition too.
fn relied_on(solver: Solver, both: [Chain; 2]) -> Set<DemandId> {
  var ids = Set.of((both[0].links + both[1].links).filter_map(link => link.demand))
  var used = Set<PartId>(), definitions = List<Span>()
  for id, demand in reverse solver.demands {
    if demand.rule is :generalization(_) and used.has(demand.subject) {
      definitions.push(demand.source)
    }

    if definitions.any(span => span.start <= demand.source.start < span.end) { ids.add(id) }
    if ids.has(id) and demand.need is :copy_of(name) { used.add(name) }
  }

  ids
}

// Whether there's a clash if all the other equations are left out.
fn clash_alone(lesson: Lesson, ids: Set<DemandId>) -> Bool {
  var kept = lesson.solver.demands
  for id, demand in lesson.solver.demands {
    if not ids.has(id) { kept[id].need = :equal(:part(demand.subject)) }
  }

  var run = Solver.new(lesson.program.parts.size, kept)
  while not run.is_finished() { _ = run.step() }
  run.clash() is not none
}

fn check_chains_conflict(source: Str) {
  var lesson = Lesson.new(source)
  lesson.skip_to_end()
  both = lesson.chains else return
  expect (source, clash_alone(lesson, relied_on(lesson.solver, both))) == (source, true)
}

test "the equations that a slip's chains cite are enough for a clash" {
  for sample in exercises.with_one_slip() { check_chains_conflict(sample.natural_source()) }
}

test "the equations that any chains cite are enough for a clash" (seed: u64) {
  var rng = random.new(seed)
  for _ in 0..5 {
    check_chains_conflict(exercises.with_slips(edit rng).natural_source())
  }

  for _ in 0..20 { check_chains_conflict(samples.sample(edit rng).source()) }
}

test "the equations that a slip's chains cite don't clash without the blamed pieces" {
  for sample in exercises.with_one_slip() {
    source = sample.natural_source()
    check_blame_is_cited(source)
    (lesson, both, pieces) = self_containment(source) else continue
    (demands, ids) = (lesson.solver.demands, relied_on(lesson.solver, both))

    // A definition may demand the same level twice, and only one of those pieces is on the chain.
    if ids.any(id => demands[id].rule == :definition_use) { continue }
    others = ids.filter(id => not pieces.has(demands[id].source))
    expect (source, clash_alone(lesson, others)) == (source, false)
  }
}

test "of two slips that conflict in one equation, the second is blamed once the first is mended" {
  check_blame("let rec last xs = if empty xs then head xs else [last («head» xs)] in last")
  check_blame("let rec last xs = if empty xs then head xs else «[last (tail xs)]» in last")
}

test "a student's slip is blamed, and not the correct lines around it" {
  marked = each(
    "let rec last xs = if empty (tail xs) then «head» xs else tail xs in last",
    "let rec has x xs = not (empty xs) && (x == head xs || has x «[tail xs]») in has",
    "let rec take n xs = if n < 1 then [] else «[head xs, take (n - 1) (tail xs)]» in take",
    "let rec map f xs = if empty xs then [] else f (head xs) :: «map map» (tail xs) in map",
    "let rec add xs ys = if empty xs then ys else head xs :: add («head» xs) ys in add",
    "let rec keep p xs = let rest = «[keep p (tail xs)]» in if p (head xs) then rest else [] in keep",
  )
  check_blame(marked)
}

// The rest of this file builds programs in which it's known what makes the one type deeper. In each
// form, `$` is the expression so far, and `any` is a value with a type of its own.

const helpers = """
  let wrap a = [a] in let always a b = a in let id a = a in let apply f a = f a in
  let swap p = (snd p, fst p) in
  let rec map f xs = if empty xs then [] else f (head xs) :: map f (tail xs) in
  """

// The forms that add a level of one shape, those that keep it as deep as it was, and those that
// just use it. `wrap` and `unwrap` are plain ways to put the level on and to take it off.
data Forms { add: List<Text>, keep: List<Text>, use: List<Text>, wrap: Text, unwrap: Text }

const shapes: List<Forms> = [
  Forms {
    add: ["«[$]»", "($ «::» [])", "(«wrap» $)", "(apply «wrap» $)", "((fun a -> «[a]») $)"],
    keep: ["(tail $)", "(any :: $)", "(map id $)", "(if true then [] else $)"],
    use: ["empty $", "head $", "tail $", "$ == []", "map id $"],
    wrap: "[$]",
    unwrap: "(head $)",
  },
  Forms {
    add: ["«($, any)»", "«(any, $)»"],
    keep: ["(swap $)", "(if true then (any, any) else $)"],
    use: ["fst $", "snd $", "fst $ == snd $"],
    wrap: "($, any)",
    unwrap: "(fst $)",
  },
  Forms {
    add: ["«(fun a -> $)»", "(«always» $)"],
    keep: ["(if true then always any else $)"],
    use: ["$ any", "$ ($ any)"],
    wrap: "(fun b -> $)",
    unwrap: "($ any)",
  },
]

const keep_any_shape: List<Text> = [
  "(id $)", "(apply id $)", "(head [$])", "(fst ($, 1))", "(let a = $ in a)", "((fun a -> a) $)",
]

const around_both: List<Text> = ["$", "[$]", "(1, $)", "(wrap $)", "(fun a -> $)", "($ :: [])"]

// A form in which a function of the program's own adds the level. It gives it in place of a level
// of another shape, or else demands it of another argument.
fn added_by_function(edit rng: random.Rng, forms: Forms) -> Text {
  other = shapes[rng.below(shapes.size)]
  if other != forms {
    body = forms.wrap.replace("$", other.unwrap.replace("$", "a"))
    return "(let f a = {body} in «f» {other.wrap})"
  }

  inside = forms.unwrap.replace("$", "r")
  (parameters, arguments) = if rng.chance(0.5) { ("r a", "r $") } else { ("a r", "$ r") }
  "(let f {parameters} = {inside} == a in (fun r -> if «f» {arguments} then r else r) any)"
}

// Compares `x` with something that has `x` inside it.
fn self_containing(edit rng: random.Rng) -> Text {
  var deep: Text = "x", earlier: Text = "1"
  for _ in 0..rng.between(1, 3) {
    forms = shapes[rng.below(shapes.size)]
    add = if rng.chance(0.3) {
      added_by_function(edit rng, forms)
    } else {
      samples.pick(edit rng, forms.add)
    }

    deep = add.replace("$", deep)
    if rng.chance(0.5) { deep = samples.pick(edit rng, forms.keep).replace("$", deep) }
    if rng.chance(0.5) {
      deep = samples.pick(edit rng, keep_any_shape).replace("$", deep)
    }

    earlier = if rng.chance(0.7) {
      samples.pick(edit rng, forms.use).replace("$", "x")
    } else {
      "1"
    }
  }

  around = samples.pick(edit rng, around_both)
  var sides = [around.replace("$", "x"), around.replace("$", deep)]
  rng.shuffle(edit sides)
  "{helpers} fun x -> ({earlier}, {sides[0]} == {sides[1]})".replace("any", "(head [])")
}

test "just the pieces that add a level are blamed, whatever else the types pass through" (
  seed: u64,
) {
  var rng = random.new(seed)
  for _ in 0..20 { check_blame(self_containing(edit rng)) }
}
