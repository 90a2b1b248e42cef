// List recursions as a course would set them, and the slips that students make in them.
import random
import ./reading { read_sample }
import ./samples { Sample }

// Each program as it should be written, and its type.
pub const solutions = [
  ("let rec len xs = if empty xs then 0 else 1 + len (tail xs) in len", "[a] -> Int"),
  ("let rec sum xs = if empty xs then 0 else head xs + sum (tail xs) in sum [1, 2]", "Int"),
  ("let rec last xs = if empty (tail xs) then head xs else last (tail xs) in last", "[a] -> a"),
  (
    "let rec has x xs = not (empty xs) && (x == head xs || has x (tail xs)) in has",
    "a -> [a] -> Bool",
  ),
  (
    "let rec take n xs = if n < 1 || empty xs then [] else head xs :: take (n - 1) (tail xs) in take",
    "Int -> [a] -> [a]",
  ),
  (
    "let rec rev xs done = if empty xs then done else rev (tail xs) (head xs :: done) in rev",
    "[a] -> [a] -> [a]",
  ),
  (
    """
      let rec map f xs = if empty xs then [] else f (head xs) :: map f (tail xs) in
      fun rows -> map (map fst) rows
      """,
    "[[(a, b)]] -> [[a]]",
  ),
  (
    """
      let rec keep p xs =
        if empty xs then [] else
        let rest = keep p (tail xs) in
        if p (head xs) then head xs :: rest else rest
      in keep
      """,
    "(a -> Bool) -> [a] -> [a]",
  ),
  (
    """
      let rec append xs ys = if empty xs then ys else head xs :: append (tail xs) ys in
      let rec rev xs = if empty xs then [] else append (rev (tail xs)) [head xs] in
      rev
      """,
    "[a] -> [a]",
  ),
  (
    """
      let rec fold f z xs = if empty xs then z else f (head xs) (fold f z (tail xs)) in
      let append xs ys = fold (fun x rest -> x :: rest) ys xs in
      (fold append [], fold (fun word line -> word ++ line) "" ["a"])
      """,
    "([[a]] -> [a], Text)",
  ),
  (
    """
      let rec zip xs ys =
        if empty xs || empty ys then [] else (head xs, head ys) :: zip (tail xs) (tail ys)
      in zip
      """,
    "[a] -> [b] -> [(a, b)]",
  ),
  (
    """
      let rec unzip ps =
        if empty ps then ([], []) else
        let rest = unzip (tail ps) in
        (fst (head ps) :: fst rest, snd (head ps) :: snd rest)
      in unzip
      """,
    "[(a, b)] -> ([a], [b])",
  ),
  (
    """
      let sort before =
        let rec insert x xs =
          if empty xs then [x] else
          if before x (head xs) then x :: xs else head xs :: insert x (tail xs) in
        let rec go xs = if empty xs then [] else insert (head xs) (go (tail xs)) in
        go
      in sort
      """,
    "(a -> a -> Bool) -> [a] -> [a]",
  ),
  (
    """
      let rec find key rows other =
        if empty rows then other else
        if fst (head rows) == key then snd (head rows) else find key (tail rows) other
      in (find 1 [(1, "one")] "", find)
      """,
    "(Text, a -> [(a, b)] -> b -> b)",
  ),
]

// Every program that's one slip away from an exercise.
pub fn with_one_slip() -> List<Sample> {
  solutions.flat_map(((source, _)) => slips(read_sample(source), []))
}

// An exercise with up to three slips.
pub fn with_slips(edit rng: random.Rng) -> Sample {
  var sample = read_sample(solutions[rng.below(solutions.size)].0)
  for _ in 0..rng.between(1, 3) {
    choices = slips(sample, [])
    sample = choices[rng.below(choices.size)]
  }

  sample
}

// Each way to make one slip, here or further in. `scope` has the names that could be mixed up.
fn slips(sample: Sample, scope: [Text]) -> List<Sample> {
  slips_here(sample, scope) + match sample {
    :literal(_) | :name(_) => List<Sample>()
    :function(parameters, body) =>
      slips(body, scope + parameters).map(wrong => Sample.function(parameters, wrong))
    :call(callee, argument) => slips(callee, scope).map(wrong => Sample.call(wrong, argument))
      + slips(argument, scope).map(wrong => Sample.call(callee, wrong))
    :pair(first, second) => slips(first, scope).map(wrong => Sample.pair(wrong, second))
      + slips(second, scope).map(wrong => Sample.pair(first, wrong))
    :list([]) => List<Sample>()
    :list(items) => slips(items[0], scope).map(wrong => Sample.list([wrong] + items[1..]))
    :operation(symbol, left, right) => slips(left, scope)
        .map(wrong => Sample.operation(symbol, wrong, right))
      + slips(right, scope).map(wrong => Sample.operation(symbol, left, wrong))
    :choice(condition, yes, no) => slips(condition, scope)
        .map(wrong => Sample.choice(wrong, yes, no))
      + slips(yes, scope).map(wrong => Sample.choice(condition, wrong, no))
      + slips(no, scope).map(wrong => Sample.choice(condition, yes, wrong))
    :local(is_recursive, name, parameters, value, body) => {
      inside = if is_recursive { scope + [name] + parameters } else { scope + parameters }
      slips(value, inside).map(wrong => Sample.local(is_recursive, name, parameters, wrong, body))
        + slips(body, scope + [name])
          .map(wrong => Sample.local(is_recursive, name, parameters, value, wrong))
    }
  }
}

fn slips_here(sample: Sample, scope: [Text]) -> List<Sample> {
  match sample {
    :name("head") => [:name("tail")]
    :name("tail") => [:name("head")]
    :name("fst") => [:name("snd")]
    :name("snd") => [:name("fst")]
    // The wrong name, or an item and a list are confused.
    :name(name) if scope.has(name) => scope
        .filter(other => other != name)
        .map(other => Sample.name(other))
      + [Sample.list([sample]), Sample.call(:name("head"), sample)]
    :literal(_) => [:list([])]
    :list([]) => [:literal("0"), :list([sample])]
    :list([only]) => [only]
    :call(callee, argument) => call_slips(callee, argument) + [Sample.list([sample])]
    :pair(first, second) => [:pair(second, first), :list([first, second])]
    :operation("::", left, right) => [
      :operation("::", right, left),
      :operation("++", left, right),
      :list([left, right]),
    ]
    :operation(_, left, right) => [:operation("::", left, right)]
    else => []
  }
}

// The argument or the function is left out, or so are the parentheses in `f (g x)`. Two arguments
// are swapped, or are written as `f (x, y)`.
fn call_slips(callee: Sample, argument: Sample) -> List<Sample> {
  var found: List<Sample> = [callee, argument]
  if argument is :call(inner, last) { found.push(:call(:call(callee, inner), last)) }
  if callee is :call(function, first) {
    found.push(:call(:call(function, argument), first))
    found.push(:call(function, :pair(first, argument)))
  }

  found
}
