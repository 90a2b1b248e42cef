// Makes up programs for the tests of several modules. It shares nothing with the real code.
import random

pub type Sample =
  | literal(Text)
  | name(Text)
  | function(List<Text>, Sample)
  | call(Sample, Sample)
  | pair(Sample, Sample)
  | list(List<Sample>)
  | operation(Text, Sample, Sample)
  | choice(Sample, Sample, Sample)
  | local(is_recursive: Bool, name: Text, parameters: List<Text>, value: Sample, body: Sample)

// With so few names, one often hides another.
const names: List<Text> = ["a", "b", "c", "d", "e", "f"]
const built_ins: List<Text> = ["fst", "snd", "head", "tail", "empty", "not"]
const literals: List<Text> = ["1", "true", "\"s\""]

const operators: List<Text> = [
  "==", "==", "==", "::", "::", "+", "-", "*", "<", ">", "++", "&&", "||",
]

// Most leaves are names, since programs full of literals clash at once and for shallow reasons.
pub fn sample(edit rng: random.Rng) -> Sample {
  depth = rng.between(1, 4)
  if rng.chance(0.5) { local(edit rng, depth, []) } else { function(edit rng, depth, []) }
}

fn expression(edit rng: random.Rng, depth: Int, scope: [Text]) -> Sample {
  if depth == 0 { return leaf(edit rng, scope) }
  below = depth - 1
  match rng.below(16) {
    0..=2 => leaf(edit rng, scope)
    3..=4 => function(edit rng, below, scope)
    5..=7 => :call(leaf(edit rng, scope), expression(edit rng, below, scope))
    8 => :call(expression(edit rng, below, scope), expression(edit rng, below, scope))
    9..=10 => :pair(expression(edit rng, below, scope), expression(edit rng, below, scope))
    11 => :list(List.filled_by(rng.below(4), _ => expression(edit rng, below, scope)))
    12 => :operation(
      pick(edit rng, operators),
      expression(edit rng, below, scope),
      expression(edit rng, below, scope),
    )
    13 => :choice(
      leaf(edit rng, scope),
      expression(edit rng, below, scope),
      expression(edit rng, below, scope),
    )
    else => local(edit rng, below, scope)
  }
}

fn leaf(edit rng: random.Rng, scope: [Text]) -> Sample {
  if scope.is_empty() or rng.chance(0.12) { return :literal(pick(edit rng, literals)) }
  :name(if rng.chance(0.1) { pick(edit rng, built_ins) } else { pick(edit rng, scope) })
}

fn function(edit rng: random.Rng, depth: Int, scope: [Text]) -> Sample {
  parameters = List.filled_by(rng.between(1, 3), _ => pick(edit rng, names))
  :function(parameters, expression(edit rng, depth, scope + parameters))
}

fn local(edit rng: random.Rng, depth: Int, scope: [Text]) -> Sample {
  is_recursive = rng.chance(0.2)
  name = pick(edit rng, names)
  parameters = List.filled_by(rng.below(3), _ => pick(edit rng, names))
  around = if is_recursive { scope + [name] } else { copy scope }
  value = expression(edit rng, depth, around + parameters)
  :local(is_recursive, name, parameters, value, expression(edit rng, depth, scope + [name]))
}

pub fn pick(edit rng: random.Rng, words: [Text]) -> Text { words[rng.below(words.size)] }

pub fn Sample.source(self) -> Text {
  match self {
    :literal(word) | :name(word) => word
    :function(parameters, body) => "(fun {parameters.join(" ")} -> {body.source()})"
    :call(callee, argument) => "({callee.source()} {argument.source()})"
    :pair(first, second) => "({first.source()}, {second.source()})"
    :list(items) => "[{items.map(item => item.source()).join(", ")}]"
    :operation(symbol, left, right) => "({left.source()} {symbol} {right.source()})"
    :choice(condition, yes, no) =>
      "(if {condition.source()} then {yes.source()} else {no.source()})"
    :local(is_recursive, name, parameters, value, body) => {
      keyword = if is_recursive { "let rec" } else { "let" }
      "({keyword} {name} {parameters.join(" ")} = {value.source()} in\n{body.source()})"
    }
  }
}

// The operators as README.md lists them, loosest first.
const levels: List<List<Text>> = [["||"], ["&&"], ["==", "<", ">"], ["::", "++"], ["+", "-"], ["*"]]

// Writes the program as a person would, with only the parentheses that it needs.
pub fn Sample.natural_source(self) -> Text { @written(0, is_last: true) }

// Anything looser than `level` needs parentheses here. So does a form that runs on to the right,
// such as `fun`, unless it's the last thing in its expression.
fn Sample.written(self, level: Int, is_last: Bool) -> Text {
  (call_level, argument_level) = (levels.size, levels.size + 1)
  runs_on = self is :function(..) | :choice(..) | :local(..)
  if runs_on and not is_last { return "({@natural_source()})" }

  match self {
    :literal(word) | :name(word) => word
    :function(parameters, body) => "fun {parameters.join(" ")} -> {body.natural_source()}"
    :call(..) if level > call_level => "({@natural_source()})"
    :call(callee, argument) =>
      "{callee.written(call_level, false)} {argument.written(argument_level, false)}"
    :pair(first, second) => "({first.natural_source()}, {second.natural_source()})"
    :list(items) => "[{items.map(item => item.natural_source()).join(", ")}]"
    :operation(symbol, left, right) => {
      own = levels.find_where(symbols => symbols.has(symbol)) else panic("it's an operator")
      if level > own { return "({@natural_source()})" }
      (left_level, right_level) = if symbol is "::" | "++" {
        (own + 1, own)
      } else {
        (own, own + 1)
      }

      "{left.written(left_level, false)} {symbol} {right.written(right_level, is_last)}"
    }
    :choice(condition, yes, no) =>
      "if {condition.natural_source()} then {yes.natural_source()} else {no.natural_source()}"
    :local(is_recursive, name, parameters, value, body) => {
      keyword = if is_recursive { "let rec" } else { "let" }
      defined = ([name] + parameters).join(" ")
      "{keyword} {defined} = {value.natural_source()} in\n{body.natural_source()}"
    }
  }
}

// A deeper tree than `sample` makes, with many more operators. It seldom has a type.
pub fn deep_sample(edit rng: random.Rng, depth: Int = 3) -> Sample {
  if depth == 0 or rng.chance(0.2) { return expression(edit rng, rng.below(4), names) }
  :operation(
    pick(edit rng, operators),
    deep_sample(edit rng, depth - 1),
    deep_sample(edit rng, depth - 1),
  )
}

// General functions as a course would define them, each as its name and the rest of its definition.
const toolbox = [
  ("wrap", "a = [a]"),
  ("always", "a b = a"),
  ("same", "a b = a == b"),
  ("cons", "a b = a :: b"),
  ("both", "a = (a, a)"),
  ("swap", "p = (snd p, fst p)"),
  ("zip", "xs ys = [(head xs, head ys)]"),
  ("apply", "f a = f a"),
  ("pipe", "a f = f a"),
  ("flip", "f a b = f b a"),
  ("compose", "f g a = f (g a)"),
  ("twice", "f a = f (f a)"),
  ("curry", "f a b = f (a, b)"),
  ("map", "f xs = [f (head xs)]"),
  ("fold", "f z xs = if empty xs then z else f (head xs) z"),
  ("split", "f xs = f (tail xs) (head xs)"),
]

// The source of every program that defines two of those, and passes one to the other or compares
// them.
pub fn combinations() -> List<Text> {
  var sources = List<Text>()
  for (one, first) in toolbox {
    for (other, second) in toolbox {
      for use in ["F G", "F x G", "F G x x", "F (G x) x", "F == G", "F x == G", "x == F (G x)"] {
        body = use.replace("F", one).replace("G", other)
        sources.push("let {one} {first} in let {other} {second} in fun x -> {body}")
      }
    }
  }

  sources
}
