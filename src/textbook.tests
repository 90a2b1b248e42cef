// Milner's algorithm as a textbook gives it, on plain trees. It's the model for the solver, so it
// must share nothing with the real code.
import ./samples { Sample }

type Term = variable(Int) | named(Text, List<Term>)
type Scheme { name: Text, quantified: List<Int> = [], term: Term }
type NoType {}
type Model { substitution: Map<Int, Term> = Map(), count: Int = 0 }

const int = Term.named("Int", [])
const bool = Term.named("Bool", [])
const text = Term.named("Text", [])

fn arrow(from: Term, to: Term) -> Term { :named("->", [from, to]) }
fn pair(first: Term, second: Term) -> Term { :named(",", [first, second]) }
fn list(item: Term) -> Term { :named("[]", [item]) }

// The most general type, with its variables lettered in order, or none if there's no type.
pub fn principal_type(sample: Sample) -> Text? {
  var model = Model {}
  inferred = model.infer(sample, []) catch _ { return none }
  term = model.apply(inferred)
  written(term, Set.of(variables(term)).keys())
}

fn written(term: Term, order: [Int]) -> Text {
  match term {
    :variable(number) => "{Char(u8('a' + (order.find(number) else panic("it's listed"))))}"
    :named("->", [from, to]) if from is :named("->", _) =>
      "({written(from, order)}) -> {written(to, order)}"
    :named("->", [from, to]) => "{written(from, order)} -> {written(to, order)}"
    :named(",", [first, second]) => "({written(first, order)}, {written(second, order)})"
    :named("[]", [item]) => "[{written(item, order)}]"
    :named(name, _) => name
  }
}

fn variables(term: Term) -> List<Int> {
  match term {
    :variable(number) => [number]
    :named(_, terms) => terms.flat_map(each => variables(each))
  }
}

fn replaced(term: Term, by: Map<Int, Term>) -> Term {
  match term {
    :variable(number) => by.get(number) else term
    :named(name, terms) => :named(name, terms.map(each => replaced(each, by)))
  }
}

fn Model.apply(self, term: Term) -> Term { replaced(term, @substitution) }

fn Model.fresh(edit self) -> Term {
  @count += 1
  :variable(@count)
}

fn Model.unify(edit self, one: Term, other: Term) {
  match (@apply(one), @apply(other)) {
    (left, right) if left == right => {}
    (:variable(number), term) | (term, :variable(number)) => {
      if variables(term).has(number) { fail NoType {} }
      single = Map.of_pairs([(number, term)])
      @substitution = Map.of_pairs(@substitution.map((key, each) => (key, replaced(each, single))))
      @substitution[number] = term
    }
    (:named(left, lefts), :named(right, rights)) => {
      if left != right { fail NoType {} }
      for index, each in lefts { @unify(each, rights[index]) }
    }
  }
}

fn Model.built_in(edit self, name: Str) -> Term {
  (a, b) = (@fresh(), @fresh())
  match name {
    "fst" => arrow(pair(a, b), a)
    "snd" => arrow(pair(a, b), b)
    "head" => arrow(list(a), a)
    "tail" => arrow(list(a), list(a))
    "empty" => arrow(list(a), bool)
    "not" => arrow(bool, bool)
    "+" | "-" | "*" => arrow(int, arrow(int, int))
    "<" | ">" => arrow(int, arrow(int, bool))
    "&&" | "||" => arrow(bool, arrow(bool, bool))
    "++" => arrow(text, arrow(text, text))
    "==" => arrow(a, arrow(a, bool))
    "::" => arrow(a, arrow(list(a), list(a)))
    "if" => arrow(bool, arrow(a, arrow(a, a)))
    "," => arrow(a, arrow(b, pair(a, b)))
    else => panic("{name} isn't built in")
  }
}

fn Model.infer(edit self, sample: Sample, scope: [Scheme]) -> Term {
  match sample {
    :literal(word) if word[0].is_digit() => int
    :literal("true") => bool
    :literal(_) => text
    :name(name) => {
      scheme = scope.last_where(each => each.name == name) else return @built_in(name)
      replaced(scheme.term, Map.of(scheme.quantified, number => (number, @fresh())))
    }
    :function([], body) => @infer(body, scope)
    :function(parameters, body) => {
      term = @fresh()
      inner = scope + [Scheme { name: parameters[0], term }]
      arrow(term, @infer(:function(parameters[1..], body), inner))
    }
    :call(callee, argument) => @call(callee, [argument], scope)
    :pair(first, second) => @call(:name(","), [first, second], scope)
    :list([]) => list(@fresh())
    :list(items) => @call(:name("::"), [items[0], :list(items[1..])], scope)
    :operation(symbol, left, right) => @call(:name(symbol), [left, right], scope)
    :choice(condition, yes, no) => @call(:name("if"), [condition, yes, no], scope)
    :local(is_recursive, name, parameters, value, body) => {
      own = @fresh()
      inner = if is_recursive { scope + [Scheme { name, term: own }] } else { copy scope }
      @unify(own, @infer(:function(parameters, value), inner))
      term = @apply(own)
      free = scope.flat_map(
        each => variables(@apply(each.term)).filter(number => not each.quantified.has(number))
      )
      quantified = variables(term).filter(number => not free.has(number))
      @infer(body, scope + [Scheme { name, quantified, term }])
    }
  }
}

fn Model.call(edit self, callee: Sample, arguments: [Sample], scope: [Scheme]) -> Term {
  var term = @infer(callee, scope)
  for argument in arguments {
    answer = @fresh()
    @unify(term, arrow(@infer(argument, scope), answer))
    term = answer
  }

  term
}
