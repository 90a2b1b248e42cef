// Gathers the equations that a program's source demands of its parts' types.
import ./source { Mistake, Span }
import ./syntax { Clause, Definition, Operation, Operator, PartId, Program }
import ./types { Kind }

// A type, written in terms of the types of parts. A `blank` stands for a fresh unknown, which is
// the same one wherever its letter appears in the pattern.
pub type Pattern = part(PartId) | blank(Char) | shape(Kind, List<Pattern>)

const int = Pattern.shape(:int, [])
const bool = Pattern.shape(:bool, [])
const text = Pattern.shape(:text, [])

fn list_of(take item: Pattern) -> Pattern { :shape(:list, [item]) }
fn pair_of(take first: Pattern, take second: Pattern) -> Pattern { :shape(:pair, [first, second]) }
fn arrow(take from: Pattern, take to: Pattern) -> Pattern { :shape(:function, [from, to]) }

// The functions that every program can use.
table signature(name: Str) -> Pattern? {
  "fst"   => arrow(pair_of(:blank('a'), :blank('b')), :blank('a'))
  "snd"   => arrow(pair_of(:blank('a'), :blank('b')), :blank('b'))
  "head"  => arrow(list_of(:blank('a')), :blank('a'))
  "tail"  => arrow(list_of(:blank('a')), list_of(:blank('a')))
  "empty" => arrow(list_of(:blank('a')), bool)
  "not"   => arrow(bool, bool)
  else    => none
}

// The rule of the language that makes a demand.
pub type Rule =
  | number
  | truth
  | text
  | built_in
  | parameter_use
  | recursive_use
  | definition_use
  | function
  | call
  | pair
  | empty_list
  | first_item
  | later_item
  | operand(Operator)
  | result(Operator)
  | condition
  | branch
  | definition
  | generalization(has_parameters: Bool)
  | local

pub type Need =
  // The subject's type equals this.
  | equal(Pattern)
  // The subject's type is a fresh copy of the type of this defined name.
  | copy_of(PartId)
  // The subject is a defined name, whose equations all come earlier. Its type becomes general in
  // each unknown that isn't in the type of one of these names from around it.
  | general_except(List<PartId>)

// `source` is the piece of the program that makes the demand.
pub data Demand { rule: Rule, source: Span, subject: PartId, need: Need }

// A position in the list that `gather` returns.
pub type DemandId = Size

// Returns the demands in the order in which to solve them, which is from the inside out. Fails with
// a Mistake at a name that isn't defined.
pub fn gather(program: Program) -> List<Demand> {
  var gatherer = Gatherer { program }
  gatherer.visit(program.whole())
  gatherer.demands
}

// `use_rule` is the rule for a use of the name.
type Binding { name: Text, part: PartId, use_rule: Rule }

type Gatherer { program: read Program, scope: List<Binding> = [], demands: List<Demand> = [] }
  // A name is only in scope for as long as it should be, and no `let` in that scope makes the type
  // of a parameter general, or of a name that's still being defined.
  claim every method except [bind] {
    if succeeds {
      @scope == old @scope and (old @demands).is_prefix_of(@demands) and every binding in @scope {
        binding.use_rule == :definition_use
          or stays_fixed(binding.part, @demands, old @demands.size)
      }
    }
  }

// Whether each definition among the demands from `first` on leaves this name's unknowns alone.
spec fn stays_fixed(name: PartId, demands: [Demand], first: Int) -> Bool {
  every id, demand in demands {
    if id >= first and demand.need is :general_except(fixed) { fixed.has(name) }
  }
}

fn Gatherer.visit(edit self, part: PartId) {
  match @program.parts[part].form {
    :number => @define(:number, part, int)
    :truth => @define(:truth, part, bool)
    :text => @define(:text, part, text)
    :new_name => panic("a new name is never an expression")
    :use(name) => @use(part, name)
    :function(parameters, body) => @define(:function, part, @function(parameters, body))
    :call(function, argument) => {
      @visit(function)
      @visit(argument)
      @equate(:call, @span(part), function, arrow(:part(argument), :part(part)))
    }
    :pair(first, second) => {
      @visit(first)
      @visit(second)
      @define(:pair, part, pair_of(:part(first), :part(second)))
    }
    :list(items) => @list(part, items)
    :operation(operation) => @operation(part, operation)
    :choice(condition, if_true, if_false) => {
      @clause(:condition, condition, bool)
      @clause(:branch, if_true, :part(part))
      @clause(:branch, if_false, :part(part))
    }
    :local(definition, body) => @local(part, definition, body)
  }
}

fn Gatherer.use(edit self, part: PartId, name: Str) {
  // Every use of a finished definition asks for a copy, and no use of another name does.
  claim if (old @scope).last_where(each => each.name == name) is some(nearest) {
    succeeds
      and @demands.size == old @demands.size + 1
      and @demands.last() is some(demand)
      and demand.subject == part
      and match demand.need {
        :copy_of(copied) => copied == nearest.part and nearest.use_rule == :definition_use
        :equal(:part(same)) => same == nearest.part and nearest.use_rule != :definition_use
        else => false
      }
  }

  binding = @scope.last_where(each => each.name == name) else {
    pattern = signature(name)
      else fail Mistake { span: @span(part), message: "`{name}` isn't defined here." }
    return @define(:built_in, part, pattern)
  }

  need: Need = if binding.use_rule == :definition_use {
    :copy_of(binding.part)
  } else {
    :equal(:part(binding.part))
  }

  @demands.push(Demand { rule: binding.use_rule, source: @span(part), subject: part, need })
}

// Visits the body, and returns the function's type. With no parameters, that's the body's type.
fn Gatherer.function(edit self, parameters: [PartId], body: PartId) -> Pattern {
  claim if succeeds {
    every parameter in parameters { stays_fixed(parameter, @demands, old @demands.size) }
  }

  outer_size = @scope.size
  for parameter in parameters { @bind(parameter, :parameter_use) }
  @visit(body)
  @scope.truncate(outer_size)

  var pattern = Pattern.part(body)
  for parameter in reverse parameters { pattern = arrow(:part(parameter), pattern) }
  pattern
}

fn Gatherer.list(edit self, part: PartId, items: [PartId]) {
  [first, ..] = items else return @define(:empty_list, part, list_of(:blank('a')))
  for item in items { @visit(item) }
  @define(:first_item, part, list_of(:part(first)))
  for item in items[1..] { @equate(:later_item, @span(part), item, :part(first)) }
}

fn Gatherer.operation(edit self, part: PartId, operation: Operation) {
  Operation { operator, symbol_span, left, right } = operation
  @visit(left)
  @visit(right)
  (left_type, right_type, result_type) = operator_types(operator, left)
  if left_type is some(pattern) { @equate(:operand(operator), symbol_span, left, pattern) }
  @equate(:operand(operator), symbol_span, right, right_type)
  @equate(:result(operator), symbol_span, part, result_type)
}

// The types of an operator's left side, if it cares, its right side and its result.
fn operator_types(operator: Operator, left: PartId) -> (Pattern?, Pattern, Pattern) {
  match operator {
    :plus | :minus | :times => (int, int, int)
    :less | :greater => (int, int, bool)
    :either | :both => (bool, bool, bool)
    :join => (text, text, text)
    :equals => (none, :part(left), bool)
    :prepend => (none, list_of(:part(left)), list_of(:part(left)))
  }
}

fn Gatherer.clause(edit self, rule: Rule, clause: Clause, take pattern: Pattern) {
  @visit(clause.part)
  @equate(rule, clause.span, clause.part, pattern)
}

fn Gatherer.local(edit self, part: PartId, definition: Definition, body: PartId) {
  Definition { is_recursive, name, parameters, value, .. } = definition
  outer_size = @scope.size
  if is_recursive { @bind(name, :recursive_use) }
  pattern = @function(parameters, value)
  @scope.truncate(outer_size)

  source = @span(name).through(@span(value))
  @equate(:definition, source, name, pattern)

  // A name that's hidden by a later one counts too, since its type is still being worked out.
  fixed = @scope.filter(each => each.use_rule != :definition_use).map(each => each.part)
  @demands.push(Demand {
    rule: :generalization(not parameters.is_empty()),
    source,
    subject: name,
    need: :general_except(fixed),
  })

  @bind(name, :definition_use)
  @visit(body)
  @scope.truncate(outer_size)
  @define(:local, part, :part(body))
}

fn Gatherer.bind(edit self, part: PartId, use_rule: Rule) {
  @scope.push(Binding { name: @program.text_of(part), part, use_rule })
}

// Adds a demand that a part makes of its own type.
fn Gatherer.define(edit self, rule: Rule, part: PartId, take pattern: Pattern) {
  @equate(rule, @span(part), part, pattern)
}

fn Gatherer.equate(edit self, rule: Rule, source: Span, subject: PartId, take pattern: Pattern) {
  @demands.push(Demand { rule, source, subject, need: :equal(pattern) })
}

fn Gatherer.span(self, part: PartId) -> Span { @program.parts[part].span }
