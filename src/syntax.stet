// Reads a program as a list of parts, each of which will be given a type.
import ./source { Mistake, Span }
import ./tokens { Token }

// A position in `Program.parts`.
pub type PartId = Size

// An operator with a higher level binds more tightly.
pub table Operator | symbol: Str | level: Int | groups_right: Bool {
  either           | "||"        | 1          | false
  both             | "&&"        | 2          | false
  equals           | "=="        | 3          | false
  less             | "<"         | 3          | false
  greater          | ">"         | 3          | false
  prepend          | "::"        | 4          | true
  join             | "++"        | 4          | true
  plus             | "+"         | 5          | false
  minus            | "-"         | 5          | false
  times            | "*"         | 6          | false
}

pub data Operation { operator: Operator, symbol_span: Span, left: PartId, right: PartId }

// A part that follows a keyword, as in `else 0`. The span covers both.
pub data Clause { span: Span, part: PartId }

// `name` and `parameters` are parts whose form is `new_name`.
pub data Definition {
  is_recursive: Bool,
  name: PartId,
  parameters: List<PartId>,
  value: PartId,
  is_given: Bool,
}

pub type Form =
  | number
  | truth
  | text
  | new_name
  | use(Text)
  | function(parameters: List<PartId>, body: PartId)
  | call(function: PartId, argument: PartId)
  | pair(first: PartId, second: PartId)
  | list(items: List<PartId>)
  | operation(Operation)
  | choice(condition: Clause, if_true: Clause, if_false: Clause)
  | local(Definition, body: PartId)

// A part's span includes any parentheses around it.
pub data Part { form: Form, span: Span }

// Each part comes after the parts inside it.
pub data Program { source: Text, parts: List<Part> } where parts.size > 0

pub fn Program.whole(self) -> PartId { @parts.size - 1 }

pub fn Program.text_of(self, part: PartId) -> Str { @parts[part].span.text_in(@source) }

// Fails with a Mistake.
pub fn parse(source: Str) -> Program {
  var parser = Parser { source, tokens: tokens.split(source) }
  _ = parser.expression()
  if parser.peek().kind != :end { fail parser.unexpected("the end of the program") }
  Program { source, parts: parser.parts }
}

type Parser { source: Str, tokens: List<Token>, position: Size = 0, parts: List<Part> = [] }

fn Parser.expression(edit self, min_level: Int = 0) -> PartId {
  var left = @operand()
  while @next_operator() is some(operator) and operator.level >= min_level {
    symbol_span = @advance()
    right = @expression(if operator.groups_right { operator.level } else { operator.level + 1 })
    left = @add(:operation(Operation { operator, symbol_span, left, right }), @parts[left].span)
  }

  left
}

fn Parser.operand(edit self) -> PartId {
  start = @peek().span
  if @eat("let") { return @add(@local(start), start) }
  if @eat("fun") { return @add(@function(), start) }
  if @is_at("if") {
    return @add(:choice(@clause("if"), @clause("then"), @clause("else")), start)
  }

  var function = @atom() else fail @unexpected("a value")
  while @atom() is some(argument) { function = @add(:call(function, argument), start) }
  function
}

fn Parser.local(edit self, keyword: Span) -> Form {
  is_given = is_below_given(@source, keyword)
  is_recursive = @eat("rec")
  name = @new_name() else fail @unexpected("a name to define")
  parameters = @parameters()
  @skip("=")
  value = @expression()
  @skip("in")
  :local(Definition { is_recursive, name, parameters, value, is_given }, @expression())
}

// Whether a word is the first on its line, and the line above holds only `# given`.
fn is_below_given(source: Str, word: Span) -> Bool {
  earlier = source[..word.start].trim_end()
  if source[earlier.size..word.start].count("\n") != 1 { return false }
  (_, last_line) = earlier.cut_last('\n')
  (last_line else earlier).trim() == "# given"
}

fn Parser.function(edit self) -> Form {
  parameters = @parameters()
  if parameters.is_empty() { fail @unexpected("a parameter's name") }
  @skip("->")
  :function(parameters, @expression())
}

fn Parser.clause(edit self, keyword: Str) -> Clause {
  start = @peek().span
  @skip(keyword)
  part = @expression()
  Clause { span: @span_from(start), part }
}

fn Parser.parameters(edit self) -> List<PartId> {
  var names = List<PartId>()
  while @new_name() is some(name) { names.push(name) }
  names
}

fn Parser.new_name(edit self) -> PartId? {
  if @peek().kind == :name { @add_token(:new_name) } else { none }
}

// Reads something that can be an argument, if one comes next.
fn Parser.atom(edit self) -> PartId? {
  match @peek().kind {
    :number => @add_token(:number)
    :text => @add_token(:text)
    :name => @add_token(:use(@peek().text))
    :fixed if @is_at("true") or @is_at("false") => @add_token(:truth)
    :fixed if @is_at("(") => @parenthesized()
    :fixed if @is_at("[") => @list()
    :fixed | :end => none
  }
}

fn Parser.parenthesized(edit self) -> PartId {
  start = @advance()
  first = @expression()
  if @eat(",") {
    second = @expression()
    @skip(")")
    return @add(:pair(first, second), start)
  }

  @skip(")")
  @parts[first].span = @span_from(start)
  first
}

fn Parser.list(edit self) -> PartId {
  start = @advance()
  var items = List<PartId>()
  while not @eat("]") {
    if not items.is_empty() and not @eat(",") { fail @unexpected("`,` or `]`") }
    items.push(@expression())
  }

  @add(:list(items), start)
}

// Adds a part that begins at `start`, and ends with the last token that was read.
fn Parser.add(edit self, take form: Form, start: Span) -> PartId {
  @parts.push(Part { form, span: @span_from(start) })
  @parts.size - 1
}

fn Parser.add_token(edit self, take form: Form) -> PartId { @add(form, @advance()) }

fn Parser.span_from(self, start: Span) -> Span { start.through(@tokens[@position - 1].span) }

fn Parser.peek(self) -> read Token { @tokens[@position] }

fn Parser.next_operator(self) -> Operator? {
  Operator.all.first_where(operator => @is_at(operator.symbol))
}

fn Parser.is_at(self, word: Str) -> Bool { @peek().text == word }

// Passes the next token, and returns its span.
fn Parser.advance(edit self) -> Span {
  @position += 1
  @tokens[@position - 1].span
}

fn Parser.eat(edit self, word: Str) -> Bool {
  if not @is_at(word) { return false }
  @position += 1
  true
}

fn Parser.skip(edit self, word: Str) {
  if not @eat(word) { fail @unexpected("`{word}`") }
}

fn Parser.unexpected(self, wanted: Str) -> Mistake {
  token = @peek()
  found = if token.kind == :end { "the program ends" } else { "found `{token.text}`" }
  Mistake { span: token.span, message: "Expected {wanted}, but {found}." }
}
