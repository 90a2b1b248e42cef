// A helper for the tests of several modules, which turns what the parser read into a Sample.
import ./samples { Sample }
import ./syntax { Definition, Operation, PartId, Program }

pub fn read_sample(source: Str) -> Sample {
  program = syntax.parse(source)
  sample_of(program, program.whole())
}

fn sample_of(program: Program, part: PartId) -> Sample {
  match program.parts[part].form {
    :number | :truth | :text => :literal(program.text_of(part).trim_chars(ascii_set("()")))
    :new_name => panic("a new name is never an expression")
    :use(name) => :name(name)
    :function(parameters, body) => :function(names(program, parameters), sample_of(program, body))
    :call(callee, argument) => :call(sample_of(program, callee), sample_of(program, argument))
    :pair(first, second) => :pair(sample_of(program, first), sample_of(program, second))
    :list(items) => :list(items.map(item => sample_of(program, item)))
    :operation(Operation { operator, left, right, .. }) =>
      :operation(operator.symbol, sample_of(program, left), sample_of(program, right))
    :choice(condition, yes, no) => :choice(
      sample_of(program, condition.part),
      sample_of(program, yes.part),
      sample_of(program, no.part),
    )
    :local(Definition { is_recursive, name, parameters, value, .. }, body) => :local(
      is_recursive,
      program.text_of(name),
      names(program, parameters),
      sample_of(program, value),
      sample_of(program, body),
    )
  }
}

fn names(program: Program, parts: [PartId]) -> List<Text> {
  parts.map(part => Text(program.text_of(part)))
}
