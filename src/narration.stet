// Says in words what a step did, and which source to light for it.
import extra/tui
import ./demands { DemandId, Rule }
import ./lesson { Lesson }
import ./notation
import ./solver { Equation, Side, Worked }
import ./source { Span }
import ./syntax { Operator, PartId, Program }
import ./types { TypeId }

// Lit source is the cause of a step, or is behind one side of a clash.
pub type Role = cause | side(Side)

// `subject` is the part whose type the lit source makes a demand of.
pub data Light { span: Span, role: Role = :cause, subject: Span? = none }

// A caption that `may_grow` takes the lists' room before it's cut short.
pub data Caption { headline: Text, detail: Text, lights: List<Light> = [], may_grow: Bool = false }

const max_quote_columns = 32

// The types of the settled names share about this many bytes, so that long ones leave room for
// every name.
const settled_size = 400
const min_settled_size = 40

pub fn of_step(lesson: Lesson) -> Caption {
  match lesson.event {
    :start => Caption {
      headline: "Nobody wrote any types here, so we'll work them out.",
      detail: "First each part gets an unknown type. Then we gather the equations that the source demands, and solve them one at a time.",
    }
    :named(part) => Caption {
      headline: "{quote(lesson.program, part)} has some type. Call it {built(lesson, part)}.",
      detail: "Each part gets an unknown of its own, even if its type looks obvious.",
      lights: [Light { span: lesson.program.parts[part].span }],
    }
    :gathered(id) => about(lesson, id, demand_text(lesson, id), reason(lesson, id))
    :solver_step(:worked(id)) => of_equation(lesson, lesson.solver.worked[id])
    :solver_step(:generalized(id)) => of_generalization(lesson, id)
    :solver_step(:copied(id, swaps)) => of_copy(lesson, id, swaps)
    :answer => of_answer(lesson)
  }
}

// Adds what a folded definition did to these names. No other stop tells of it, so this doesn't use
// `listed`, which would leave some out.
pub fn with_settled_names(lesson: Lesson, take caption: Caption, names: [PartId]) -> Caption {
  var settled = names.map(name => {
    cut_at = (settled_size / names.size).clamp(min_settled_size, notation.readable_size)
    "{quote(lesson.program, name)} : {notation.solved(lesson.solver.graph, name, cut_at)}"
  })

  last = settled.pop() else return caption
  all = if settled.is_empty() { last } else { "{settled.join(", ")} and {last}" }
  Caption { ..caption, detail: "{caption.detail}\nWorking it out also made {all}.", may_grow: true }
}

// Describes a part that the user has picked.
pub fn of_part(lesson: Lesson, part: PartId) -> Caption {
  Caption {
    headline: "{quote(lesson.program, part)} : {part_type(lesson, part)}",
    detail: "This is what's known of {built(lesson, part)} at this step.",
    lights: [Light { span: lesson.program.parts[part].span }],
  }
}

fn of_equation(lesson: Lesson, worked: Worked) -> Caption {
  Worked { equation, outcome } = worked
  var left = solved(lesson, equation.left), right = solved(lesson, equation.right)
  conclusion = match outcome {
    :already_true => "That's already true."
    :split => "The shapes match, so what's inside them has to match too."
    :different_shapes | :contains_itself(_) => "That can't be."
    :solved(side, unknown) => {
      // Both sides are now the solution, but one was the unknown when the step began.
      if side == :left { left = built(lesson, unknown) } else { right = built(lesson, unknown) }
      "So {built(lesson, unknown)} becomes {solved(lesson, unknown)} everywhere."
    }
  }

  (written, current) = (equation_text(lesson, equation), "{left} = {right}")
  headline = if written == current { written } else { "{written}   is by now   {current}" }
  about(lesson, equation.demand, headline, "{reason(lesson, equation.demand)}\n{conclusion}")
}

fn of_generalization(lesson: Lesson, id: DemandId) -> Caption {
  name = lesson.solver.demands[id].subject
  general = lesson.solver.general[name].map(unknown => built(lesson, unknown))
  fixed = lesson.solver.unknowns_in([name])
    .difference(lesson.solver.general[name])
    .map(unknown => built(lesson, unknown))

  var sentences = List<Text>()
  if not general.is_empty() {
    sentences.push(
      "Nothing else has a say in {listed(general)}, so any type will do, and each use gets fresh unknowns."
    )
  }

  if not fixed.is_empty() {
    sentences.push(
      "A name from around it has {listed(fixed)} in its type too, so all uses must agree on that."
    )
  }

  if sentences.is_empty() {
    sentences.push("No unknown is left, so every use has just this type.")
  }

  about(
    lesson,
    id,
    "{quote(lesson.program, name)} : {part_type(lesson, name)}",
    sentences.join(" "),
  )
}

fn of_copy(lesson: Lesson, id: DemandId, swaps: [(TypeId, TypeId)]) -> Caption {
  name = quote(lesson.program, lesson.solver.demands[id].subject)
  changes =
    swaps.map(((general, fresh)) => "{built(lesson, fresh)} in place of {built(lesson, general)}")
  about(
    lesson,
    id,
    "This use of {name} gets a fresh copy: {solved(lesson, lesson.solver.right_sides[id])}",
    "It has {listed(changes)}, so whatever it's used for can't affect any other use.",
  )
}

fn of_answer(lesson: Lesson) -> Caption {
  whole = lesson.program.whole()
  left_over = lesson.solver.unknowns_in([whole]).map(unknown => built(lesson, unknown))
  remark = if left_over.is_empty() { "" } else { " Any type will do for {listed(left_over)}." }
  Caption {
    headline: "The program's type is {solved(lesson, whole)}",
    detail: "Every equation holds.{remark}",
  }
}

// A caption that lights the source behind a demand.
fn about(lesson: Lesson, id: DemandId, headline: Str, detail: Str) -> Caption {
  demand = lesson.solver.demands[id]
  subject = lesson.program.parts[demand.subject].span
  Caption { headline, detail, lights: [Light { span: demand.source, subject }] }
}

// Why the language makes this demand.
pub fn reason(lesson: Lesson, id: DemandId) -> Text {
  demand = lesson.solver.demands[id]
  it = quote(lesson.program, demand.subject)
  match demand.rule {
    :number => "{it} is a number."
    :truth => "{it} is a truth value."
    :text => "{it} is a text."
    :built_in => "{it} is built in, and each use gets its own copy of its type."
    :parameter_use => "{it} is a parameter, which has one type wherever it's used."
    :recursive_use => "{it} is still being defined, so it has just one type in here."
    :definition_use => "This use of {it} gets its type from the definition."
    :function => "A function's type leads from its parameters to its body."
    :call => "{it} is called, so it has to take the argument and give the result."
    :pair => "A pair's type is made of its two halves' types."
    :empty_list => "An empty list could be a list of anything."
    :first_item => "A list's type comes from its first item."
    :later_item => "{it} has to have the same type as the list's first item."
    :operand(:equals) => "`==` needs the same type on both sides."
    :operand(:prepend) => "`::` needs a list of whatever it puts in front."
    :operand(operator) =>
      "`{operator.symbol}` needs {it} to be {built(lesson, lesson.solver.right_sides[id])}."
    :result(:prepend) => "`::` gives a list of whatever it puts in front."
    :result(operator) => "`{operator.symbol}` gives {built(lesson, lesson.solver.right_sides[id])}."
    :condition => "`if` needs its condition {it} to be Bool."
    :branch => "Each branch has the type of the whole `if`."
    :definition => "{it} has the type of what it's defined as."
    :generalization(_) => "Once the equations inside {it} are solved, we'll see how general it is."
    :local => "A `let` has the type of what follows its `in`."
  }
}

// A demand as it's listed among the equations.
pub fn demand_text(lesson: Lesson, id: DemandId) -> Text {
  demand = lesson.solver.demands[id]
  subject = built(lesson, demand.subject)
  match demand.need {
    :equal(_) => "{subject} = {built(lesson, lesson.solver.right_sides[id])}"
    :general_except(_) => "generalize {subject}"
    :copy_of(name) => match lesson.solver.right_sides.get(id) {
      some(right) => "{subject} = {built(lesson, right)}"
      none => "{subject} = a copy of {built(lesson, name)}"
    }
  }
}

pub fn equation_text(lesson: Lesson, equation: Equation) -> Text {
  "{built(lesson, equation.left)} = {built(lesson, equation.right)}"
}

pub fn part_type(lesson: Lesson, part: PartId) -> Text {
  if lesson.solver.general.get(part) is some(general) and not general.is_empty() {
    return "{solved(lesson, part)}, for any {listed(general.map(unknown => built(lesson, unknown)))}"
  }

  solved(lesson, part)
}

pub fn quote(program: Program, part: PartId) -> Text {
  "`{snippet(program, program.parts[part].span)}`"
}

// Some source on one short line.
pub fn snippet(program: Program, span: Span) -> Text {
  (line, rest) = span.text_in(program.source).cut('\n')
  tui.truncate(if rest is none { line } else { "{line.trim_end()} …" }, max_quote_columns)
}

// Such as "a, b and c". A long list ends with how many more there are.
pub fn listed(items: [Text]) -> Text {
  match items {
    [] => ""
    [only] => only
    [first, second, third, _, _, _, ..] => "{first}, {second}, {third} and {items.size - 3} more"
    else => "{items[..items.size - 1].join(", ")} and {items[items.size - 1]}"
  }
}

fn built(lesson: Lesson, id: TypeId) -> Text { notation.as_built(lesson.solver.graph, id) }
fn solved(lesson: Lesson, id: TypeId) -> Text { notation.solved(lesson.solver.graph, id) }
