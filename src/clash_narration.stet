// Says in words why two types clash, as a whole and link by link.
import ./chains { Chain, Link }
import ./demands { Rule }
import ./lesson { Lesson }
import ./narration { Caption, Light, listed, quote }
import ./notation
import ./solver { Side }
import ./source { Span }

// Names and lights the source that demanded each type.
pub fn of_clash(lesson: Lesson, both: [Chain; 2]) -> Caption {
  proved require lesson.chains == both

  // Of two shapes, each is lit at source whose own rule demands it.
  claim every side in Side.all {
    if both[Int(side)].head is :shape(kind) {
      origin = both[Int(side)].origin()
      result.lights.size == 2
        and result.lights[Int(side)].role == :side(side)
        and chains.demands_shape(lesson.solver, origin, kind)
        and origin.demand is some(id)
        and result.lights[Int(side)].span == lesson.solver.demands[id].source
    }
  }

  // If a type would contain itself, the blamed pieces are lit, and then where its unknown comes
  // from.
  claim if both[0].head is :unknown(_) {
    blamed = both[0].wrappers + both[1].wrappers
    blamed.size > 0
      and result.lights.size == blamed.size + 1
      and every index, piece in blamed { result.lights[index].span == piece }
      and any chain in both {
        chain.wrappers.is_empty()
          and is_source_of(lesson, chain.origin(), result.lights[blamed.size].span)
      }
  }

  [left, right] = both
  subject = quote(lesson.program, left.links[0].place.part)
  headline = "{subject} can't be both {finding(left, 0)} and {finding(right, 0)}"
  if left.head is :shape(_) {
    (one, other) = (source_of(lesson, left.origin()), source_of(lesson, right.origin()))
    return Caption {
      headline,
      detail: "{conclusion(left)} is demanded by {cite(lesson, one)}.\n"
        + "{conclusion(right)} is demanded by {cite(lesson, other)}.",
      lights: [Light { span: one, role: :side(:left) }, Light { span: other, role: :side(:right) }],
    }
  }

  (bare, wrapped) = if left.wrappers.is_empty() {
    (Side.left, Side.right)
  } else {
    (Side.right, Side.left)
  }

  unknown = conclusion(left)
  origin = source_of(lesson, both[Int(bare)].origin())
  wrappers = both[Int(wrapped)].wrappers
  cited = listed(wrappers.map(span => cite(lesson, span)))
  Caption {
    headline,
    detail: "{unknown} would have to contain itself, and no type can.\n"
      + "It comes from {cite(lesson, origin)}, and is put inside a larger type by {cited}.",
    lights: wrappers.map(span => Light { span, role: :side(wrapped) })
      + [Light { span: origin, role: :side(bare) }],
  }
}

spec fn is_source_of(lesson: Lesson, link: Link, span: Span) -> Bool {
  match link.demand {
    some(id) => lesson.solver.demands.get(id) is some(demand) and demand.source == span
    none => lesson.program.parts.get(link.place.part) is some(part) and part.span == span
  }
}

// Explains one link, and lights the source behind it.
pub fn of_link(lesson: Lesson, side: Side, chain: Chain, index: Size) -> Caption {
  claim if chain.links[index].demand is some(id) {
    result.lights is [light] and light.span == lesson.solver.demands[id].source
  }

  link = chain.links[index]
  headline = "Why is {quote(lesson.program, link.place.part)} : {finding(chain, index)}?"
  because = match link.demand {
    some(id) =>
      "{narration.reason(lesson, id)} (Equation {id + 1}: {narration.demand_text(lesson, id)})"
    none => "That's the unknown that it was given at the start."
  }

  next = match chain.links.get(index + 1) {
    some(earlier) => {
      part = cite(lesson, lesson.program.parts[earlier.place.part].span)
      "And {part} is {finding(chain, index + 1)}."
    }
    none => "This is where {conclusion(chain)} comes from."
  }

  subject = lesson.program.parts[link.place.part].span
  Caption {
    headline,
    detail: "{because}\n{next}",
    lights: [Light { span: source_of(lesson, link), role: :side(side), subject }],
  }
}

// What a link says about its part's type.
pub fn finding(chain: Chain, index: Size) -> Text {
  notation.with_blanks(chain.links[index].place.position, chain.head)
}

// The type that a chain is about.
pub fn conclusion(chain: Chain) -> Text { notation.with_blanks([], chain.head) }

// A few words for a link's reason, to go beside it.
pub fn label(lesson: Lesson, link: Link) -> Str {
  id = link.demand else return "its own unknown"
  rule_label(lesson.solver.demands[id].rule)
}

table rule_label(rule: Rule) -> Str {
  :number                                 => "a number"
  :truth                                  => "a truth value"
  :text                                   => "a text"
  :built_in                               => "built in"
  :parameter_use                          => "same parameter"
  :recursive_use                          => "same name"
  :definition_use                         => "a use"
  :function                               => "a function"
  :call                                   => "a call"
  :pair                                   => "a pair"
  :empty_list or :first_item              => "a list"
  :later_item                             => "same list"
  :operand(operator) or :result(operator) => operator.symbol
  :condition                              => "a condition"
  :branch                                 => "a branch"
  :definition or :generalization(_)       => "the definition"
  :local                                  => "a let"
}

fn source_of(lesson: Lesson, link: Link) -> Span {
  id = link.demand else return lesson.program.parts[link.place.part].span
  lesson.solver.demands[id].source
}

fn cite(lesson: Lesson, span: Span) -> Text {
  "`{narration.snippet(lesson.program, span)}` on line {span.line_in(lesson.program.source)}"
}
