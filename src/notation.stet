// Writes types as students read them: Int, [?1], (Int, Bool) and (?1 -> ?2) -> Text.
import ./chains { Descent }
import ./types { Head, Kind, TypeId, Types }

// A type's text can be exponentially longer than its graph, and no line could show it all. So once
// this many bytes are written, what's left of it is written as "…".
pub const readable_size = 200

// A type with blanks has to share its line, so beyond this size it loses its outer levels.
const blanked_size = 80

// What's written before, between and after a shape's children.
table punctuation(kind: Kind) -> (Str, Str, Str) {
  :int      => ("Int", "", "")
  :bool     => ("Bool", "", "")
  :text     => ("Text", "", "")
  :list     => ("[", "", "]")
  :pair     => ("(", ", ", ")")
  :function => ("", " -> ", "")
}

// Arrows group to the right, so a function needs parentheses only as another's parameter.
fn needs_parentheses(inner: Kind, outer: Kind, index: Size) -> Bool {
  inner == :function and outer == :function and index == 0
}

// Writes each solved unknown as its solution.
pub fn solved(graph: Types, id: TypeId, cut_at: Size = readable_size) -> Text {
  Writer { graph, shows_solutions: true, cut_at }.text(id)
}

// Writes a type as it was built, with its unknowns still in it.
pub fn as_built(graph: Types, id: TypeId) -> Text {
  Writer { graph, shows_solutions: false }.text(id)
}

// Writes just what a chain says about a type, which is that it has `head` at `position`. All else
// is left blank, as in `_ -> [Int]`.
pub fn with_blanks(position: [Descent], head: Head) -> Text {
  var (text, kind) = match head {
    :unknown(number) => ("?{number}", none)
    :shape(kind) => (shape_text(kind, List.filled(kind.child_count, "_")), some(kind))
  }

  for descent in reverse position {
    if text.size >= blanked_size { return "…{text}…" }
    var children = List.filled(descent.kind.child_count, Text("_"))
    is_wrapped = kind is some(inner) and needs_parentheses(inner, descent.kind, descent.index)
    children[descent.index] = if is_wrapped { "({text})" } else { text }
    (text, kind) = (shape_text(descent.kind, children), descent.kind)
  }

  text
}

fn shape_text(kind: Kind, children: [Text]) -> Text {
  (before, between, after) = punctuation(kind)
  "{before}{children.join(between)}{after}"
}

type Writer { graph: read Types, shows_solutions: Bool, cut_at: Size = readable_size }

fn Writer.text(self, id: TypeId) -> Text {
  var out = ""
  @write(edit out, id)
  out
}

fn Writer.node(self, id: TypeId) -> read types.Node {
  @graph.nodes[if @shows_solutions { @graph.resolve(id) } else { id }]
}

fn Writer.write(self, edit out: Text, id: TypeId) {
  if out.size >= @cut_at { return out.add("…") }
  node = @node(id)
  match node.head {
    :unknown(number) => out.add("?{number}")
    :shape(kind) => {
      (before, between, after) = punctuation(kind)
      out.add(before)
      for index, child in node.children {
        if index > 0 { out.add(between) }
        is_wrapped = @node(child).head is :shape(inner) and needs_parentheses(inner, kind, index)
        if is_wrapped { out.add("(") }
        @write(edit out, child)
        if is_wrapped { out.add(")") }
      }

      out.add(after)
    }
  }
}
