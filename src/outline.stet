// A program's definitions, and how they nest.
import ./source { Span }
import ./syntax { PartId, Program }

// One `let`. Its parts are those from its name to its value, and `depth` counts the definitions
// around it.
pub data Entry { name: PartId, value: PartId, depth: Size = 0, is_folded: Bool = false }

// A position in the list that `entries` returns.
pub type EntryId = Size

pub fn Entry.has(self, part: PartId) -> Bool { @name <= part <= @value }

pub fn Entry.span_in(self, program: Program) -> Span {
  program.parts[@name].span.through(program.parts[@value].span)
}

pub spec fn are_in_order(all: [Entry]) -> Bool {
  every later in 0..all.size {
    every earlier in 0..later { all[earlier].name <= all[later].name }
  }
}

// Returns the definitions in source order, with the given ones folded.
pub fn entries(program: Program) -> List<Entry> {
  claim are_in_order(result)

  var found = program.parts.filter_map(part => {
    :local(definition, _) = part.form else return none
    some(Entry { name: definition.name, value: definition.value, is_folded: definition.is_given })
  })

  found.sort_by(entry => entry.name)

  var around = List<Entry>()
  for edit entry in found {
    while around.last() is some(outer) and not outer.has(entry.name) { _ = around.pop() }
    entry.depth = around.size
    around.push(entry)
  }

  found
}
