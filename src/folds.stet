// Which definitions are folded, and what that hides. A Lesson knows nothing of this, so folding
// can't change its steps.
import ./lesson { Lesson }
import ./outline { Entry, EntryId }
import ./syntax { PartId }

pub type Folds {
  pub readonly entries: List<Entry>,
  // The `cover` of each part, as far as the last one that's folded. A move asks at every step.
  covers: List<PartId?>,
}

pub fn Folds.new(take entries: List<Entry>) -> Folds {
  var covers = List<PartId?>()
  for entry in entries {
    if entry.is_folded {
      covers.grow_to(entry.name, none)
      covers.grow_to(entry.value + 1, entry.name)
    }
  }

  Folds { entries, covers }
}

// The name of the outermost folded definition that has this part.
pub fn Folds.cover(self, part: PartId) -> PartId? {
  if part < @covers.size { @covers[part] } else { none }
}

// Whether the lesson's latest step is a clash, or isn't hidden.
pub fn Folds.is_stop(self, lesson: Lesson) -> Bool {
  part = lesson.subject() else return true
  name = @cover(part) else return true
  shows_through(lesson, name)
}

// Whether the latest step is one that a folded definition with this name doesn't hide.
fn shows_through(lesson: Lesson, name: PartId) -> Bool {
  lesson.chains is not none
    or lesson.subject() == name and lesson.event is :named(_) | :solver_step(:generalized(_))
}

pub type Change = toggle(EntryId) | open_only(EntryId) | open_all

pub fn Folds.apply(edit self, change: Change) {
  match change {
    :toggle(id) => {
      name = @entries[id].name
      @refold(entry => entry.is_folded != (entry.name == name))
    }
    :open_only(id) => {
      chosen = @entries[id]
      @refold(entry => not entry.has(chosen.name) and not chosen.has(entry.name))
    }
    :open_all => @refold(_ => false)
  }
}

fn Folds.refold(edit self, is_folded: fn(Entry) -> Bool) {
  self = Folds.new(@entries.map(entry => Entry { ..entry, is_folded: is_folded(entry) }))
}
