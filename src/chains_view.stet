// The two chains of reasoning behind a clash, side by side.
import extra/term_ui as ui
import extra/tui { Run, Style }
import ./chains { Chain }
import ./clash_narration
import ./narration { Caption }
import ./panes { muted }
import ./solver { Side }
import ./viewer { Viewer }

pub const keys = [
  ("↓↑", "ask why"),
  ("Tab", "switch"),
  ("Enter", "see it solved"),
  ("←", "back"),
  ("d", "outline"),
  ("e", "edit"),
  ("q", "quit"),
]

pub fn handle_keys(edit viewer: Viewer) {
  if ui.is_pressed(:up) { viewer.browse_chain(-1) }
  if ui.is_pressed(:down) { viewer.browse_chain(1) }
  if ui.is_pressed(:tab) { viewer.switch_chain() }
  if ui.is_pressed(:enter) { viewer.revisit_link() }
}

// Tells of the picked link, or else of the clash as a whole.
pub fn caption(viewer: Viewer, both: [Chain; 2]) -> Caption {
  proved require viewer.lesson.chains == both

  :link(side, index) = viewer.focus else return clash_narration.of_clash(viewer.lesson, both)
  clash_narration.of_link(viewer.lesson, side, both[Int(side)], index)
}

pub fn show(viewer: Viewer, both: [Chain]) {
  ui.row(height: :fill, () => for side in Side.all { chain(viewer, side, both[Int(side)]) })
}

// Lists a chain's links, from the clash back to the source that demanded its type.
fn chain(viewer: Viewer, side: Side, chain: Chain) {
  lesson = viewer.lesson
  picked = if viewer.focus is :link(its_side, index) and its_side == side {
    some(index)
  } else {
    none
  }

  colored = Style { color: panes.color(:side(side)) }
  title = "Why {clash_narration.finding(chain, 0)}?"
  panes.rows(title, chain.links.size, picked else 0, border_style: colored, (index, columns) => {
    link = chain.links[index]
    is_origin = index == chain.links.size - 1
    snippet = narration.snippet(lesson.program, lesson.program.parts[link.place.part].span)
    statement = "{tui.truncate(snippet, columns / 3)} : {clash_narration.finding(chain, index)}"
    label = clash_narration.label(lesson, link)
    [
      Run { text: if is_origin { "● " } else { "↓ " }, style: colored },
      Run {
        text: statement,
        style: if index == picked {
          Style { ..colored, reverse: true }
        } else {
          Style { bold: is_origin }
        },
      },
      Run {
        text: " {label}".pad_start(max(0, columns - 2 - tui.display_width(statement))),
        style: muted,
      },
    ]
  })
}
