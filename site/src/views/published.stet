// The table as it would be published, with each blank shaded by how tightly it's pinned.
import icons { Icon }
import extra/data_table/cells
import ../rules/grades { Grade, GradedAudit }
import ../rules/sheet { Place, Sheet, Sum }
import ./cross_table { CrossTable }

const rows_in_a_page = 10

// The table is one stop for the Tab key, and the arrow keys move about in it.
pub view PublishedTable(
  sheet: Sheet,
  graded: GradedAudit?,
  selected: Place,
  added: [Place],
  marked: [Sum],
  on.select: Place,
) {
  fn move_selection(event: KeyEvent) {
    next = place_after(sheet, selected, event) else return
    event.prevent_default()
    on.select(next)
    Window.reveal_row("published-table", "{next.row}")
    Window.focus("cell-{next.row}-{next.column}")
  }

  // On a narrow screen, the inspector is below the table.
  fn inspect(place: Place) {
    on.select(place)
    Window.scroll_into_view("inspector-heading")
  }

  // The columns' widths change with their bounds, so the selection is found again after a check.
  <CrossTable
    id="published-table"
    sheet={sheet}
    label="The table as published"
    target={if graded is none { none } else { selected }}
  >
    view entry(place) {
      bounds = graded?.audit.blanks.get(place)
      grade = graded?.grades.get(place)
      text = bounds?.text() else sheet.at(place)?.with_commas() else "x"
      <button
        id="cell-{place.row}-{place.column}"
        class="plain cell shade-{grade?.shade() else "none"}"
        class.blank={bounds is not none}
        class.target={place == selected}
        class.added={added.has(place)}
        class.marked={sheet.is_on_any(place, marked)}
        aria-label="{sheet.name_of(place)}: {spoken(grade, text)}"
        aria-pressed={place == selected}
        tabindex={if place == selected { 0 } else { -1 }}
        on.click={inspect(place)}
        on.keydown={move_selection(event)}
      >
        if grade?.is_exposed() == true { <Icon name={icons.eye}/> }
        {text}
      </button>
    }
  </CrossTable>
}

fn spoken(grade: Grade?, text: Str) -> Text {
  if grade is some(found) { "{found.label().lower_ascii()} blank, {text}" } else { text }
}

fn place_after(sheet: Sheet, place: Place, event: KeyEvent) -> Place? {
  if event.alt { return none }
  move = try cells.move_for(event.key, event.ctrl or event.meta, false)
  last = cells.Cell { line: sheet.height() - 1, column: sheet.width() - 1 }
  next = cells.Cell { line: place.row, column: place.column }.after(move, last, rows_in_a_page)
  Place { row: next.line, column: next.column }
}
