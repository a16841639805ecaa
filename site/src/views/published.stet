// The table as it would be published, with each blank shaded by how tightly it's pinned.
import icons { Icon }
import extra/data_table/cells
import ../rules/audit { Audit }
import ../rules/bounds { Bounds, Tightness }
import ../rules/sheet { Line, Place, Sheet }
import ./cross_table { CrossTable }

const rows_in_a_page = 10

// The table is one stop for the Tab key, and the arrow keys move about in it.
pub view PublishedTable(
  sheet: Sheet,
  audit: Audit?,
  selected: Place,
  added: [Place],
  marked: [Line],
  on.select: Place,
) {
  fn move_selection(event: KeyEvent) {
    next = place_after(sheet, selected, event) else return
    event.prevent_default()
    on.select(next)
    Window.reveal_row("published-table", "{next.row}")
    Window.focus("cell-{next.row}-{next.column}")
  }

  // On a narrow screen, the inspector is below the table.
  fn inspect(place: Place) {
    on.select(place)
    Window.scroll_into_view("inspector-heading")
  }

  // The columns' widths change with their bounds, so the selection is found again after a check.
  <CrossTable
    id="published-table"
    sheet={sheet}
    label="The table as published"
    target={if audit is none { none } else { selected }}
  >
    view entry(place) {
      bounds = audit?.blanks.get(place)
      count = sheet.at(place)?.with_commas() else "x"
      <button
        id="cell-{place.row}-{place.column}"
        class="plain cell shade-{bounds?.tightness().name else "none"}"
        class.blank={bounds is not none}
        class.target={place == selected}
        class.added={added.has(place)}
        class.marked={sheet.is_on_any(place, marked)}
        aria-label="{sheet.name_of(place)}: {bounds.map(spoken) else count}"
        aria-pressed={place == selected}
        tabindex={if place == selected { 0 } else { -1 }}
        on.click={inspect(place)}
        on.keydown={move_selection(event)}
      >
        if bounds?.tightness() == :exposed { <Icon name={icons.eye}/> }
        {bounds?.text() else count}
      </button>
    }
  </CrossTable>
}

fn spoken(bounds: Bounds) -> Text { "{bounds.tightness().name} blank, {bounds.text()}" }

fn place_after(sheet: Sheet, place: Place, event: KeyEvent) -> Place? {
  if event.alt { return none }
  move = try cells.move_for(event.key, event.ctrl or event.meta, false)
  last = cells.Cell { line: sheet.height() - 1, column: sheet.width() - 1 }
  next = cells.Cell { line: place.row, column: place.column }.after(move, last, rows_in_a_page)
  Place { row: next.line, column: next.column }
}

pub view Legend(audit: Audit) {
  <ul class="legend" aria-label="Blanks by how tightly they are pinned">
    for tightness in Tightness.all {
      count = audit.count(tightness)
      if tightness == :open and count == 0 { continue }
      <li>
        <span class="swatch shade-{tightness.name}">{count.with_commas()}</span>
        <span><b>{tightness.label}</b><small>{tightness.meaning}</small></span>
      </li>
    }
  </ul>
}
