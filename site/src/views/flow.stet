// The flow network round the selected blank, with rows on the left and columns on the right.
import ../desk
import ../rules/audit { Audit }
import ../rules/diagram { Diagram, diagram_of }
import ../rules/extremes { Extremes }
import ../rules/sheet { Place }

const width = 560
const rows_x = 190
const columns_x = 420
const middle_x = (rows_x + columns_x) / 2

// These are in characters. The whole name is in a tooltip.
const longest_row_name = 26
const longest_column_name = 17

fn height_of(diagram: Diagram) -> Int {
  count = max(diagram.rows.size, diagram.columns.size)
  count * if count > 8 { 26 } else { 48 }
}

fn level(diagram: Diagram, side: [Size], line: Size) -> Int {
  position = side.find(line) else panic("the diagram has the lines of all its links")
  height_of(diagram) * (2 * position + 1) / (2 * side.size)
}

fn ends(diagram: Diagram, place: Place) -> (Int, Int) {
  (level(diagram, diagram.rows, place.row), level(diagram, diagram.columns, place.column))
}

pub view FlowNetwork(audit: Audit, extremes: Extremes) {
  live diagram = diagram_of(extremes)

  <figure class="network">
    <svg viewBox="0 0 {width} {height_of(@diagram)}" role="img" aria-label="The flow network">
      // The selected blank comes first in the list, and has to be drawn on top.
      for link in @diagram.links.reversed() {
        bounds = audit.blanks.get(link.place) else continue
        (from, to) = ends(@diagram, link.place)
        <path
          class="pipe shade-{bounds.tightness().name} drift-{link.drift.name}"
          class.chosen={link.place == extremes.place}
          d="M {rows_x} {from} C {middle_x} {from} {middle_x} {to} {columns_x} {to}"
          role="presentation"
          on.click={desk.choose(link.place)}
        >
          <title>"{audit.sheet.name_of(link.place)}: {bounds.text()}"</title>
        </path>
      }
      for row in @diagram.rows {
        <Junction
          name={audit.sheet.label(:row, row)}
          is_row={true}
          y={level(@diagram, @diagram.rows, row)}
        />
      }
      for column in @diagram.columns {
        <Junction
          name={audit.sheet.label(:column, column)}
          is_row={false}
          y={level(@diagram, @diagram.columns, column)}
        />
      }
      (left, right) = ends(@diagram, extremes.place)
      <text class="pipe-label" x={middle_x} y={(left + right) / 2}>{extremes.bounds.text()}</text>
    </svg>
    <figcaption>{caption(extremes, @diagram)}</figcaption>
  </figure>
}

view Junction(name: Str, is_row: Bool, y: Int) {
  <g class="junction" class.row-junction={is_row}>
    <title>{name}</title>
    <circle cx={if is_row { rows_x } else { columns_x }} cy={y} r="6"/>
    <text x={if is_row { rows_x - 13 } else { columns_x + 13 }} y={y}>
      {shortened(name, if is_row { longest_row_name } else { longest_column_name })}
    </text>
  </g>
}

fn shortened(name: Str, longest: Size) -> Text {
  if name.char_count() <= longest { name } else { "{name.first_bytes(longest - 1)}…" }
}

fn caption(extremes: Extremes, diagram: Diagram) -> Text {
  var text = "Each line is a blank, which carries its count between a row and a column. "
  if extremes.sheet.rules_out_zero { text += "No blank is 0, so each has to carry at least 1. " }
  if extremes.bounds.tightness() == :exposed {
    text += "No flow can be sent round a loop through this one, so it can't change."
  } else {
    text += "Sending flow round the dashed lines changes this one, and leaves every published total as it is."
  }

  if diagram.links.size < diagram.linked {
    text += " Only {diagram.links.size} of the {diagram.linked.with_commas()} linked blanks are drawn."
  }

  text
}
