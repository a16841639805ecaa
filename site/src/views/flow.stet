// The flow network round the selected blank, with rows on the left and columns on the right.
import ../desk
import ../rules/diagram { Diagram, Link, diagram_of }
import ../rules/extremes { Extremes }
import ../rules/grades { GradedAudit }
import ../rules/phrases { kinds_of_total }
import ../rules/sheet { Place, Sheet, Sum }
import ./subtotals_used { SubtotalsInDiagram }

const width = 560
const rows_x = 190
const columns_x = 420
const middle_x = (rows_x + columns_x) / 2
const widest_arc = 150

// A name with more characters than this is cut short, and is whole in its tooltip.
const longest_row_name = 26
const longest_column_name = 17

// A sum within a subtotal has a second line of text, which names that.
fn height_of(diagram: Diagram, sheet: Sheet) -> Int {
  count = max(diagram.rows.size, diagram.columns.size)
  least = if (diagram.rows + diagram.columns).any(sum => sheet.is_within_subtotal(sum)) {
    38
  } else {
    26
  }

  count * if count > 8 { least } else { 48 }
}

data Point { x: Int, y: Int }

fn point_of(diagram: Diagram, height: Int, sum: Sum) -> Point {
  side = if sum.axis == :row { diagram.rows[..] } else { diagram.columns[..] }
  x = if sum.axis == :row { rows_x } else { columns_x }
  position = side.find(sum) else panic("the diagram has the sums of all its links")
  Point { x, y: height * (2 * position + 1) / (2 * side.size) }
}

// The curve is pulled toward `bend_x` at both of its ends.
data Curve { from: Point, to: Point, bend_x: Int }

fn curve_of(diagram: Diagram, height: Int, link: Link) -> Curve {
  (from, to) = (point_of(diagram, height, link.start), point_of(diagram, height, link.end))
  if from.x != to.x { return Curve { from, to, bend_x: middle_x } }
  arc = min(50 + (from.y - to.y).abs() / 4, widest_arc)
  Curve { from, to, bend_x: if from.x == rows_x { rows_x + arc } else { columns_x - arc } }
}

fn Curve.middle(self) -> Point {
  Point { x: (@from.x + 6 * @bend_x + @to.x) / 8, y: (@from.y + @to.y) / 2 }
}

pub view FlowNetwork(graded: GradedAudit, extremes: Extremes) {
  live diagram = diagram_of(extremes)
  live height = height_of(@diagram, extremes.sheet)

  <figure class="network">
    <svg viewBox="0 0 {width} {@height}" role="img" aria-label="The flow network">
      // The selected blank comes first in the list, and has to be drawn on top.
      for link in @diagram.links.reversed() {
        bounds = graded.audit.blanks.get(link.place) else continue
        grade = graded.grades[link.place]
        Curve { from, to, bend_x } = curve_of(@diagram, @height, link)
        <path
          class="pipe shade-{grade.shade()} drift-{link.drift.name}"
          class.chosen={link.place == extremes.place}
          d="M {from.x} {from.y} C {bend_x} {from.y} {bend_x} {to.y} {to.x} {to.y}"
          role="presentation"
          on.click={desk.choose(link.place)}
        >
          <title>"{extremes.sheet.name_of(link.place)}: {bounds.text()}"</title>
        </path>
      }
      for sum in @diagram.rows + @diagram.columns key sum {
        <Junction sheet={extremes.sheet} sum={sum} point={point_of(@diagram, @height, sum)}/>
      }
      chosen = @diagram.links.first_where(link => link.place == extremes.place)
      if chosen.map(link => curve_of(@diagram, @height, link).middle()) is some(middle) {
        <text class="pipe-label" x={middle.x} y={middle.y}>{extremes.bounds.text()}</text>
      }
    </svg>
    <figcaption>{caption(extremes, @diagram)}</figcaption>
  </figure>
  <SubtotalsInDiagram sheet={extremes.sheet} diagram={@diagram}/>
}

view Junction(sheet: Sheet, sum: Sum, point: Point) {
  live is_row = sum.axis == :row
  live name = sheet.label(sum.axis, sum.at)
  live within = "within {sheet.label(sum.axis.other(), sum.whole)}"
  live longest: Size = if @is_row { longest_row_name } else { longest_column_name }
  live x = if @is_row { point.x - 13 } else { point.x + 13 }

  <g class="junction" class.row-junction={@is_row}>
    <title>
      {if sheet.is_within_subtotal(sum) { "{@name} {@within}" } else { @name }}
    </title>
    <circle cx={point.x} cy={point.y} r="6"/>
    if sheet.is_within_subtotal(sum) {
      <text x={@x} y={point.y - 7}>{cut_to_fit(@name, @longest)}</text>
      <text class="within" x={@x} y={point.y + 8}>{cut_to_fit(@within, @longest + 5)}</text>
    } else {
      <text x={@x} y={point.y}>{cut_to_fit(@name, @longest)}</text>
    }
  </g>
}

// The cut counts bytes, so a name with accents keeps a letter fewer for each.
fn cut_to_fit(name: Str, longest: Size) -> Text {
  if name.char_count() <= longest { name } else { "{name.first_bytes(longest - 1)}…" }
}

fn caption(extremes: Extremes, diagram: Diagram) -> Text {
  var text = "Each line is a blank, which carries its count between a row and a column. "
  if diagram.links.any(link => link.start.axis == link.end.axis) {
    text += "A blank subtotal carries the sum of its parts on to the sum that it's a part of. "
  }

  if extremes.sheet.rules_out_zero { text += "No blank is 0, so each has to carry at least 1. " }
  if extremes.bounds.tightness() == :exposed {
    text += "No flow can be sent round a loop through this one, so it can't change."
  } else {
    text += "Sending flow round the dashed lines changes this one, and leaves every published {kinds_of_total(extremes.sheet)} as it is."
  }

  if diagram.links.size < diagram.linked {
    text += " Only {diagram.links.size} of the {diagram.linked.with_commas()} linked blanks are drawn."
  }

  text
}
