// All that's known about the selected cell.
import ../rules/audit { Audit }
import ../rules/bounds { Bounds }
import ../rules/extremes { Extremes }
import ../rules/sheet { Place }
import ./completed { CompletedTables }

pub view Inspector(audit: Audit, place: Place) {
  live extremes = audit.extremes(place)

  <section class="inspector" aria-label="The selected cell">
    <header id="inspector-heading">
      <h2>{audit.sheet.name_of(place)}</h2>
      if @extremes is some(extremes) {
        tightness = extremes.bounds.tightness()
        <span class="tag shade-{tightness.name}">{tightness.label}</span>
        <p>{summary(extremes.bounds)}</p>
      } else if audit.sheet.cells[place.row][place.column] is some(count) {
        <p>"This cell is published as {count.with_commas()}."</p>
      }
    </header>
    if @extremes is some(extremes) { <Evidence extremes={extremes}/> }
  </section>
}

fn summary(bounds: Bounds) -> Text {
  low = bounds.low.with_commas()
  match bounds.high {
    none => "This blank is at least {low}, and nothing published limits how large it is."
    some(high) if high == bounds.low =>
      "This blank can only be {low}. Anyone with the table can work that out."
    some(high) => "This blank could be as small as {low} or as large as {high.with_commas()}."
  }
}

view Evidence(extremes: Extremes) {
  <CompletedTables extremes={extremes}/>
}
