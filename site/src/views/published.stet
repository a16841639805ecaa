// The table as it would be published, with each blank shaded by how tightly it's pinned.
import ../rules/audit { Audit }
import ../rules/bounds { Tightness }
import ./cross_table { CrossTable }

pub view PublishedTable(audit: Audit) {
  <CrossTable sheet={audit.sheet} label="The table as published">
    view entry(place) {
      if audit.blanks.get(place) is some(bounds) {
        <span class="cell blank shade-{bounds.tightness().name}">{bounds.text()}</span>
      } else if audit.sheet.cells[place.row][place.column] is some(count) {
        <span class="cell">{count.with_commas()}</span>
      }
    }
  </CrossTable>
}

pub view Legend(audit: Audit) {
  <ul class="legend" aria-label="Blanks by how tightly they are pinned">
    for tightness in Tightness.all {
      count = audit.count(tightness)
      if tightness == :open and count == 0 { continue }
      <li>
        <span class="swatch shade-{tightness.name}">{count.with_commas()}</span>
        <span><b>{tightness.label}</b><small>{tightness.meaning}</small></span>
      </li>
    }
  </ul>
}
