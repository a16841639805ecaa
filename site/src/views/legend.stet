// The key to the published table's shades, with how many blanks have each.
import icons { Icon }
import ../rules/grades { GradedAudit, all_grades }

pub view Legend(graded: GradedAudit) {
  <ul class="legend" aria-label="Blanks by how tightly they are pinned">
    for grade in all_grades key grade.label() {
      count = graded.count(grade)
      if count == 0 and (grade.is_cover() or grade == :confidential(:open)) { continue }
      <li>
        <span class="swatch shade-{grade.shade()}">
          if grade.is_exposed() {
            <span class="paper-only"><Icon name={icons.eye}/></span>
          }
          {count.with_commas()}
        </span>
        <span><b>{grade.label()}</b><small>{grade.meaning()}</small></span>
      </li>
    }
  </ul>
}
