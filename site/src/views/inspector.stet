// All that's known about the selected cell.
import widgets/tabs
import ../rules/bounds { Bounds }
import ../rules/extremes { Extremes }
import ../rules/grades { GradedAudit }
import ../rules/sheet { Place, Sheet }
import ./completed { CompletedTables }
import ./flow { FlowNetwork }
import ./reasons { Reasons }
import ./remedy { Remedy }

pub table Evidence | label: Str {
  tables           | "Completed tables"
  reasons          | "The arithmetic"
  network          | "The network"
}

// `extremes` is none if the cell is published. During a check, so is `graded`.
pub view Inspector(
  sheet: Sheet,
  graded: GradedAudit?,
  place: Place,
  extremes: Extremes?,
  edit evidence: Evidence,
) {
  grade = graded?.grades.get(place)

  <section class="inspector" aria-label="The selected cell" tabindex="-1">
    <header id="inspector-heading">
      <h2>{sheet.name_of(place)}</h2>
      if extremes is some(found) and grade is some(own) {
        <span class="tag shade-{own.shade()}">{own.label()}</span>
        <p>{summary(found.bounds, sheet.rules_out_zero)}</p>
      } else if sheet.at(place) is some(count) {
        <p>"This cell is published as {count.with_commas()}."</p>
      } else {
        <p>"This blank is being checked."</p>
      }
    </header>
    <Remedy sheet={sheet} place={place} grade={grade} extremes={extremes}/>
    if sheet.is_blank(place) {
      <tabs.Tabs
        id="evidence"
        aria-label="Evidence"
        items={Evidence.all}
        selected={@evidence}
        on.select={@evidence = value}
      >
        view label(choice) { {choice.label} }
      </tabs.Tabs>
      <tabs.Panel id="evidence">
        if graded is some(graded_audit) and extremes is some(found) {
          match @evidence {
            :tables => <CompletedTables extremes={found}/>
            :reasons => <Reasons extremes={found}/>
            :network => <FlowNetwork
              key="{place.row}-{place.column}"
              graded={graded_audit}
              extremes={found}
            />
          }
        }
      </tabs.Panel>
    }
  </section>
}

fn summary(bounds: Bounds, rules_out_zero: Bool) -> Text {
  reader = if rules_out_zero { "who knows that no blank is 0" } else { "with the table" }
  low = bounds.low.with_commas()
  match bounds.high {
    none => "This blank is at least {low}, and nothing published limits how large it is."
    some(high) if high == bounds.low =>
      "This blank can only be {low}. Anyone {reader} can work that out."
    some(high) => "This blank could be as small as {low} or as large as {high.with_commas()}."
  }
}
