// The screen for a table whose totals can be met.
import ../desk
import ../rules/audit { Audit }
import ../rules/extremes { Extremes }
import ../rules/findings { findings_of }
import ../rules/ledger { reasons_for }
import ../rules/sheet { Line, Place }
import ./blank_list { BlankList }
import ./draft_header { DraftHeader }
import ./inspector { Evidence, Inspector }
import ./method { Method }
import ./published { Legend, PublishedTable }
import ./verdict { Verdict }

pub view Workbench(audit: Audit) {
  var evidence = Evidence.tables

  live findings = findings_of(audit)
  live selected = desk.chosen else @findings.first()?.place else Place { row: 0, column: 0 }
  live extremes = audit.extremes(@selected)
  live marked = lines_in_evidence(@evidence, @extremes)

  <Verdict audit={audit} added={desk.draft.added.size} is_edited={desk.draft.is_edited}/>
  <div class="workbench">
    <section class="published" aria-label="Your table">
      <DraftHeader hint="Each x is shown as its possible range. Click one to see why."/>
      <PublishedTable
        audit={audit}
        selected={@selected}
        added={desk.draft.added}
        marked={@marked}
        on.select={desk.choose(value)}
      />
      <Legend audit={audit}/>
    </section>
    <Inspector audit={audit} place={@selected} extremes={@extremes} evidence={edit @evidence}/>
  </div>
  <div class="workbench">
    <BlankList key={desk.draft.original} findings={@findings}/>
    <Method/>
  </div>
}

// While the arithmetic is showing, the table marks the rows and columns that it uses.
fn lines_in_evidence(evidence: Evidence, extremes: Extremes?) -> List<Line> {
  if evidence == :reasons and extremes is some(found) {
    reasons_for(found).flat_map(reason => reason.ledger.lines())
  } else {
    []
  }
}
