// The screen for the table that's open.
import ../checking
import ../desk
import ../rules/audit { Analysis }
import ../rules/extremes { Extremes }
import ../rules/findings { findings_of }
import ../rules/grades { GradedAudit }
import ../rules/ledger { reasons_for }
import ../rules/sheet { Place, Sheet, Sum }
import ./blank_list { BlankList }
import ./draft_header { DraftHeader }
import ./inspector { Evidence, Inspector }
import ./legend { Legend }
import ./method { Method }
import ./published { PublishedTable }
import ./stopped { Conflict, StoppedTable }
import ./verdict { Stopped, Verdict, Working }

// `analysis` is none during a check. The panels stay, without their bounds, so that the focus, the
// evidence and the list's search aren't lost each time that a large table changes.
pub view Workbench(sheet: Sheet, analysis: Analysis?) {
  var evidence = Evidence.tables

  live graded = if analysis is some(:audited(found)) {
    GradedAudit(found, desk.cover)
  } else {
    none
  }

  live contradiction = if analysis is some(:stopped(found)) { found } else { none }
  live findings = @graded.map(found => findings_of(found))
  live selected = desk.chosen else @findings?.first()?.place else Place { row: 0, column: 0 }
  live extremes = @graded?.audit.extremes(@selected)
  live marked = sums_in_evidence(@evidence, @extremes)
  live hint = if @contradiction is none {
    "Each x is shown as its possible range. Click one to see why."
  } else {
    "The lines that disagree are marked."
  }

  if @graded is some(graded) {
    <Verdict graded={graded} draft={desk.draft}/>
  } else if @contradiction is some(contradiction) {
    <Stopped contradiction={contradiction} draft={desk.draft}/>
  } else {
    <Working sheet={sheet} on.cancel={checking.cancel()}/>
  }
  if checking.is_opening { return }
  <div class="workbench">
    <section class="published" aria-label="Your table">
      <DraftHeader hint={@hint}/>
      if @contradiction is some(contradiction) {
        <StoppedTable contradiction={contradiction}/>
      } else {
        <PublishedTable
          sheet={sheet}
          graded={@graded}
          selected={@selected}
          added={desk.draft.added}
          marked={@marked}
          on.select={desk.choose(value)}
        />
      }
      if @graded is some(graded) { <Legend graded={graded}/> }
    </section>
    if @contradiction is some(contradiction) {
      <Conflict contradiction={contradiction}/>
    } else {
      <Inspector
        sheet={sheet}
        graded={@graded}
        place={@selected}
        extremes={@extremes}
        evidence={edit @evidence}
      />
    }
  </div>
  if @contradiction is none {
    <div class="workbench">
      <BlankList
        key={desk.draft.original}
        graded={@graded}
        findings={@findings}
        has_cover={not desk.cover.is_empty()}
      />
      <Method rules_out_zero={sheet.rules_out_zero}/>
    </div>
  }
}

// While the arithmetic is showing, the table marks the rows and columns that it uses.
fn sums_in_evidence(evidence: Evidence, extremes: Extremes?) -> List<Sum> {
  if evidence == :reasons and extremes is some(found) {
    reasons_for(found).flat_map(reason => reason.ledger.sums())
  } else {
    []
  }
}
