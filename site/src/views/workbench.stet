// The screen for the table that's open.
import ../checking
import ../desk
import ../rules/audit { Analysis }
import ../rules/extremes { Extremes }
import ../rules/findings { findings_of }
import ../rules/ledger { reasons_for }
import ../rules/sheet { Place, Sheet, Sum }
import ./blank_list { BlankList }
import ./draft_header { DraftHeader }
import ./inspector { Evidence, Inspector }
import ./method { Method }
import ./published { Legend, PublishedTable }
import ./stopped { Conflict, StoppedTable }
import ./verdict { Stopped, Verdict, Working }

// `analysis` is none during a check. The panels stay, without their bounds, so that the focus, the
// evidence and the list's search aren't lost each time that a large table changes.
pub view Workbench(sheet: Sheet, analysis: Analysis?) {
  var evidence = Evidence.tables

  live audit = if analysis is some(:audited(found)) { found } else { none }
  live contradiction = if analysis is some(:stopped(found)) { found } else { none }
  live findings = @audit.map(found => findings_of(found, desk.cover))
  live selected = desk.chosen else @findings?.first()?.place else Place { row: 0, column: 0 }
  live extremes = @audit?.extremes(@selected)
  live marked = sums_in_evidence(@evidence, @extremes)
  live hint = if @contradiction is none {
    "Each x is shown as its possible range. Click one to see why."
  } else {
    "The lines that disagree are marked."
  }

  match analysis {
    some(:audited(found)) => <Verdict audit={found} cover={desk.cover} draft={desk.draft}/>
    some(:stopped(found)) => <Stopped contradiction={found} draft={desk.draft}/>
    none => <Working sheet={sheet} on.cancel={checking.cancel()}/>
  }
  if checking.is_opening { return }
  <div class="workbench">
    <section class="published" aria-label="Your table">
      <DraftHeader hint={@hint}/>
      if @contradiction is some(contradiction) {
        <StoppedTable contradiction={contradiction}/>
      } else {
        <PublishedTable
          sheet={sheet}
          audit={@audit}
          selected={@selected}
          added={desk.draft.added}
          cover={desk.cover}
          marked={@marked}
          on.select={desk.choose(value)}
        />
      }
      if @audit is some(audit) { <Legend audit={audit} cover={desk.cover}/> }
    </section>
    if @contradiction is some(contradiction) {
      <Conflict contradiction={contradiction}/>
    } else {
      <Inspector
        sheet={sheet}
        audit={@audit}
        cover={desk.cover}
        place={@selected}
        extremes={@extremes}
        evidence={edit @evidence}
      />
    }
  </div>
  if @contradiction is none {
    <div class="workbench">
      <BlankList key={desk.draft.original} audit={@audit} cover={desk.cover} findings={@findings}/>
      <Method rules_out_zero={sheet.rules_out_zero}/>
    </div>
  }
}

// While the arithmetic is showing, the table marks the rows and columns that it uses.
fn sums_in_evidence(evidence: Evidence, extremes: Extremes?) -> List<Sum> {
  if evidence == :reasons and extremes is some(found) {
    reasons_for(found).flat_map(reason => reason.ledger.sums())
  } else {
    []
  }
}
