// Names the subtotals that a piece of evidence uses. A long list of them is folded away.
import ../rules/diagram { Diagram }
import ../rules/ledger { Term }
import ../rules/sheet { Sheet }

const most_unfolded = 4

// To check a sum by hand, one has to know which of its line's cells it leaves out.
pub view SubtotalsInTerm(sheet: Sheet, term: Term) {
  live names = term.subtotals.map(at => {
    count = sheet.at(term.sum.place(at))?.with_commas() else "blank"
    "{sheet.label(term.sum.axis.other(), at)} ({count})"
  })

  if @names.size > most_unfolded {
    <details class="subtotals-used">
      <summary>"This counts {@names.size.with_commas()} subtotals, and not their parts."</summary>
      {@names.join(", ")}
    </details>
  } else if not @names.is_empty() {
    <div class="subtotals-used">
      "This counts {@names.join(" and ")}, and not {if @names.size == 1 { "its" } else { "their" }} parts."
    </div>
  }
}

pub view SubtotalsInDiagram(sheet: Sheet, diagram: Diagram) {
  live names = diagram.subtotals(sheet)

  if not @names.is_empty() {
    <details class="subtotals-used" open={@names.size <= most_unfolded}>
      <summary>"These sums use {@names.size.with_noun("subtotal", "subtotals")}."</summary>
      {@names.join(", ")}
    </details>
  }
}
