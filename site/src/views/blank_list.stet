// Every blank in a list, which is how the weak ones are found in a large table.
import browser
import icons { Icon }
import extra/data_table { DataTable }
import ../desk
import ../rules/findings { Finding, report_csv }
import ../rules/grades { GradedAudit }
import ../rules/sheet { Place }

// `graded` and `findings` are none during a check.
pub view BlankList(graded: GradedAudit?, findings: List<Finding>?, has_cover: Bool) {
  live columns = [
    data_table.column("row", "Row", cell_class: "wrap"),
    data_table.column("column", "Column", cell_class: "wrap"),
    data_table.column("smallest", "Smallest"),
    data_table.column("largest", "Largest"),
    data_table.column("grade", "Status", sortable: false, filter: true),
  ]
  live table =
    data_table.table(findings, finding => "{finding.place.row}-{finding.place.column}", @columns)

  fn download() {
    found = graded else return
    Files.download(File([report_csv(found)], "blanks-confidential.csv"))
  }

  <section class="blank-list">
    <header class="panel-header">
      <h2>
        "Every blank, tightest first"
        if has_cover { ", with cover last" }
      </h2>
      <button class="ghost small" aria-disabled={graded is none} on.click={download()}>
        <Icon name={icons.download}/>"Download"
      </button>
    </header>
    <DataTable table={@table} label="Blanks" empty="This table has no blanks.">
      view cell(finding, field) {
        match field {
          "row" => <button
            class="link"
            aria-label="Inspect {finding.row}, {finding.column}"
            on.click={inspect(finding.place)}
          >
            {finding.row}
          </button>
          "smallest" => "{finding.smallest.with_commas()}"
          "largest" => "{finding.largest?.with_commas() else "no limit"}"
          "grade" => <span class="tag shade-{finding.grade.shade()}">{finding.grade.label()}</span>
          else => "{@table.cell_text(finding, field)}"
        }
      }
    </DataTable>
  </section>
}

fn inspect(place: Place) {
  desk.choose(place)
  Window.scroll_into_view("inspector-heading")
}
