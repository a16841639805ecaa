// Tables to try the page with. Their numbers are invented.
import ./rules/draft { Draft }
import ./rules/reading { read_table }
import ./rules/zeros { Zeros }

const hidden_leak_csv: Str = embed "examples/hidden_leak.csv"
const holding_csv: Str = embed "examples/holding.csv"
const blank_totals_csv: Str = embed "examples/blank_totals.csv"
const subtotal_leak_csv: Str = embed "examples/subtotal_leak.csv"
const impossible_csv: Str = embed "examples/impossible.csv"

pub table Example | title: Str                       | csv: Str {
  hidden_leak     | "A leak that's hard to spot"     | hidden_leak_csv
  holding         | "Blanks that hold"               | holding_csv
  blank_totals    | "Totals that are blank too"      | blank_totals_csv
  subtotal_leak   | "A subtotal that gives one away" | subtotal_leak_csv
  impossible      | "Totals that can't be met"       | impossible_csv
}

pub fn Example.draft(self) -> Draft {
  reading = read_table(@csv) catch _ { panic("every example can be read") }
  Draft {
    title: @title,
    notes: ["These counts are invented."],
    original: reading.sheet,
    zeros: Zeros.published_in(reading.sheet),
  }
}
