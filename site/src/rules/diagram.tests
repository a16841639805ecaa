import ./helpers { at, audit_of, sheet_of, small_nested_sheet, x }
import ./network { Network }

fn around_corner(rows: List<List<Int>>) -> Diagram {
  sheet = sheet_of(rows)
  diagram_of(Extremes.find(sheet, Network.balanced(sheet), at(0, 0)))
}

test "flow goes round a square, and a blank that isn't linked to it is left out" {
  diagram = around_corner([[x, x, 1, 6], [x, x, 1, 6], [1, 1, x, 6], [6, 6, 6, 18]])
  expect diagram.links.map(link => link.place) == [at(0, 0), at(0, 1), at(1, 0), at(1, 1)]
  expect diagram.links.map(link => link.drift) == [:forward, :backward, :backward, :forward]
}

test "a large network is cut short, but keeps the selected blank" {
  diagram = around_corner(List.filled(8, List.filled(8, x)))
  expect diagram.links.size == 30 and diagram.linked == 64 and diagram.links[0].place == at(0, 0)
}

test "with subtotals, each link joins two sums that have its blank, and flow that comes in goes out" (
  seed: u32,
) {
  audit = audit_of(small_nested_sheet(seed, false))
  for place, _ in audit.blanks {
    extremes = audit.extremes(place) else panic("it's a blank")
    diagram = diagram_of(extremes)
    var gains = Map.of(diagram.rows + diagram.columns, sum => (sum, 0))
    for link in diagram.links {
      expect [link.start, link.end].all(sum => audit.sheet.cells_of(sum).has(link.place))
      moved = (extremes.highest.at(link.place) - extremes.lowest.at(link.place)).abs()
      gains[link.end] += if link.drift == :forward { moved } else { -moved }
      gains[link.start] -= if link.drift == :forward { moved } else { -moved }
    }

    expect diagram.links[0].place == place and gains.all((_, gain) => gain == 0)
  }
}
