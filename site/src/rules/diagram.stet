// Picks the part of the network to draw round a blank, and puts its rows and columns in order.
import ./extremes { Extremes }
import ./network { ends_of }
import ./sheet { Axis, Place, Sheet, Sum }

// Any more would be a tangle.
const most_links = 30
const untangling_rounds = 6

// Which way flow is sent through a blank, as the selected one goes from its smallest to its
// largest. It's `forward` if that's from a link's `start` to its `end`.
pub type Drift = still | forward | backward

// A link runs from a row to a column, unless its blank is a subtotal, which joins two sums on the
// same side.
pub data Link { key place: Place, start: Sum, end: Sum, drift: Drift }

// `rows` and `columns` are from the top down. `linked` also counts the blanks that weren't drawn.
pub data Diagram { rows: List<Sum>, columns: List<Sum>, links: List<Link>, linked: Size }

pub fn diagram_of(extremes: Extremes) -> Diagram {
  var links = linked_blanks(extremes)
  linked = links.size
  links.sort_by(link => link.drift == :still)
  links.truncate(most_links)

  var rows = sums_of(links, :row), columns = sums_of(links, :column)
  for _ in 0..untangling_rounds {
    columns.sort_by(column => mean_position(column, links, rows))
    rows.sort_by(row => mean_position(row, links, columns))
  }

  Diagram { rows, columns, links, linked }
}

// The names of the subtotals that are in the sums that are drawn, as their parts or their totals.
pub fn Diagram.subtotals(self, sheet: Sheet) -> List<Text> {
  var names = List<Text>()
  for axis in Axis.all {
    outline = sheet.outline(axis)
    wholes = Set.of((if axis == :row { @columns } else { @rows }).map(sum => sum.whole))
    for at in outline.subtotals() {
      if wholes.has(at) or wholes.has(outline.whole_of(at)) { names.push(sheet.label(axis, at)) }
    }
  }

  names
}

// The blanks that can be reached from this one by way of shared sums, nearest first.
fn linked_blanks(extremes: Extremes) -> List<Link> {
  var linked: List<Link> = [link_at(extremes, extremes.place)]
  others = extremes.sheet.blanks().filter(place => place != extremes.place)
  var rest = others.map(place => link_at(extremes, place))
  var sums = Set<Sum>(), done = 0
  while done < linked.size {
    for link in linked[done..] {
      sums.add(link.start)
      sums.add(link.end)
    }

    done = linked.size
    linked.extend(rest.filter(link => sums.has(link.start) or sums.has(link.end)))
    rest.retain(link => not sums.has(link.start) and not sums.has(link.end))
  }

  linked
}

fn link_at(extremes: Extremes, place: Place) -> Link {
  (from, to) = ends_of(extremes.sheet, place)
  (start, end) = if from.axis == :row { (from, to) } else { (to, from) }
  change = extremes.highest.at(place) - extremes.lowest.at(place)
  if change == 0 { return Link { place, start, end, drift: :still } }
  Link {
    place,
    start,
    end,
    drift: if (change > 0) == (start == from) { :forward } else { :backward },
  }
}

fn sums_of(links: [Link], axis: Axis) -> List<Sum> {
  var found = List<Sum>()
  for link in links {
    for sum in [link.start, link.end] {
      if sum.axis == axis and not found.has(sum) { found.push(sum) }
    }
  }

  found.sorted_by(sum => (sum.at, sum.whole))
}

// Fewer links cross if each sum is level with its neighbours on the other side. The result is in
// hundredths. A sum that has none there goes last.
fn mean_position(sum: Sum, links: [Link], other_side: [Sum]) -> Int {
  positions = links
    .filter(link => link.start == sum or link.end == sum)
    .filter_map(link => other_side.find(if link.start == sum { link.end } else { link.start }))
  if positions.is_empty() { return 100 * other_side.size }
  100 * positions.sum(position => Int(position)) / positions.size
}
