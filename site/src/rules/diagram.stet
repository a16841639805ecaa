// Picks the part of the network to draw round a blank, and puts its rows and columns in order.
import ./extremes { Extremes }
import ./network { ends_of }
import ./sheet { Place }

// Any more would be a tangle.
const most_links = 30
const untangling_rounds = 6

// Which way flow is sent through a blank, as the selected one goes from its smallest to its
// largest.
pub type Drift = still | to_column | to_row

pub data Link { key place: Place, drift: Drift }

// `rows` and `columns` are from the top down. `linked` also counts the blanks that weren't drawn.
pub data Diagram { rows: List<Size>, columns: List<Size>, links: List<Link>, linked: Size }

pub fn diagram_of(extremes: Extremes) -> Diagram {
  var links = linked_blanks(extremes).map(place => Link { place, drift: drift_at(extremes, place) })
  linked = links.size
  links.sort_by(link => link.drift == :still)
  links.truncate(most_links)

  places = links.map(link => link.place)
  var rows = distinct(places.map(place => place.row))
  var columns = distinct(places.map(place => place.column))
  for _ in 0..untangling_rounds {
    columns.sort_by(
      column => mean_position(
        places.filter(place => place.column == column).map(place => place.row),
        rows,
      )
    )
    rows.sort_by(
      row => mean_position(
        places.filter(place => place.row == row).map(place => place.column),
        columns,
      )
    )
  }

  Diagram { rows, columns, links, linked }
}

// The blanks that can be reached from this one by way of shared rows and columns, nearest first.
fn linked_blanks(extremes: Extremes) -> List<Place> {
  var linked: List<Place> = [extremes.place]
  var rest = extremes.sheet.blanks().filter(place => place != extremes.place)
  loop {
    rows = Set.of(linked.map(place => place.row))
    columns = Set.of(linked.map(place => place.column))
    next = rest.filter(place => rows.has(place.row) or columns.has(place.column))
    if next.is_empty() { return linked }
    rest.retain(place => not rows.has(place.row) and not columns.has(place.column))
    linked.extend(next)
  }
}

fn drift_at(extremes: Extremes, place: Place) -> Drift {
  change = extremes.highest.at(place) - extremes.lowest.at(place)
  if change == 0 { return :still }
  leaves_row = ends_of(extremes.sheet, place).0.axis == :row
  if (change > 0) == leaves_row { :to_column } else { :to_row }
}

fn distinct(lines: [Size]) -> List<Size> {
  var found = List<Size>()
  for line in lines.sorted() {
    if found.last() != line { found.push(line) }
  }

  found
}

// Fewer links cross if each line is level with its neighbours. The result is in hundredths.
fn mean_position(neighbours: [Size], order: [Size]) -> Int {
  100 * neighbours.sum(line => Int(order.find(line) else panic("every line is in the order")))
    / neighbours.size
}
