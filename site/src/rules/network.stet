// A sheet as a flow network. Each row and column is a node, and each blank is a pipe between its
// row and its column, which carries the number that it hides. A table adds up just when as much
// flows into each node as out of it. If no blank is 0, a pipe carries what its blank holds
// beyond 1.
//
// With subtotals in the rows, a column has a node for each of its sums. A subtotal's cell is a pipe
// from the sum of its parts to the sum that it's a part of. The subtotal's own row needs no node,
// since it adds up whenever its parts do. It's the same the other way round.
//
// Nothing here is proved. It proposes fillings and arguments, which proved code then checks.
import ./argument { Argument, Sign, left_in }
import ./completion { Filling }
import ./sheet { Place, Sheet, Sum }

part stretching

// A node is a position in a network's `sums`.
type Node = Size

type Pipe { place: Place, from: Node, to: Node }

// The sums that a cell flows from and to. An inner cell flows from its row to its column. The
// column's total carries that on to the row of totals, the grand total to the column of totals, and
// each row's total back to its row.
pub fn ends_of(sheet: Sheet, place: Place) -> (Sum, Sum) {
  (rows, columns) = (sheet.row_outline, sheet.column_outline)
  across = Sum { axis: :row, at: place.row, whole: columns.whole_of(place.column) }
  down = Sum { axis: :column, at: place.column, whole: rows.whole_of(place.row) }
  (one, other) = if rows.is_subtotal(place.row) {
    (Sum { ..down, whole: place.row }, down)
  } else if columns.is_subtotal(place.column) {
    (Sum { ..across, whole: place.column }, across)
  } else {
    (across, down)
  }

  leaves_one = (direction(sheet, one) == 1) != (place == one.total())
  if leaves_one { (one, other) } else { (other, one) }
}

// This is 1 for a sum whose parts flow out of it, and -1 for one whose parts flow in.
fn direction(sheet: Sheet, sum: Sum) -> Sign {
  if (sum.axis == :row) != (sum.at == sheet.outline(sum.axis).totals()) { 1 } else { -1 }
}

// How much more the blanks have to carry out of a sum than into it.
fn supply(sheet: Sheet, sum: Sum) -> Int { direction(sheet, sum) * left_in(sheet, sum) }

// A network is copied for each blank, and only its flows change. The pipes are in reading order.
pub type Network {
  sums: Frozen<List<Sum>>,
  pipes: Frozen<List<Pipe>>,
  pipes_at: Frozen<List<List<Size>>>,
  flows: List<Int>,
}

// No flow meets the totals, for this reason.
pub data Blocked { argument: Argument }

// Returns the sheet's network, with a flow that meets every total.
pub fn Network.balanced(sheet: Sheet) -> Network fails Blocked {
  var network = Network.empty(sheet)
  var unsent = network.sums.map(sum => supply(sheet, sum))
  for source in 0..unsent.size {
    while unsent[source] > 0 {
      search = network.search(source, :downstream, none, node => unsent[node] < 0)
      sink = search.found else break
      amount = network.send(search.route(network.pipes), min(unsent[source], -unsent[sink]))
      unsent[source] -= amount
      unsent[sink] += amount
    }
  }

  if network.smallest_blockage(unsent) is some(search) {
    fail Blocked { argument: search.argument(sheet, network.sums) }
  }

  network
}

fn Network.empty(sheet: Sheet) -> Network {
  sums = sheet.sums().filter(sum => not sheet.outline(sum.axis).is_subtotal(sum.at))
  var nodes = Map<Sum, Node>()
  for node, sum in sums { nodes[sum] = node }
  pipes = sheet.blanks().map(place => {
    (from, to) = ends_of(sheet, place)
    Pipe { place, from: nodes[from], to: nodes[to] }
  })

  var pipes_at = List.filled(sums.size, List<Size>())
  for index, pipe in pipes {
    pipes_at[pipe.from].push(index)
    pipes_at[pipe.to].push(index)
  }

  Network {
    flows: List.filled(pipes.size, 0),
    sums: Frozen.of(sums),
    pipes: Frozen.of(pipes),
    pipes_at: Frozen.of(pipes_at),
  }
}

// Of the groups of sums that can't be balanced, the smallest is the easiest to check by hand.
fn Network.smallest_blockage(self, unsent: [Int]) -> Search? {
  var smallest: Search? = none
  for node, amount in unsent {
    if amount == 0 { continue }
    search = @search(node, if amount > 0 { :downstream } else { :upstream }, none, _ => false)
    if smallest is some(known) and known.reached.size <= search.reached.size { continue }
    smallest = search
  }

  smallest
}

// The sheet, with each blank holding its least and what its pipe carries.
pub fn Network.filling(self, sheet: Sheet) -> Filling {
  var rows = sheet.cells.map(row => row.map(cell => Int(cell else 0)))
  for index, pipe in @pipes {
    rows[pipe.place.row][pipe.place.column] = sheet.least_blank() + @flows[index]
  }

  Filling { rows }
}

// A search goes downstream to find where more could be sent, or upstream for where it could come
// from.
type Course = downstream | upstream

// `came_by` has the pipe by which each node was reached.
type Search { course: Course, reached: List<Node>, came_by: List<Size?>, found: Node? }

// Flow can go along a pipe without limit, and against it by undoing what the pipe carries.
type Step { pipe: Size, is_along: Bool }

// The search is breadth first, which keeps the number of routes from growing with the counts.
fn Network.search(
  self,
  start: Node,
  course: Course,
  closed: Size?,
  is_goal: fn(Node) -> Bool,
) -> Search {
  var reached: List<Node> = [start], came_by = List<Size?>.filled(@pipes_at.size, none), done = 0
  while reached.get(done) is some(node) {
    done += 1
    for index in @pipes_at[node] {
      pipe = @pipes[index]
      next = if pipe.from == node { pipe.to } else { pipe.from }
      if next == start or came_by[next] is not none or closed == index { continue }
      is_along = (pipe.from == node) == (course == :downstream)
      if not is_along and @flows[index] == 0 { continue }

      came_by[next] = index
      reached.push(next)
      if is_goal(next) { return Search { course, reached, came_by, found: next } }
    }
  }

  Search { course, reached, came_by, found: none }
}

// The steps to the node that a downstream search found, last first.
fn Search.route(self, pipes: [Pipe]) -> List<Step> {
  var steps = List<Step>(), node = @found else return []
  while @came_by[node] is some(index) {
    is_along = pipes[index].to == node
    steps.push(Step { pipe: index, is_along })
    node = if is_along { pipes[index].from } else { pipes[index].to }
  }

  steps
}

// A search that gets stuck has found a cut. When its sums are added up, the blanks inside it
// cancel out, which leaves just those that cross it.
fn Search.argument(self, sheet: Sheet, sums: [Sum]) -> Argument {
  terms = @reached.map(node => {
    outward = direction(sheet, sums[node])
    (sums[node], Sign(if @course == :upstream { outward } else { -outward }))
  })

  Argument.of(sheet, terms)
}

// The most that a route can take, or none if there's no limit.
fn Network.room(self, route: [Step]) -> Int? {
  route.filter(step => not step.is_along).map(step => @flows[step.pipe]).min()
}

// Sends as much of `wanted` as the route can take, and returns how much that was.
fn Network.send(edit self, route: [Step], wanted: Int) -> Int {
  amount = min(wanted, @room(route) else wanted)
  for step in route {
    @flows[step.pipe] += if step.is_along { amount } else { -amount }
  }

  amount
}
