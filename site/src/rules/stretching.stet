// Moves one blank to an extreme, by sending flow round the loops that pass through its pipe.
part of network

// A blank that has no ceiling is raised by this much, as an example.
const sample_rise = 1000

fn Network.pipe_index(self, place: Place) -> Size {
  @pipes.partition_point(pipe => (pipe.place.row, pipe.place.column) < (place.row, place.column))
}

// Makes a blank as small as it can be. Returns what stops it there, or none if its pipe is empty.
pub fn Network.lower(edit self, sheet: Sheet, place: Place) -> Argument? {
  index = @pipe_index(place)
  (from, to) = (@pipes[index].from, @pipes[index].to)
  while @flows[index] > 0 {
    route = @way_round(index, from, to) else return @cut_between(sheet, index, from, to)
    amount = @send(route, @flows[index])
    @flows[index] -= amount
  }

  none
}

// Makes a blank as large as it can be. Returns what stops it there, or none if nothing does.
pub fn Network.raise(edit self, sheet: Sheet, place: Place) -> Argument? {
  index = @pipe_index(place)
  (from, to) = (@pipes[index].from, @pipes[index].to)
  flows_at_first = @flows
  loop {
    route = @way_round(index, to, from) else return @cut_between(sheet, index, to, from)
    room = @room(route)

    // An endless route is shown by itself, so that it's plain that no cell has to go down.
    if room is none { @flows = flows_at_first }
    amount = @send(route, room else sample_rise)
    @flows[index] += amount
    if room is none { return none }
  }
}

fn Network.way_round(self, closed: Size, source: Node, sink: Node) -> List<Step>? {
  search = @search(source, :downstream, closed, node => node == sink)
  if search.found is none { none } else { search.route(@pipes) }
}

// There's a cut on each side of the bottleneck, and the one with fewer sums is easier to follow.
fn Network.cut_between(self, sheet: Sheet, closed: Size, source: Node, sink: Node) -> Argument {
  near = @search(source, :downstream, closed, _ => false)
  far = @search(sink, :upstream, closed, _ => false)
  smaller = if near.reached.size < far.reached.size { near } else { far }
  smaller.argument(sheet, @sums)
}
