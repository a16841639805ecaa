// Suggests published cells to blank, so that a tightly pinned blank has more room.
//
// A blank can move only if flow can go round a loop through it. So this starts from each extreme,
// and looks for the cheapest loop that would take the blank past it, if published cells were pipes
// too.
import ./bounds { Bounds, are_exact }
import ./completion { Filling }
import ./extremes { Extremes }
import ./network { Network, ends_of }
import ./sheet { Place, Sheet, Sum }

// `bounds` are those that the blank would have if `places` were blank too.
pub data Repair { places: List<Place>, bounds: Bounds }

// The fields are compared in order. Readers would miss a total most, and then a subtotal. A zero is
// poor cover, since they may know that it's one. After that, it's best to hide few cells, and then
// few businesses.
type Cost {
  totals: Int = 0,
  subtotals: Int = 0,
  zeros: Int = 0,
  cells: Int = 0,
  businesses: Int = 0,
}

Cost is Ordered

type Detour { cost: Cost = Cost {}, places: List<Place> = [] }

pub fn suggest_repair(extremes: Extremes) -> Repair? {
  claim if result is some(repair) {
    are_exact(extremes.sheet.with_blanks(repair.places), extremes.place, repair.bounds)
  }

  // The harm would be to advise hiding a 0 from readers who are told that no blank is one.
  claim if result is some(repair) and extremes.sheet.rules_out_zero {
    every place in repair.places { extremes.sheet.has(place) and extremes.sheet.at(place) != 0 }
  }

  (sheet, place) = (extremes.sheet, extremes.place)
  (from, to) = ends_of(sheet, place)
  upward = cheapest_detour(sheet, extremes.highest, place, to, from)
  downward = if extremes.bounds.low > sheet.least_blank() {
    cheapest_detour(sheet, extremes.lowest, place, from, to)
  } else {
    none
  }

  detours = [upward, downward].filter_map(detour => detour)
  best = try detours.min_by(detour => detour.cost)

  places = best.places.sorted_by(added => (added.row, added.column))
  repaired = sheet.with_blanks(places)
  network = Network.balanced(repaired) catch _ { panic("more blanks can't make totals disagree") }
  Repair { places, bounds: Extremes.find(repaired, network, place).bounds }
}

spec fn is_allowed(sheet: Sheet, detour: Detour) -> Bool {
  every place in detour.places { sheet.has(place) and sheet.can_blank(place) }
}

// This is Dijkstra's search, through every cell but `closed`.
fn cheapest_detour(
  sheet: Sheet,
  filling: Filling,
  closed: Place,
  source: Sum,
  sink: Sum,
) -> Detour? {
  claim if result is some(detour) { is_allowed(sheet, detour) }

  var frontier = Map<Sum, Detour>(), settled = Set<Sum>()
  var queue = Heap<(Cost, Sum)>.of([(Cost {}, source)], is_sooner)
  frontier[source] = Detour {}
  loop {
    invariant every _, detour in frontier { is_allowed(sheet, detour) }

    (_, node) = try queue.pop(is_sooner)
    detour = frontier.swap_remove(node) else continue
    if node == sink { return detour }
    settled.add(node)

    for place in sheet.cells_of(node) {
      (from, to) = ends_of(sheet, place)
      next = if from == node { to } else { from }
      can_pass = from == node or filling.at(place) > sheet.least_blank()
      if settled.has(next) or place == closed or not can_pass or not sheet.can_blank(place) {
        continue
      }

      longer = detour.through(sheet, place)
      if frontier.get(next) is some(known) and known.cost <= longer.cost { continue }
      queue.push((longer.cost, next), is_sooner)
      frontier[next] = longer
    }
  }
}

fn is_sooner(one: (Cost, Sum), other: (Cost, Sum)) -> Bool {
  if one.0 != other.0 { return one.0 < other.0 }
  (a, b) = (one.1, other.1)
  (Int(a.axis), a.at, a.whole) < (Int(b.axis), b.at, b.whole)
}

fn Detour.through(self, sheet: Sheet, place: Place) -> Detour {
  count = sheet.at(place) else return self
  var cost = Cost { ..@cost, cells: @cost.cells + 1, businesses: @cost.businesses + count }
  if sheet.is_total(place) { cost.totals += 1 }
  if sheet.is_subtotal(place) { cost.subtotals += 1 }
  if count == 0 { cost.zeros += 1 }
  Detour { cost, places: @places + [place] }
}
