// A blank's two extremes, each with a completed table that reaches it and an argument that no table
// goes further. The network proposes them, and they're checked here before anything can show them.
import ./argument { Argument }
import ./bounds { Bounds, are_exact }
import ./completion { Filling, completes, is_completion }
import ./growth { grows, is_growth }
import ./network { Network }
import ./sheet { Place, Sheet }

// A blank that can be as small as any blank needs no `floor`. If it has no `ceiling`, `highest` is
// just a larger example.
pub type Extremes {
  pub readonly sheet: Sheet,
  pub readonly place: Place,
  pub readonly bounds: Bounds,
  pub readonly lowest: Filling,
  pub readonly highest: Filling,
  pub readonly floor: Argument?,
  pub readonly ceiling: Argument?,
}
  claim are_exact(@sheet, @place, @bounds)
  claim completes(@sheet, @lowest.as_guess()) and @lowest.at(@place) == @bounds.low
  claim completes(@sheet, @highest.as_guess()) and match @bounds.high {
    some(high) => @highest.at(@place) == high
    none => grows(@sheet, @place, @lowest.as_guess(), @highest.as_guess())
  }
  // The harm would be to pass a blank on the strength of a table that readers can rule out.
  claim every place: Place {
    if @sheet.rules_out_zero and @sheet.is_blank(place) {
      @lowest.at(place) >= 1 and @highest.at(place) >= 1
    }
  }

// `network` has to be this sheet's, and balanced.
pub fn Extremes.find(take sheet: Sheet, take network: Network, place: Place) -> Extremes {
  require sheet.is_blank(place)
  claim identical(result.sheet, old sheet) and result.place == place

  floor = network.lower(sheet, place)
  lowest = network.filling(sheet)
  ceiling = network.raise(sheet, place)
  highest = network.filling(sheet)

  if not is_completion(sheet, lowest) or not is_completion(sheet, highest) {
    panic("a balanced flow completes the table")
  }

  (low, high) = (lowest.at(place), highest.at(place))
  is_lowest = if floor is some(argument) {
    argument.limits(sheet, place, -1, -low)
  } else {
    low == sheet.least_blank()
  }

  is_highest = match ceiling {
    some(argument) => argument.limits(sheet, place, 1, high)
    none => is_growth(sheet, place, lowest, highest)
  }

  if not is_lowest or not is_highest { panic("a flow stops only at a cut") }

  bounds = Bounds { low, high: if ceiling is none { none } else { high } }
  Extremes { sheet, place, bounds, lowest, highest, floor, ceiling }
}
