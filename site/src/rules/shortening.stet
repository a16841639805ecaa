// Makes an argument quicker to check by hand, without changing what it shows.
//
// The network has no node for a subtotal's own row. It gets the same fact from the rows of all the
// parts, less the subtotal's sum in each column, which may take dozens of sums in place of one.
import ./argument { Argument, Sign, left_in }
import ./sheet { Axis, Sheet, Sum }

pub fn shortened(sheet: Sheet, take argument: Argument) -> Argument {
  for axis in Axis.all {
    outline = sheet.outline(axis)
    if not outline.has_subtotals() { continue }
    for whole in outline.subtotals().sorted_by(at => -outline.depth(at)) + [outline.totals()] {
      idle = sums_that_cancel(sheet, axis, whole).filter(((sum, _)) => tells(sheet, sum))
      used = idle.count(((sum, _)) => argument.sign(sum) != 0)
      for times in [1, -1] {
        signs = idle.filter_map(((sum, sign)) => Sign.of(Int(argument.sign(sum)) + times * sign))
        if signs.size < idle.size or signs.count(sign => sign != 0) >= used { continue }
        for at, (sum, _) in idle { argument.set(sheet, sum, signs[at]) }
        break
      }
    }
  }

  argument
}

// Every cell cancels out of these, so they can be added to any argument, or taken from it.
fn sums_that_cancel(sheet: Sheet, axis: Axis, whole: Size) -> List<(Sum, Int)> {
  totals = sheet.crossing(axis).totals()
  var sums: List<(Sum, Int)> = [(Sum { axis, at: whole, whole: totals }, -1)]
  for at in sheet.outline(axis).parts[whole] { sums.push((Sum { axis, at, whole: totals }, 1)) }

  for at in 0..=totals {
    sums.push((Sum { axis: axis.other(), at, whole }, if at == totals { 1 } else { -1 }))
  }

  sums
}

// A sum that has no blanks, and adds up, can be left out of any argument.
fn tells(sheet: Sheet, sum: Sum) -> Bool {
  sheet.cells_of(sum).any(place => sheet.is_blank(place)) or left_in(sheet, sum) != 0
}
