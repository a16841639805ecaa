// Makes an argument quicker to check by hand, without changing what it shows.
//
// The network has no node for a subtotal's own row. It gets the same fact from the rows of all the
// parts, less the subtotal's sum in each column, which may take dozens of lines in place of one.
import ./argument { Argument, Sign, left_in }
import ./sheet { Axis, Line, Sheet }

pub fn shortened(sheet: Sheet, take argument: Argument) -> Argument {
  for axis in Axis.all {
    outline = sheet.outline(axis)
    if not outline.has_subtotals() { continue }
    for whole in outline.subtotals().sorted_by(at => -outline.depth(at)) + [outline.totals()] {
      idle = lines_that_cancel(sheet, axis, whole).filter(((line, _)) => tells(sheet, line))
      used = idle.count(((line, _)) => argument.sign(line) != 0)
      for times in [1, -1] {
        signs = idle.filter_map(((line, sign)) => Sign.of(Int(argument.sign(line)) + times * sign))
        if signs.size < idle.size or signs.count(sign => sign != 0) >= used { continue }
        for at, (line, _) in idle { argument.set(sheet, line, signs[at]) }
        break
      }
    }
  }

  argument
}

// Every cell cancels out of these, so they can be added to any argument, or taken from it.
fn lines_that_cancel(sheet: Sheet, axis: Axis, whole: Size) -> List<(Line, Int)> {
  totals = sheet.crossing(axis).totals()
  var lines: List<(Line, Int)> = [(Line { axis, at: whole, whole: totals }, -1)]
  for at in sheet.outline(axis).parts[whole] { lines.push((Line { axis, at, whole: totals }, 1)) }

  for at in 0..=totals {
    lines.push((Line { axis: axis.other(), at, whole }, if at == totals { 1 } else { -1 }))
  }

  lines
}

// A line that has no blanks, and adds up, can be left out of any sum.
fn tells(sheet: Sheet, line: Line) -> Bool {
  sheet.cells_of(line).any(place => sheet.is_blank(place)) or left_in(sheet, line) != 0
}
