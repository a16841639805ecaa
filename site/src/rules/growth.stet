// What it takes to say that a blank has no upper limit.
import ./completion { Filling, Guess, completes, filled, has_shape }
import ./sheet { Place, Sheet }

// From one completed table to the other, this blank goes up and no cell goes down.
pub spec fn grows(sheet: Sheet, place: Place, first: Guess, second: Guess) -> Bool {
  sheet.has(place)
    and completes(sheet, first)
    and completes(sheet, second)
    and first.at(place) < second.at(place)
    and every r in 0..sheet.height() {
      every c in 0..sheet.width() { first.rows[r][c] <= second.rows[r][c] }
    }
}

pub fn is_growth(sheet: Sheet, place: Place, first: Filling, second: Filling) -> Bool {
  proved require sheet.has(place)
  proved require completes(sheet, first.as_guess()) and completes(sheet, second.as_guess())
  claim if result { grows(sheet, place, first.as_guess(), second.as_guess()) }

  for r in 0..sheet.height() {
    for c in 0..sheet.width() {
      if second.rows[r][c] < first.rows[r][c] { return false }
    }
  }

  first.at(place) < second.at(place)
}

// Such a step can always be taken again, which is why a blank that grows has no upper limit.
pub proof fn keeps_growing(sheet: Sheet, place: Place, first: Guess, second: Guess, third: Guess) {
  require grows(sheet, place, first, second) and has_shape(sheet, third)
  require every r in 0..sheet.height() {
    every c in 0..sheet.width() { third.rows[r][c] == 2 * second.rows[r][c] - first.rows[r][c] }
  }

  claim grows(sheet, place, second, third)

  prove every r in 0..sheet.height() {
    range_list(0, sheet.width() - 1).sum(c => third.rows[r][c]) == third.rows[r][sheet.width() - 1]
  } by {
    sums_step(
      sheet.width() - 1,
      c => filled(first, r, c),
      c => filled(second, r, c),
      c => filled(third, r, c),
    )
  }

  prove every c in 0..sheet.width() {
    range_list(0, sheet.height() - 1).sum(r => third.rows[r][c])
      == third.rows[sheet.height() - 1][c]
  } by {
    sums_step(
      sheet.height() - 1,
      r => filled(first, r, c),
      r => filled(second, r, c),
      r => filled(third, r, c),
    )
  }
}

proof fn sums_step(
  size: Int,
  first: fn(Int) -> Int,
  second: fn(Int) -> Int,
  third: fn(Int) -> Int,
) {
  require size >= 0 and every i in 0..size { third(i) == 2 * second(i) - first(i) }
  claim range_list(0, size).sum(third)
    == 2 * range_list(0, size).sum(second) - range_list(0, size).sum(first)

  if size > 0 { sums_step(size - 1, first, second, third) }
}
