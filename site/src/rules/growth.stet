// What it takes to say that a blank has no upper limit.
import ./completion { Filling, Guess, completes, filled, has_shape }
import ./sheet { Place, Sheet }

// An Int would stop at 64 bits.
pub spec data Limit { number: Int }

// Whatever number is named, some completed table has a larger one in this place.
pub spec fn passes_every_number(sheet: Sheet, place: Place) -> Bool {
  every limit: Limit { could_pass(sheet, place, limit.number) }
}

pub spec fn could_pass(sheet: Sheet, place: Place, number: Int) -> Bool {
  any guess: Guess { completes(sheet, guess) and guess.at(place) > number }
}

pub proof fn passes(sheet: Sheet, place: Place, limit: Limit) {
  require passes_every_number(sheet, place)
  claim could_pass(sheet, place, limit.number)
}

// From one completed table to the other, this blank goes up and no cell goes down.
pub spec fn grows(sheet: Sheet, place: Place, first: Guess, second: Guess) -> Bool {
  sheet.has(place)
    and completes(sheet, first)
    and completes(sheet, second)
    and first.at(place) < second.at(place)
    and every r in 0..sheet.height() {
      every c in 0..sheet.width() { first.rows[r][c] <= second.rows[r][c] }
    }
}

pub fn is_growth(sheet: Sheet, place: Place, first: Filling, second: Filling) -> Bool {
  proved require sheet.has(place)
  proved require completes(sheet, first.as_guess()) and completes(sheet, second.as_guess())
  claim if result { grows(sheet, place, first.as_guess(), second.as_guess()) }
  claim if result { passes_every_number(sheet, place) } by {
    growth_never_ends(sheet, place, first.as_guess(), second.as_guess())
  }

  for r in 0..sheet.height() {
    for c in 0..sheet.width() {
      if second.rows[r][c] < first.rows[r][c] { return false }
    }
  }

  first.at(place) < second.at(place)
}

// Such a step can be taken again and again, so a blank that grows has no upper limit.
proof fn growth_never_ends(sheet: Sheet, place: Place, first: Guess, second: Guess) {
  require grows(sheet, place, first, second)
  claim passes_every_number(sheet, place)

  prove every limit: Limit { could_pass(sheet, place, limit.number) } by {
    grows_past(sheet, place, first, second, limit.number)
  }
}

proof fn grows_past(sheet: Sheet, place: Place, first: Guess, second: Guess, number: Int) {
  require grows(sheet, place, first, second)
  decreases max(number + 1 - second.at(place), 0)
  claim could_pass(sheet, place, number)

  if second.at(place) <= number {
    third = step_again(sheet, first, second)
    keeps_growing(sheet, place, first, second, third)
    grows_past(sheet, place, second, third, number)
  }
}

spec fn step_again(sheet: Sheet, first: Guess, second: Guess) -> Guess {
  Guess {
    rows: range_list(0, sheet.height()).map(
      r => range_list(0, sheet.width()).map(c => 2 * filled(second, r, c) - filled(first, r, c))
    ),
  }
}

proof fn keeps_growing(sheet: Sheet, place: Place, first: Guess, second: Guess, third: Guess) {
  require grows(sheet, place, first, second) and has_shape(sheet, third)
  require every r in 0..sheet.height() {
    every c in 0..sheet.width() { third.rows[r][c] == 2 * second.rows[r][c] - first.rows[r][c] }
  }

  claim grows(sheet, place, second, third)

  prove every whole in 0..sheet.width() {
    every r in 0..sheet.height() {
      parts = sheet.column_outline.parts[whole]
      parts.sum(c => filled(third, r, c))
        == 2 * parts.sum(c => filled(second, r, c)) - parts.sum(c => filled(first, r, c))
    }
  } by {
    sums_step(
      sheet.column_outline.parts[whole],
      c => filled(first, r, c),
      c => filled(second, r, c),
      c => filled(third, r, c),
    )
  }

  prove every whole in 0..sheet.height() {
    every c in 0..sheet.width() {
      parts = sheet.row_outline.parts[whole]
      parts.sum(r => filled(third, r, c))
        == 2 * parts.sum(r => filled(second, r, c)) - parts.sum(r => filled(first, r, c))
    }
  } by {
    sums_step(
      sheet.row_outline.parts[whole],
      r => filled(first, r, c),
      r => filled(second, r, c),
      r => filled(third, r, c),
    )
  }
}

proof fn sums_step(
  parts: [Size],
  first: fn(Int) -> Int,
  second: fn(Int) -> Int,
  third: fn(Int) -> Int,
) {
  require every i in parts { third(i) == 2 * second(i) - first(i) }
  claim parts.sum(i => third(i)) == 2 * parts.sum(i => second(i)) - parts.sum(i => first(i))

  if parts.size > 0 { sums_step(parts[..parts.size - 1], first, second, third) }
}
