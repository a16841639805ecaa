// The smallest and largest number that a blank could hold, and how tightly that pins it.
import ./completion { Guess, completes }
import ./growth { Limit, passes, passes_every_number }
import ./sheet { Place, Sheet }

// `high` is none if the blank could be any size, as can happen when totals are blank too.
pub data Bounds { low: Int, high: Int? }

pub spec fn Bounds.allows(self, number: Int) -> Bool {
  @low <= number and number <= (@high else number)
}

// Some completed table has this number in this place.
pub spec fn could_hold(sheet: Sheet, place: Place, number: Int) -> Bool {
  require sheet.has(place)

  any guess: Guess { completes(sheet, guess) and guess.at(place) == number }
}

// No completed table goes outside the bounds, and each bound is reached by one.
pub spec fn are_exact(sheet: Sheet, place: Place, bounds: Bounds) -> Bool {
  sheet.is_blank(place)
    and (every guess: Guess {
      if completes(sheet, guess) { bounds.allows(guess.at(place)) }
    })
    and could_hold(sheet, place, bounds.low)
    and match bounds.high {
      some(high) => could_hold(sheet, place, high)
      none => passes_every_number(sheet, place)
    }
}

// A blank has only one pair of exact bounds, however they're found.
pub proof fn exact_bounds_agree(sheet: Sheet, place: Place, one: Bounds, other: Bounds) {
  require are_exact(sheet, place, one) and are_exact(sheet, place, other)
  claim one == other

  if one.high is none and other.high is some(high) { passes(sheet, place, Limit { number: high }) }
  if other.high is none and one.high is some(high) { passes(sheet, place, Limit { number: high }) }
}

pub table Tightness | label: Str | meaning: Str {
  exposed           | "Exposed"  | "one value"
  tight             | "Tight"    | "2 or 3 values"
  narrow            | "Narrow"   | "4 to 10 values"
  wide              | "Wide"     | "11 or more"
  open              | "Open"     | "no upper limit"
}

pub fn Bounds.tightness(self) -> Tightness {
  claim (result == :exposed) == (@high == @low)
  claim match @high {
    none => result == :open
    some(high) => if @low <= high {
      values = high - @low + 1
      (result == :tight) == (2 <= values <= 3)
        and (result == :narrow) == (4 <= values <= 10)
        and (result == :wide) == (values >= 11)
    }
  }

  high = @high else return :open
  match high - @low {
    0 => :exposed
    1..=2 => :tight
    3..=9 => :narrow
    else => :wide
  }
}

// Such as "4", "0–12" or "3+".
pub fn Bounds.text(self) -> Text {
  low = @low.with_commas()
  high = @high else return "{low}+"
  if high == @low { low } else { "{low}–{high.with_commas()}" }
}
