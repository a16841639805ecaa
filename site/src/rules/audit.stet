// The analysis of a whole sheet: either the bounds of every blank, or why its totals can't be met.
import ./argument { Argument }
import ./bounds { Bounds, are_exact, exact_bounds_agree }
import ./completion { Guess, completes, is_completion, meets_totals }
import ./extremes { Extremes }
import ./growth { Limit, passes }
import ./network { Blocked, Network }
import ./sheet { Place, Sheet }

pub type Audit {
  pub readonly sheet: Sheet,
  pub readonly blanks: Map<Place, Bounds>,
  network: Network,
}
  claim any guess: Guess { completes(@sheet, guess) }
  claim every place: Place { @blanks.has(place) == @sheet.is_blank(place) }
  claim every place, bounds in @blanks { are_exact(@sheet, place, bounds) }

// If it `needs_a_zero`, the totals can be met, but only with a blank of 0. Otherwise the `argument`
// holds even if blanks may be 0.
pub type Contradiction {
  pub readonly sheet: Sheet,
  pub readonly argument: Argument,
  pub readonly needs_a_zero: Bool,
}
  claim every guess: Guess { not completes(@sheet, guess) }
  claim @needs_a_zero == any guess: Guess { meets_totals(@sheet, guess) }

pub type Analysis = audited(Audit) | stopped(Contradiction)

pub fn Analysis.is_of(self, sheet: Sheet) -> Bool {
  match self {
    :audited(audit) => audit.sheet == sheet
    :stopped(contradiction) => contradiction.sheet == sheet
  }
}

pub fn analyze(sheet: Sheet) -> Analysis {
  claim result.is_of(sheet)
  claim (result is :audited(_)) == any guess: Guess { completes(sheet, guess) }

  network = checked_network(sheet) catch blocked {
    return :stopped(contradiction_in(sheet, blocked.argument))
  }

  :audited(Audit { sheet, blanks: bound_every_blank(sheet, network), network })
}

fn checked_network(sheet: Sheet) -> Network fails Blocked {
  claim succeeds == any guess: Guess { completes(sheet, guess) }

  network = Network.balanced(sheet) catch blocked {
    if not blocked.argument.refutes(sheet) { panic("a blocked flow refutes the table") }
    fail blocked
  }

  if not is_completion(sheet, network.filling(sheet)) {
    panic("a balanced flow completes the table")
  }

  network
}

fn contradiction_in(sheet: Sheet, argument: Argument) -> Contradiction {
  proved require every guess: Guess { not completes(sheet, guess) }
  claim identical(result.sheet, sheet)

  if not sheet.rules_out_zero {
    return Contradiction { sheet, argument, needs_a_zero: false }
  }

  _ = checked_network(sheet.ruling_out_zero(false)) catch blocked {
    return Contradiction { sheet, argument: blocked.argument, needs_a_zero: false }
  }

  Contradiction { sheet, argument, needs_a_zero: true }
}

fn bound_every_blank(sheet: Sheet, network: Network) -> Map<Place, Bounds> {
  claim every place: Place { result.has(place) == sheet.is_blank(place) }
  claim every place, bounds in result { are_exact(sheet, place, bounds) }

  var blanks = Map<Place, Bounds>()
  for row in 0..sheet.height() {
    for column in 0..sheet.width() {
      place = Place { row, column }
      if sheet.is_blank(place) {
        blanks[place] = Extremes.find(copy sheet, copy network, place).bounds
      }
    }
  }

  blanks
}

// Two tables for each blank would be a lot to keep, so they're found again when they're wanted.
pub fn Audit.extremes(self, place: Place) -> Extremes? {
  claim (result is none) == not @sheet.is_blank(place)
  claim if result is some(found) { identical(found.sheet, @sheet) and found.place == place }

  // So the tables that a click shows reach the very bounds that are in the blank's cell.
  claim if result is some(found) { @blanks.get(place) == found.bounds }

  shown = try @blanks.get(place)
  found = Extremes.find(@sheet, @network, place)
  proof exact_bounds_agree(@sheet, place, shown, found.bounds)
  found
}

// The harm would be to pass a blank that a reader can work out, or to raise a false alarm.
pub proof fn is_exposed_just_when_given_away(audit: Audit, place: Place) {
  require audit.sheet.is_blank(place)
  claim audit.blanks.get(place) is some(bounds)
    and (bounds.tightness() == :exposed) == is_given_away(audit.sheet, place)

  if audit.blanks.get(place) is some(bounds) and bounds.high is none {
    passes(audit.sheet, place, Limit { number: bounds.low })
  }
}

pub proof fn is_tight_just_when_nearly_given_away(audit: Audit, place: Place) {
  require audit.sheet.is_blank(place)
  claim audit.blanks.get(place) is some(bounds)
    and (bounds.tightness() is :exposed | :tight) == is_nearly_given_away(audit.sheet, place)

  if audit.blanks.get(place) is some(bounds) and bounds.high is none {
    passes(audit.sheet, place, Limit { number: bounds.low + 2 })
  }
}

// All the ways of completing the table agree about this cell.
pub spec fn is_given_away(sheet: Sheet, place: Place) -> Bool {
  every one: Guess {
    every other: Guess {
      if completes(sheet, one) and completes(sheet, other) { one.at(place) == other.at(place) }
    }
  }
}

// No two of them differ here by more than 2, which leaves at most 3 values.
pub spec fn is_nearly_given_away(sheet: Sheet, place: Place) -> Bool {
  every one: Guess {
    every other: Guess {
      if completes(sheet, one) and completes(sheet, other) { one.at(place) - other.at(place) <= 2 }
    }
  }
}
