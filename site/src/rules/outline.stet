// What adds up to what, among a sheet's rows or among its columns. The last line is the totals.

pub type Outline {
  // For each line but the last, the subtotal that it's a part of, or else the totals.
  pub readonly wholes: List<Size>,
  // For each line, those that it adds up.
  pub readonly parts: List<List<Size>>,
}
  claim @parts.size == @wholes.size + 1
  claim every whole in @wholes { whole < @parts.size }
  claim every whole, parts in @parts { parts == parts_among(@wholes, whole, @wholes.size) }

// Which of the first so many lines are parts of this one.
pub spec fn parts_among(wholes: [Size], whole: Int, lines: Int) -> [Int] {
  range_list(0, lines).filter(at => at < wholes.size and 0 <= at and wholes[at] == whole)
}

// No line may be a part of itself, however indirectly.
pub fn Outline.of(take wholes: List<Size>) -> Outline {
  require every whole in wholes { whole <= wholes.size }
  claim result.wholes == old wholes

  var parts = List.filled(wholes.size + 1, List<Size>())
  for at, whole in wholes { parts[whole].push(at) }
  Outline { wholes, parts }
}

// So many lines, of which the last adds up all the others.
pub fn Outline.flat(size: Size) -> Outline {
  require size >= 1

  Outline.of(List.filled(size - 1, Size(size - 1)))
}

pub fn Outline.size(self) -> Size { @parts.size }

pub fn Outline.totals(self) -> Size { @wholes.size }

// The totals are part of nothing, so they count as their own whole.
pub fn Outline.whole_of(self, at: Size) -> Size {
  if at == @totals() { at } else { @wholes[at] }
}

pub fn Outline.is_subtotal(self, at: Int) -> Bool { at < @totals() and not @parts[at].is_empty() }

pub fn Outline.is_sum(self, at: Int) -> Bool { at == @totals() or @is_subtotal(at) }

// How many subtotals a line is under.
pub fn Outline.depth(self, at: Size) -> Size {
  var depth: Size = 0, whole = @whole_of(at)
  while whole != @totals() {
    depth += 1
    whole = @wholes[whole]
  }

  depth
}

// Whether the nearest line before this one that's less deep is the subtotal that it's a part of.
pub fn Outline.follows_its_whole(self, at: Size) -> Bool {
  depth = @depth(at)
  for earlier in reverse 0..at {
    if @depth(earlier) < depth { return earlier == @whole_of(at) }
  }

  false
}

pub fn Outline.subtotals(self) -> List<Size> {
  List.filled_by(@totals(), at => Size(at)).filter(at => @is_subtotal(at))
}

pub fn Outline.has_subtotals(self) -> Bool { @wholes.any(whole => whole != @totals()) }
