// What each row and column is called. A line goes by three things:
//
// - Its name is what was pasted, dots and all, as in ".Small". That says what it's a part of, so
//   Edit and Copy write it.
// - Its heading is that without the dots, as in "Small". Tables show it.
// - Its label is its heading, with its subtotal's if that's needed to tell it from another part, as
//   in "Small (West)". Sentences, the network, the list and the download use it.
import ./marks { without_dots }
import ./outline { Outline }
import ./sheet { Axis }

fn stand_in_name(axis: Axis, at: Int) -> Text {
  if axis == :row { "Row {at + 1}" } else { "Column {at + 1}" }
}

// A line that's pasted with no name is given one as it's read, so that it keeps it when the totals
// move, and in Edit and Copy. A name of only dots has to stay as it is, so its heading gets one.
pub fn or_stand_in(text: Str, axis: Axis, at: Int) -> Text {
  if text.is_empty() { stand_in_name(axis, at) } else { text }
}

spec fn has_no_dots(name: Str) -> Bool { not name.starts_with(".") and not name.starts_with("…") }

// A line's name as it was pasted, or what stands in for one that's missing.
pub spec fn own_name(names: [Text], axis: Axis, at: Int) -> Text {
  require 0 <= at < names.size

  if names[at].is_empty() { stand_in_name(axis, at) } else { names[at] }
}

// Its name has no dots, and no other line is shown under it.
pub spec fn is_plainly_named(names: [Text], axis: Axis, at: Int) -> Bool {
  0 <= at < names.size and has_no_dots(names[at]) and every other in 0..names.size {
    other == at or heading(names, axis, other) != own_name(names, axis, at)
  }
}

pub spec fn keeps_plain_names(labels: [Text], names: [Text], axis: Axis) -> Bool {
  every at, label in labels {
    if is_plainly_named(names, axis, at) { label == own_name(names, axis, at) }
  }
}

pub fn heading(names: [Text], axis: Axis, at: Size) -> Text {
  claim if has_no_dots(names[at]) { result == own_name(names, axis, at) }

  or_stand_in(without_dots(names[at]), axis, at)
}

// A part whose heading is repeated gets its subtotal's too, and so on up while those are repeated.
pub fn labels_for(names: [Text], outline: Outline, axis: Axis) -> List<Text> {
  claim result.size == names.size and keeps_plain_names(result, names, axis)

  headings = List.filled_by(names.size, at => heading(names, axis, at))
  var uses = Map<Text, Int>()
  for done, name in headings {
    invariant every at, shown in headings {
      if is_plainly_named(names, axis, at) { (uses.get(shown) else 0) == Int(at < done) }
    }

    uses.get_or_insert(name, 0) += 1
  }

  List.filled_by(names.size, at => {
    var line = at, above = List<Text>()
    while uses[headings[line]] > 1 and outline.is_subtotal(outline.whole_of(line)) {
      invariant if is_plainly_named(names, axis, at) { line == at and above.is_empty() }

      line = outline.whole_of(line)
      above.push(headings[line])
    }

    if above.is_empty() { headings[at] } else { "{headings[at]} ({above.join(", ")})" }
  })
}
