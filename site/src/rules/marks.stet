// The dots and the codes by which a name says what its line is a part of. Only this file takes a
// name apart to find them.
import unicode

// Spaces may come between the dots.
pub fn without_dots(name: Str) -> Str {
  var rest = name
  loop {
    rest = unicode.trim(rest.strip_prefix(".") else rest.strip_prefix("…") else return rest)
  }
}

// A spreadsheet turns three dots into one "…".
pub fn dots_in(name: Str) -> Size {
  name[..name.size - without_dots(name).size].replace("…", "...").bytes.count(mark => mark == '.')
}

// Dots in any one name turn off the codes of its whole side.
pub fn has_dots(names: [Text]) -> Bool { names.any(name => dots_in(name) > 0) }

// A name up to its last "[", and from there on. If it has a code, that's in the second piece.
pub fn split_at_code(name: Str) -> (Str, Str) {
  at = name.find_last('[') else name.size
  (name[..at], name[at..])
}

// What's left of a name whatever codes it gains or loses. This cuts at the first "[" and not the
// last, since a code may be added after a footnote in brackets, and need not be one that's read.
pub fn without_brackets(name: Str) -> Str { unicode.trim(name.cut('[').0) }

fn is_code(text: Str) -> Bool { text.size >= 2 and text.bytes.all(mark => mark.is_digit()) }

// Footnote numbers are written as " 3 4" or "²,³", with any of the spaces that group digits.
fn is_footnote_mark(mark: Char) -> Bool {
  mark is '0'..='9' | '⁰' | '¹' | '²' | '³' | '⁴'..='⁹'
    or mark is ',' | ' ' | '\u{a0}' | '\u{202f}' | '\u{2009}'
}

// The code that a name ends in, but for any footnote numbers, as in "Food [311] 2". For a range
// such as [31-33], it's each of those in it.
pub fn codes_in(name: Str) -> List<Text> {
  opened = split_at_code(name).1.strip_prefix("[") else return []
  (inside, some(after)) = opened.cut_last(']') else return []
  if not after.chars.list().all(is_footnote_mark) { return [] }
  (first, rest) = inside.replace("–", "-").replace("‑", "-").cut('-')
  if not is_code(first) { return [] }
  last = rest else return [first]
  if first.size != 2 or last.size != 2 { return [] }
  (some(low), some(high)) = (first.parse_digits(10), last.parse_digits(10)) else return []
  List.filled_by(max(Int(high) + 1 - Int(low), 0), step => (Int(low) + step).zero_pad(2))
}

// The shorter codes that begin a name's own, longest first.
pub fn codes_above(name: Str) -> List<Text> {
  [code] = codes_in(name) else return []
  List.filled_by(code.size - 2, dropped => Text(code[..code.size - 1 - dropped]))
}

// Whether square brackets in a name hold two digits together, and aren't read as its code. No code
// is read on a side that has dots.
pub fn has_unread_code(name: Str, side_has_dots: Bool) -> Bool {
  is_read = not side_has_dots and not codes_in(name).is_empty()
  has_bracketed_digits(if is_read { split_at_code(name).0 } else { name })
}

// There's a "[" before `at`, with no "]" since.
spec fn is_opened(text: [u8], at: Int) -> Bool {
  require 0 <= at <= text.size

  any open in 0..at {
    text[open] == '[' and every later in open..at { text[later] != ']' }
  }
}

fn has_bracketed_digits(text: [u8]) -> Bool {
  claim every close in 0..text.size {
    every at in 0..close {
      if is_opened(text, at)
          and text[at].is_digit()
          and text[at + 1].is_digit()
          and text[close] == ']' {
        result
      }
    }
  }

  last_bracket = text.find_last(']') else return false
  var depth = 0
  for at in 0..last_bracket {
    invariant depth >= 0 and if is_opened(text, at) { depth > 0 }

    match text[at] {
      '[' => depth += 1
      ']' => depth = max(depth - 1, 0)
      else => if depth > 0 and text[at].is_digit() and text[at + 1].is_digit() { return true }
    }
  }

  false
}
