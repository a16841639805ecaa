// How a name is spelled to say what its line is a part of.
import unicode

// Spaces may come between the dots.
pub fn without_dots(name: Str) -> Str {
  var rest = name
  loop {
    rest = unicode.trim(rest.strip_prefix(".") else rest.strip_prefix("…") else return rest)
  }
}

// A spreadsheet turns three dots into one "…".
pub fn dots_in(name: Str) -> Int {
  name[..name.size - without_dots(name).size].replace("…", "...").bytes.count(mark => mark == '.')
}
