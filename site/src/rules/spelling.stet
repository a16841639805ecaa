// How statistical tables spell their counts, blanks and totals, in English and in French.
import unicode
import ./sheet { Count }

pub fn is_blank_mark(text: Str) -> Bool { text is "x" | "X" | "×" }

// Reads digits that may be grouped in threes by commas or spaces. Any other grouping is refused,
// since "1,5" is one and a half in French.
pub fn read_count(text: Str) -> Count? {
  grouped =
    text.replace(" ", ",").replace("\u{a0}", ",").replace("\u{202f}", ",").replace("\u{2009}", ",")
  groups = grouped.split(',').list()
  if groups.size > 1 {
    if groups[0].size is not 1..=3 or groups[0].starts_with("0") { return none }
    if groups[1..].any(group => group.size != 3) { return none }
  }

  Count.of(try groups.join("").parse_digits(10))
}

pub fn is_entry(text: Str) -> Bool { is_blank_mark(text) or read_count(text) is not none }

// The words of a name in lower case, without punctuation or the numbers of footnotes.
fn words_of(name: Str) -> List<Text> {
  var letters = ""
  for letter in unicode.lower(name).chars {
    letters.push_char(if unicode.is_letter(letter) { letter } else { ' ' })
  }

  letters.words().map(word => Text(word))
}

fn is_total_word(word: Str) -> Bool { word is "total" | "totals" | "totaux" }

pub fn says_total(name: Str) -> Bool { words_of(name).any(word => is_total_word(word)) }

// A hyphen counts as a space.
const subtotal_phrases: List<Text> = [
  "subtotal", "subtotals", "sub total", "sub totals", "soustotal", "sous total", "sous totaux",
  "total partiel", "totaux partiels",
]

pub fn says_subtotal(name: Str) -> Bool {
  spaced = " {words_of(name).join(" ")} "
  subtotal_phrases.any(phrase => spaced.contains(" {phrase} "))
}

// A name such as "Canada" or "All territories" may be a total without saying so.
fn suggests_total(name: Str) -> Bool {
  words = words_of(name)
  if words.has("other") or words.has("autres") { return false }
  words is ["canada"] | ["sum"] | ["all" | "tous" | "toutes" | "ensemble", ..]
}

pub fn looks_like_total(name: Str) -> Bool { says_total(name) or suggests_total(name) }

// "All provinces" isn't here, since it may leave out the territories.
const names_for_the_whole: List<Text> = [
  "canada", "sum", "all", "all industries", "all sectors", "all businesses", "all sizes",
  "all regions", "all provinces and territories", "ensemble", "ensemble du canada",
  "ensemble des industries", "toutes industries", "toutes les industries",
]

// One digit is taken for a footnote. More may be a part's code or range, as in "Total 31-33".
fn has_code(name: Str) -> Bool {
  name.chars.list().count(mark => mark.is_digit() or mark is '<' | '>' | '≤' | '≥' | '+') > 1
}

// "Atlantic total" may be the total of just a part. "Grand total" and "Total, Canada" can't be.
pub fn names_the_whole(name: Str) -> Bool {
  claim if result { looks_like_total(name) and not name.is_empty() }

  if name.is_empty() { return false }
  rest = words_of(name)
    .filter(word => not is_total_word(word) and word is not "grand" | "général" | "overall")
  looks_like_total(name)
    and not has_code(name)
    and (rest.is_empty() or names_for_the_whole.has(rest.join(" ")))
}
