// Reads a list of literal values, such as "'auto' (the default), 'always' or 'never'".
import ./glyphs {
  Glyph, Quote, char_at, continues_word, find_outside_brackets, has_text_at, inside,
  is_alphanumeric, is_within, quote, trimmed,
}

// A value is marked if it's in quotes, bold or italics. `end` is past any aside that follows it.
pub data Value { quote: Quote, is_marked: Bool, is_italic: Bool, end: Size }

// Words that often stand for a value.
pub const placeholders: List<Text> = [
  "file", "files", "filename", "path", "dir", "directory", "name", "number", "num", "value",
  "string", "command", "size", "uri", "url", "uid", "gid", "berkas", "nama", "angka",
]

// In small letters, any of them may be a value too, as in --sort=name. So it then needs some other
// sign, such as italics or angle brackets.
pub fn is_placeholder(word: Str, has_sign: Bool) -> Bool {
  small = word.lower_ascii()
  (has_sign or word != small) and placeholders.has(small)
}

// Returns the value that starts at `start`, if it's a whole word that could be typed as it is.
pub fn value_at(text: [Glyph], start: Size) -> Value? {
  claim if result is some(value) { value.quote.starts_in(text) }

  var first = start
  while char_at(text, first) is '"' | '\'' | '`' | '‘' | '“' { first += 1 }
  is_negative = char_at(text, first) == '-' and char_at(text, first + 1).is_digit()
  if not is_alphanumeric(char_at(text, first)) and not is_negative { return none }
  var last = first + 1
  while continues_word(text, last) { last += 1 }
  var end = last
  while first > start and char_at(text, end) is '"' | '\'' | '`' | '’' | '”' { end += 1 }
  is_quoted = first > start
  if is_quoted and end == last { return none }
  if char_at(text, end) is not ' ' | ',' | '.' | ';' | ':' | '|' | ')' { return none }

  word = text[first..last]
  is_italic = word[0].font == :italic
  if word.any(glyph => glyph.font != word[0].font) or is_range(word) { return none }
  if is_italic and word.size > 1 and glyphs.is_capitals(word) and not is_quoted { return none }
  is_marked = is_quoted or word[0].font != :roman
  Value { quote: quote(word), is_marked, is_italic, end: after_aside(text, end) }
}

// Such as 0-60.
fn is_range(word: [Glyph]) -> Bool {
  glyphs.has_char(word[1..], '-') and word.all(glyph => glyph.char.is_digit() or glyph.char == '-')
}

// Gives up on an aside inside an aside inside an aside, which keeps unclosed ones from each being
// followed to the end of the text.
fn after_aside(text: [Glyph], start: Size) -> Size {
  if not has_text_at(text, start, " (") { return start }
  var depth = 0
  for at in start + 1..text.size {
    if text[at].char == '(' { depth += 1 } else if text[at].char == ')' { depth -= 1 }
    if depth == 0 { return at + 1 }
    if depth > 2 { break }
  }

  start
}

const separators: List<Text> = [
  ", or ", ", and ", ", atau ", ", dan ", " or ", " and ", " atau ", " dan ", " | ", ", ", ",", "|",
]

// After a marked value, a plain word is prose, as in "'auto', or a number".
pub fn list_at(text: [Glyph], start: Size) -> List<Value> {
  claim every value in result { value.quote.starts_in(text) }

  var found = List<Value>(), at = start
  while value_at(text, at) is some(value) {
    if found is [first, ..] and first.is_marked and not value.is_marked { break }
    if value.quote.text is "etc" | "dll" { break }
    found.push(value)
    separator = separators.first_where(each => has_text_at(text, value.end, each)) else break
    at = value.end + separator.size
  }

  found
}

pub fn alternatives_in(written: [Glyph]) -> List<[Glyph]> {
  claim every part in result { is_within(part, written) }

  braced = inside(written, '{', '}')
  listed = braced else inside(written, '(', ')') else inside(written, '<', '>') else written
  alternatives(listed, at_commas: braced is not none)
}

fn alternatives(text: [Glyph], at_commas: Bool) -> List<[Glyph]> {
  claim every part in result { is_within(part, text) }

  var parts = List<[Glyph]>(), start = 0
  while start <= text.size {
    end = find_outside_brackets(text, start, at => {
      text[at].char == '|' or (at_commas and text[at].char == ',')
    }) else text.size

    parts.push(trimmed(text[start..end]))
    start = end + 1
  }

  parts
}

pub fn whole_value(text: [Glyph]) -> Value? {
  claim if result is some(value) { value.quote.starts_in(text) }

  value = try value_at(text, 0)
  if value.end == text.size { value } else { none }
}
