// Finds where an option's name, such as --all, starts and ends.
import ./glyphs { Glyph, Quote, char_at, has_text_at, is_alphanumeric, quote }

// Returns the end of the name that starts at `start`, if one does.
pub fn name_end(text: [Glyph], start: Size) -> Size? {
  // A name has all of its leading hyphens, and something after them.
  claim if result is some(end) {
    start < end <= text.size
      and text[start].char == '-'
      and (start == 0 or text[start - 1].char != '-')
      and any at in start..end { text[at].char != '-' }
  }

  before = char_at(text, start - 1)
  if char_at(text, start) != '-' or before == '-' or is_alphanumeric(before) { return none }
  var first = start
  while char_at(text, first) == '-' { first += 1 }
  if first >= text.size { return none }

  // In -NUM, an italic NUM stands for any number.
  if text[first].font == :italic and text[start].font != :italic { return none }
  if not is_alphanumeric(text[first].char) and negation_size(text, first) == 0 {
    return if first == start + 1 and is_symbol_option(text, first) { first + 1 } else { none }
  }

  var end = first + max(negation_size(text, first), 1)
  while end < text.size {
    skipped = negation_size(text, end)
    if skipped == 0 and not continues_name(text, end, end == start + 2) { break }
    end += max(skipped, 1)
  }

  end
}

// Whether a form such as -NUM or -<n> starts here, which has a placeholder where a name would be.
pub fn starts_form(text: [Glyph], start: Size) -> Bool {
  if char_at(text, start) != '-' or text[start].font == :italic { return false }
  first = text[start..].first_where(glyph => glyph.char != '-') else return false
  first.char == '<' or (first.font == :italic and first.char is not ' ' | ',' | '|' | '/' | ';')
}

// Such as the question mark of -?.
fn is_symbol_option(text: [Glyph], at: Int) -> Bool {
  if char_at(text, at) == '?' { return true }
  char_at(text, at) is '#' | '@' | '!' | '$' | '%' | '~' | '^' | '&' | ':' | '.' | '+'
    and char_at(text, at + 1) is ' ' | ',' | ';' | '|' | ']' | '['
}

// A change to italics starts an attached argument. After one letter, any change of font does.
fn continues_name(text: [Glyph], at: Int, is_after_one_letter: Bool) -> Bool {
  glyph = text[at]
  if glyph.font != text[at - 1].font and (glyph.font == :italic or is_after_one_letter) {
    return glyph.char == '-' and glyph.font != :italic
  }

  is_alphanumeric(glyph.char)
    or glyph.char is '-' | '_' | '+'
    or (glyph.char == '.' and is_alphanumeric(char_at(text, at + 1)))
    or (glyph.char == ':' and is_colon_inside_name(text, at))
}

// As in -XX:+UseTLAB, and unlike the one before an italic file in -Xlog:file.
fn is_colon_inside_name(text: [Glyph], at: Int) -> Bool {
  next = text.get(at + 1) else return false
  next.font == text[at].font and (is_alphanumeric(next.char) or next.char is '+' | '-')
}

// The size of the [no-] in --[no-]verify, or 0 if there's none at `at`.
fn negation_size(text: [Glyph], at: Int) -> Size {
  size = if has_text_at(text, at, "[no-]") {
    5
  } else if has_text_at(text, at, "[no]") {
    4
  } else {
    0
  }

  if is_alphanumeric(char_at(text, at + size)) { size } else { 0 }
}

// Returns the spellings that a name stands for, which are two for --[no-]verify.
pub fn spellings_of(name: [Glyph]) -> List<Quote> {
  require name.size > 0
  claim if name.all(glyph => glyph.char != '[') {
    result.size == 1 and result[0].text.char_list() == name.map(glyph => glyph.char)
  }

  if not glyphs.has_char(name, '[') { return [quote(name)] }
  var plain = List<Glyph>(), depth = 0
  for glyph in name {
    if depth == 0 and glyph.char != '[' { plain.push(glyph) }
    depth = glyphs.depth_after(depth, glyph.char)
  }

  [quote(plain), quote(name.filter(glyph => glyph.char is not '[' | ']'))]
}

// Whether this is a single hyphen and a single character.
pub fn is_short(name: Str) -> Bool { name.char_count() == 2 }
