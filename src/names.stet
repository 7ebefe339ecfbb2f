// Finds where an option's name, such as --all, starts and ends.
import ./glyphs {
  Glyph, Quote, char_at, continues_word, depth_at, has_text_at, is_alphanumeric, quote,
}
import ./separators { is_punctuation, is_separator }

// The name has all of its leading hyphens and something after them. It doesn't stop short of a
// letter, a digit or a hyphen in the same font, unless it's a symbol such as -?.
pub spec fn is_whole_name(text: [Glyph], start: Int, end: Int) -> Bool {
  0 <= start < end <= text.size
    and text[start].char == '-'
    and (start == 0 or text[start - 1].char != '-')
    and (any at in start..end { text[at].char != '-' })
    and (end == text.size
      or text[end].font != text[end - 1].font
      or not (text[end].char == '-' or is_alphanumeric(text[end].char))
      or (end == start + 2 and not is_alphanumeric(text[start + 1].char)))
}

// Hyphens that follow a gap, and then a letter or a digit that isn't in italics.
pub spec fn looks_like_option(text: [Glyph], start: Int) -> Bool {
  0 <= start < text.size
    and (start == 0 or is_punctuation(text[start - 1]))
    and any first in start + 1..text.size {
      (every at in start..first { text[at].char == '-' })
        and is_alphanumeric(text[first].char)
        and text[first].font != :italic
    }
}

// Returns the end of the name that starts at `start`, if one does.
pub fn name_end(text: [Glyph], start: Size) -> Size? {
  claim if result is some(end) { is_whole_name(text, start, end) }
  claim if looks_like_option(text, start) { result is not none }

  before = char_at(text, start - 1)
  if char_at(text, start) != '-' or before == '-' or is_alphanumeric(before) { return none }
  var first = start
  while char_at(text, first) == '-' { first += 1 }
  if first >= text.size { return none }

  // In -NUM, an italic NUM stands for any number, and so does the FEATURE of --[no-]FEATURE.
  first += negation_size(text, first)
  if text[first].font == :italic and text[start].font != :italic { return none }
  if not is_alphanumeric(text[first].char) {
    return if first == start + 1 and is_symbol_option(text, first) { first + 1 } else { none }
  }

  var end = first + 1
  while end < text.size {
    skipped = negation_size(text, end)
    if skipped == 0 and not continues_name(text, end, end == start + 2) { break }
    end += max(skipped, 1)
  }

  end
}

// Whether a form such as -NUM or -<n> starts here, which has a placeholder where a name would be.
pub fn starts_form(text: [Glyph], start: Size) -> Bool {
  if char_at(text, start) != '-' or text[start].font == :italic { return false }
  hyphens = text[start..].find_where(glyph => glyph.char != '-') else return false
  first = text[start + hyphens + negation_size(text, start + hyphens)]
  first.char == '<' or (first.font == :italic and not is_separator(first.char))
}

// Such as the question mark of -?.
fn is_symbol_option(text: [Glyph], at: Int) -> Bool {
  if char_at(text, at) == '?' { return true }

  // A slash after the symbol would make it the start of a path, as in -./file.
  next = char_at(text, at + 1)
  char_at(text, at) is '#' | '@' | '!' | '$' | '%' | '~' | '^' | '&' | ':' | '.' | '+'
    and ((is_separator(next) and next != '/') or next is '[' | ']')
}

// A change to italics starts an attached argument. After one letter, any change of font does.
fn continues_name(text: [Glyph], at: Int, is_after_one_letter: Bool) -> Bool {
  glyph = text[at]
  if glyph.font != text[at - 1].font and (glyph.font == :italic or is_after_one_letter) {
    return glyph.char == '-' and glyph.font != :italic
  }

  continues_word(text, at) or (glyph.char == ':' and is_colon_inside_name(text, at))
}

// Returns the end of a name in prose, where a change of font is no sign of an argument.
pub fn end_in_any_font(text: [Glyph], start: Size) -> Size {
  var end = start + 1
  while continues_word(text, end) or (char_at(text, end) == ':' and continues_word(text, end + 1)) {
    end += 1
  }

  end
}

// As in -XX:+UseTLAB, and unlike the one before an italic file in -Xlog:file.
fn is_colon_inside_name(text: [Glyph], at: Int) -> Bool {
  next = text.get(at + 1) else return false
  next.font == text[at].font and (is_alphanumeric(next.char) or next.char is '+' | '-')
}

// The size of the [no-] in --[no-]verify, or 0 if there's none at `at`.
fn negation_size(text: [Glyph], at: Int) -> Size {
  size = if has_text_at(text, at, "[no-]") {
    5
  } else if has_text_at(text, at, "[no]") {
    4
  } else {
    0
  }

  if is_alphanumeric(char_at(text, at + size)) { size } else { 0 }
}

spec fn without_bracketed(name: [Glyph], size: Int) -> [Char] {
  last = name.get(size - 1) else return []
  is_outside = depth_at(name, 0, size - 1) == 0 and last.char != '['
  without_bracketed(name, size - 1) + if is_outside { [last.char] } else { [] }
}

// The spelling is the name, character for character, or one of the two that --[no-]color stands
// for.
pub spec fn spells(spelling: Quote, name: [Glyph]) -> Bool {
  chars = spelling.text.char_list()
  name.first()?.line == spelling.line
    and if name.all(glyph => glyph.char != '[') {
      chars == name.map(glyph => glyph.char)
    } else {
      chars == without_bracketed(name, name.size)
        or chars == name.filter(glyph => glyph.char is not '[' | ']').map(glyph => glyph.char)
    }
}

// Returns the spellings that a name stands for, which are two for --[no-]verify.
pub fn spellings_of(name: [Glyph]) -> List<Quote> {
  require name.size > 0 and name[0].char == '-'
  claim result.size == if name.all(glyph => glyph.char != '[') { 1 } else { 2 }
  claim every spelling in result { spells(spelling, name) }

  if not glyphs.has_char(name, '[') { return [quote(name)] }
  var plain = List<Glyph>(), depth = 0
  for at, glyph in name {
    invariant depth == depth_at(name, 0, at)
    invariant plain.map(each => each.char) == without_bracketed(name, at)
    invariant at == 0 or plain.first() == name[0]

    if depth == 0 and glyph.char != '[' { plain.push(glyph) }
    depth = glyphs.depth_after(depth, glyph.char)
  }

  [quote(plain), quote(name.filter(glyph => glyph.char is not '[' | ']'))]
}

// Pages often leave a name's hyphens and brackets plain.
pub fn is_bold(name: [Glyph]) -> Bool {
  name.all(glyph => glyph.font == :bold or glyph.char is '-' | '[' | ']')
}

// Whether this is a single hyphen and a single character.
pub fn is_short(name: Str) -> Bool { name.char_count() == 2 }

pub fn has_two_hyphens(name: Str) -> Bool { name.starts_with("--") and not name.starts_with("---") }
