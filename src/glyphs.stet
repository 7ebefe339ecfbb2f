// Text as the reader of a page sees it, where each character remembers its font and its source
// line.

// Bold italic counts as italic, since pages use it for a placeholder inside bold text.
pub type Font = roman | bold | italic

pub data Glyph { char: Char, font: Font, line: Int }

pub fn text_of(glyphs: [Glyph]) -> Text {
  var text = ""
  for glyph in glyphs { text.push_char(glyph.char) }
  text
}

pub fn trimmed(glyphs: [Glyph]) -> [Glyph] {
  first = glyphs.find_where(glyph => glyph.char != ' ') else return glyphs[..0]
  last = glyphs.find_last_where(glyph => glyph.char != ' ') else panic("there's a first")
  glyphs[first..last + 1]
}
