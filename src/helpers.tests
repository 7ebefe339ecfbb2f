import ./escapes { Typesetter }
import ./glyphs { Glyph }

// Typesets roff text as if it began on line 1.
pub fn typeset(source: Str) -> List<Glyph> {
  var typesetter = Typesetter.new()
  typesetter.typeset(source, 1)
}
