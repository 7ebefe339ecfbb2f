import ./blocks { Block }
import ./escapes { Typesetter }
import ./glyphs { Glyph, text_of }
import ./manual

// Typesets roff text as if it began on line 1.
pub fn typeset(source: Str) -> List<Glyph> {
  var typesetter = Typesetter.new()
  typesetter.typeset(source, 1)
}

pub fn blocks_of(page: Str) -> List<Block> { manual.prepare(page).blocks }

// Returns each block's kind, level and text.
pub fn outline_of(blocks: [Block]) -> Text {
  blocks.map(block => "{block.kind} {block.level} {text_of(block.text)}").join("; ")
}
