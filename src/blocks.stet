// A page's headings, labels and paragraphs, which are all that's read once it's laid out.
import ./glyphs { Glyph, Quote, trimmed }
import ./names

pub type Kind =
  | heading
  | subheading
  | tag   // The label of a hanging paragraph.
  | item  // A paragraph after a bullet, which is left out.
  | prose
  | display  // One line that's printed as it's written, such as code or a table's row.

// A block is tight if there's no blank line above it, and hanging if it's an `.HP`'s label. Its
// position among the page's blocks shows whether any were dropped between it and another.
// `is_lead_in` is set by lead_ins.stet, from the wording.
pub data Block {
  kind: Kind,
  position: u32,
  level: Size,
  is_tight: Bool,
  is_hanging: Bool = false,
  is_lead_in: Bool = false,
  text: List<Glyph>,
}

// Returns the text as it's read for options, which is without the brackets of a label such as
// [-d DIR] whose name is bold.
pub fn Block.label(self) -> [Glyph] {
  claim result == @text or (@kind == :tag and is_bracketed_in(result, @text))
  claim glyphs.is_within(result, @text)
  claim glyphs.is_part_of(result, @text)

  if @kind != :tag or @is_hanging { return @text }
  inner = trimmed(glyphs.inside(@text, '[', ']') else return @text)
  end = names.name_end(inner, 0) else return @text
  if names.is_bold(inner[..end]) { inner } else { @text }
}

spec fn is_bracketed_in(inner: [Glyph], text: [Glyph]) -> Bool {
  text.size >= 2
    and text[0].char == '['
    and text[text.size - 1].char == ']'
    and inner == trimmed(text[1..text.size - 1])
}

pub spec fn has_glyph(blocks: [Block], glyph: Glyph) -> Bool {
  any block in blocks { block.text.has(glyph) }
}

pub spec fn has_quote(blocks: [Block], quote: Quote) -> Bool {
  any block in blocks { quote.starts_in(block.text) }
}

pub spec fn has_in_filled_text(blocks: [Block], quote: Quote) -> Bool {
  any block in blocks { block.kind != :display and quote.is_in(block.text) }
}

pub spec fn hangs_below(blocks: [Block], above: Int, at: Int) -> Bool {
  0 <= above < at < blocks.size
    and every between in above + 1..at + 1 { blocks[between].level > blocks[above].level }
}

pub fn has_deeper(blocks: [Block], at: Size) -> Bool {
  blocks.get(at + 1) is some(next) and next.level > blocks[at].level
}

// Returns the end of the blocks that hang below the one at `at`.
pub fn end_of_deeper(blocks: [Block], at: Size) -> Size {
  require at < blocks.size
  claim at < result <= blocks.size
  claim every later in at + 1..result { blocks[later].level > blocks[at].level }
  claim result == blocks.size or blocks[result].level <= blocks[at].level

  var end = at + 1
  while end < blocks.size and blocks[end].level > blocks[at].level { end += 1 }
  end
}
