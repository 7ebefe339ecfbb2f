// Takes a default such as "; default=3600" out of a label, so that no later step can read it.
import ./blocks { Block, has_deeper }
import ./glyphs { Glyph, find_outside_brackets, has_text, has_text_at, is_within, trimmed }
import ./labels { label_in, stacked_label }
import ./lead_ins
import ./sections
import ./tags
import ./wording

const opening = "; default="

pub spec fn is_shortened(before: Block, after: Block) -> Bool {
  after.kind == before.kind and is_within(after.text, before.text)
}

// A line of the summary may go on to more options after a default, so it's left as it is.
pub fn drop(edit blocks: [Block]) {
  claim every at, block in blocks { is_shortened((old blocks)[at], block) }

  if not blocks.any(block => has_text(block.text, opening)) { return }
  roles = sections.roles_under(sections.titles_of(blocks))

  // Whether a plain line is a label may depend on the one below it.
  for at in reverse 0..blocks.size {
    if roles[at] != :summary and without_default(blocks, at) is some(cut) { blocks[at] = cut }
  }
}

// Returns none unless the block is a label with a default.
pub fn without_default(blocks: [Block], at: Size) -> Block? {
  require at < blocks.size
  claim if result is some(cut) { is_shortened(blocks[at], cut) }

  block = blocks[at]
  if not has_text(block.text, opening) { return none }
  (start, end) = try default_in(block)
  cut = Block { ..block, text: trimmed(block.text[..start]) + block.text[end..] }
  is_label = match block.kind {
    :tag => true
    :subheading | :item => label_in(cut) is not none
    :prose => label_in(cut) is some(tag)
      and not goes_on_to_lead_in(block)
      and (has_deeper(blocks, at) or stacked_label(blocks, at, tag) is not none)
    :heading | :display => false
  }

  if is_label and start > 0 { lead_ins.marked(cut) } else { none }
}

// Such as "-a N; default=1. For example:", which is a paragraph and not a label.
fn goes_on_to_lead_in(block: Block) -> Bool {
  block.is_lead_in and wording.last_sentence_start(block.text) > 0
}

// Returns where the default starts, and where the label ends. The description of a bullet or an
// `.HP` may be in the same block, and so may a bracket or a quote that closes the whole label.
fn default_in(block: Block) -> (Int, Int)? {
  text = block.text
  if block.label().size < text.size {
    return (1 + try start_in(text[1..text.size - 1]), text.size - 1)
  }

  start = try start_in(text)
  if block.kind == :item {
    colon = tags.options_size(text)
    return if start < colon { (start, colon) } else { none }
  }

  if block.is_hanging {
    tag = try tags.parse(text[..start])
    if not tag.remark.is_empty() and text[start].line != text[0].line { return none }
    return (start, end_of_line(text, start + opening.size))
  }

  is_in_quotes = tags.unquoted(text).size < text.size
    and text[..start].count(glyph => glyph.char is '"' | '“' | '”') == 1
  (start, if is_in_quotes { text.size - 1 } else { text.size })
}

// The bracket in "-(, --start-group" is never closed, so it's around nothing.
fn start_in(text: [Glyph]) -> Int? {
  find_outside_brackets(text, tags.first_name(text) else 0, at => has_text_at(text, at, opening))
}

fn end_of_line(text: [Glyph], start: Int) -> Int {
  for at in start..text.size {
    if text[at].char == ' ' and text[at].line != text[at - 1].line { return at }
  }

  text.size
}
