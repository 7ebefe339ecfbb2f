// Tells which blocks are options' labels, and which of those are stacked or have a description.
import ./blocks { Block, hangs_below, has_deeper }
import ./glyphs { Glyph, char_at, is_part_of, is_within }
import ./names
import ./tags { Tag, shows_spelling }

spec fn is_read_from(block: Block, tag: Tag) -> Bool {
  block.kind is not :display | :heading
    and is_within(tag.remark, block.text)
    and is_part_of(tag.remark, block.text)
    and every spelling in tag.spellings { shows_spelling(block.label(), spelling) }
}

pub fn label_in(block: Block) -> Tag? {
  claim if result is some(tag) { is_read_from(block, tag) }

  tag = try tags.parse(block.label())
  proof glyphs.part_of_part(tag.remark, block.label(), block.text)
  is_label = match block.kind {
    :tag | :subheading => not names_another_page(block.text)
    :prose => tag.remark.is_empty()
      and not reads_as_sentence(block.text, tag)
      and not names_another_page(block.text)
    :item => block.text[0].font == :bold and tag.has_colon
    :heading | :display => false
  }

  if is_label { tag } else { none }
}

// Such as ls(1).
pub fn names_another_page(text: [Glyph]) -> Bool {
  for at in 1..text.size {
    if text[at].char == '('
        and glyphs.is_alphanumeric(text[at - 1].char)
        and char_at(text, at + 1) is '1'..='9'
        and char_at(text, at + 2) is ')' | 'a'..='z' {
      return true
    }
  }

  false
}

// Such as "--all implies:", where the last word could pass for an argument.
fn reads_as_sentence(text: [Glyph], tag: Tag) -> Bool {
  ending = char_at(text, text.size - 1)
  (ending == '.' and char_at(text, text.size - 2) != '.')
    or (ending == ':' and tag.spellings.any(spelling => spelling.argument is not none))
}

// Returns the label that's right below the one at `at`, if the two share a description. An option
// with no description of its own looks much the same, so there has to be a sign that they do.
pub fn stacked_label(blocks: [Block], at: Size, above: Tag) -> Tag? {
  claim if result is some(tag) {
    at + 1 < blocks.size
      and blocks[at + 1].level == blocks[at].level
      and is_read_from(blocks[at + 1], tag)
  }

  next = try blocks.get(at + 1)
  if next.position != blocks[at].position + 1
      or next.level != blocks[at].level
      or next.kind != blocks[at].kind
      or next.kind == :item
      or not above.remark.is_empty() {
    return none
  }

  below = try label_in(next)
  if next.is_tight or is_short_and_long(above, below) { below } else { none }
}

fn is_short_and_long(above: Tag, below: Tag) -> Bool {
  ([one], [other]) = (above.spellings[..], below.spellings[..]) else return false
  names.is_short(one.name.text) != names.is_short(other.name.text)
}

// Whether the block at `at` is an option's label with text hanging below it, or below its stack.
pub spec fn is_described(blocks: [Block], at: Int) -> Bool {
  decreases blocks.size - at

  block = blocks.get(at) else return false
  tag = label_in(block) else return false
  block.kind != :subheading
    and (hangs_below(blocks, at, at + 1)
      or runs_on(block, tag)
      or (stacked_label(blocks, at, tag) is not none and is_described(blocks, at + 1)))
}

pub fn which_described(blocks: [Block]) -> List<Bool> {
  claim result.size == blocks.size
  claim every at in 0..blocks.size { result[at] == is_described(blocks, at) }

  var described = List.filled(blocks.size, false)
  for at, block in reverse blocks {
    invariant every left in 0..at { not described[left] }

    if block.kind == :subheading { continue }
    tag = label_in(block) else continue
    described[at] = has_deeper(blocks, at)
      or runs_on(block, tag)
      or (stacked_label(blocks, at, tag) is not none and described[at + 1])
  }

  described
}

// A bullet's text is in the same block as its label, and so may an `.HP`'s be, from the next line.
fn runs_on(block: Block, tag: Tag) -> Bool {
  last = tag.remark.last() else return false
  block.kind == :item or block.text.first()?.line != last.line
}

pub spec fn are_described(blocks: [Block], described: [Bool]) -> Bool {
  described.size == blocks.size
    and every at in 0..blocks.size { described[at] == is_described(blocks, at) }
}
