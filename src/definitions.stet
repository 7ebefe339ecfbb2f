// Finds the paragraphs that define options, from how they hang.
import ./blocks { Block, end_of_deeper, hangs_below, has_deeper, has_glyph }
import ./glyphs { Glyph, char_at, is_part_of, is_within }
import ./names
import ./parts
import ./tags { Spelling, Tag, shows_spelling }

// One or more labels, and the text that they share. All of that is an example if the label is a
// lead-in with no prose of its own, such as "-a, for example:".
pub data Definition { tags: List<Tag>, body: List<Block>, is_example: Bool }

// Returns the spellings of a stack that's just a bare -r and a --recipient that needs an argument,
// in either order. Those two share as if they were in one label.
pub fn Definition.pair(self) -> List<Spelling>? {
  [above, below] = @tags[..] else return none
  ([first], [second]) = (above.spellings[..], below.spellings[..]) else return none
  if may_borrow(first, second) or may_borrow(second, first) { [first, second] } else { none }
}

fn may_borrow(short: Spelling, long: Spelling) -> Bool {
  names.is_short(short.name.text)
    and short.argument is none
    and names.has_two_hyphens(long.name.text)
    and not long.may_lack_argument()
}

// Whether the block at `at` hangs below an option's label, with no heading in between.
spec fn is_nested(blocks: [Block], at: Int) -> Bool {
  any above in 0..at { is_described_at(blocks, above, at) }
}

spec fn is_described_at(blocks: [Block], above: Int, at: Int) -> Bool {
  hangs_below(blocks, above, at)
    and label_in(blocks[above]) is not none
    and every between in above + 1..at + 1 { blocks[between].kind is not :heading | :subheading }
}

pub spec fn may_be_label(blocks: [Block], at: Int) -> Bool {
  0 <= at < blocks.size and blocks[at].kind is not :display | :heading and not is_nested(blocks, at)
}

pub spec fn is_label_at(blocks: [Block], at: Int, tag: Tag) -> Bool {
  may_be_label(blocks, at)
    and every spelling in tag.spellings { shows_spelling(blocks[at].label(), spelling) }
}

// The labels are one right below another, from `first` on.
pub spec fn is_stack_at(blocks: [Block], first: Int, stack: [Tag]) -> Bool {
  every index, tag in stack { is_label_at(blocks, first + index, tag) }
}

pub spec fn is_text_of(blocks: [Block], body: [Block]) -> Bool {
  every block in body {
    every glyph in block.text { has_glyph(blocks, glyph) }
  }
}

// Each block of the body is one of the page's, or the end of a label.
pub spec fn is_cut_from(blocks: [Block], body: [Block]) -> Bool {
  every block in body {
    blocks.has(block) or any label in blocks {
      label.kind != :display and is_part_of(block.text, label.text)
    }
  }
}

pub spec fn is_found_in(blocks: [Block], definition: Definition) -> Bool {
  is_text_of(blocks, definition.body)
    and is_cut_from(blocks, definition.body)
    and any first in 0..blocks.size { is_stack_at(blocks, first, definition.tags) }
}

// An option that's listed inside another's description is a cross-reference, so the search goes on
// after each definition's body.
pub fn find(blocks: [Block]) -> List<Definition> {
  claim every definition in result { is_found_in(blocks, definition) }

  var found = List<Definition>(), at = 0
  while at < blocks.size {
    invariant every above in 0..at {
      every later in at..blocks.size { not is_described_at(blocks, above, later) }
    }

    first = label_in(blocks[at]) else {
      at += 1
      continue
    }

    var stack: List<Tag> = [first], last = at
    while stacked_label(blocks, last, stack[stack.size - 1]) is some(next) {
      invariant last == at + stack.size - 1 and is_stack_at(blocks, at, stack)
      invariant is_part_of(stack[stack.size - 1].remark, blocks[last].text)

      stack.push(next)
      last += 1
    }

    end = end_of_body(blocks, last)
    if blocks[last].kind != :prose or end > last + 1 {
      remark = remark_block(blocks[last], stack[stack.size - 1])
      is_example = remark.is_empty() and parts.introduces_mentions(blocks[last])
      body = remark + blocks[last + 1..end]
      if not only_names_pages(body) { found.push(Definition { tags: stack, body, is_example }) }
    }

    at = end
  }

  found
}

spec fn is_read_from(block: Block, tag: Tag) -> Bool {
  block.kind is not :display | :heading
    and is_within(tag.remark, block.text)
    and is_part_of(tag.remark, block.text)
    and every spelling in tag.spellings { shows_spelling(block.label(), spelling) }
}

pub fn label_in(block: Block) -> Tag? {
  claim if result is some(tag) { is_read_from(block, tag) }

  tag = try tags.parse(block.label())
  proof glyphs.part_of_part(tag.remark, block.label(), block.text)
  is_label = match block.kind {
    :tag | :subheading => not names_another_page(block.text)
    :prose => tag.remark.is_empty()
      and not reads_as_sentence(block.text, tag)
      and not names_another_page(block.text)
    :item => block.text[0].font == :bold and tag.has_colon
    :heading | :display => false
  }

  if is_label { tag } else { none }
}

// Whether the block at `at` is an option's label with text hanging below it, or below its stack.
pub spec fn is_described(blocks: [Block], at: Int) -> Bool {
  decreases blocks.size - at

  block = blocks.get(at) else return false
  tag = label_in(block) else return false
  block.kind != :subheading
    and (hangs_below(blocks, at, at + 1)
      or runs_on(block, tag)
      or (stacked_label(blocks, at, tag) is not none and is_described(blocks, at + 1)))
}

pub fn which_described(blocks: [Block]) -> List<Bool> {
  claim result.size == blocks.size
  claim every at in 0..blocks.size { result[at] == is_described(blocks, at) }

  var described = List.filled(blocks.size, false)
  for at, block in reverse blocks {
    invariant every left in 0..at { not described[left] }

    if block.kind == :subheading { continue }
    tag = label_in(block) else continue
    described[at] = has_deeper(blocks, at)
      or runs_on(block, tag)
      or (stacked_label(blocks, at, tag) is not none and described[at + 1])
  }

  described
}

// A bullet's text is in the same block as its label, and so may an `.HP`'s be, from the next line.
fn runs_on(block: Block, tag: Tag) -> Bool {
  last = tag.remark.last() else return false
  block.kind == :item or block.text.first()?.line != last.line
}

// Such as ls(1).
pub fn names_another_page(text: [Glyph]) -> Bool {
  for at in 1..text.size {
    if text[at].char == '('
        and glyphs.is_alphanumeric(text[at - 1].char)
        and char_at(text, at + 1) is '1'..='9'
        and char_at(text, at + 2) is ')' | 'a'..='z' {
      return true
    }
  }

  false
}

// An index has nothing below an option but the pages that define it.
fn only_names_pages(body: [Block]) -> Bool {
  not body.is_empty() and body.all(block => {
    block.text
      .split_where(glyph => glyph.char is ' ' | ',')
      .all(word => { word.is_empty() or names_another_page(word) })
  })
}

// Such as "--all implies:", where the last word could pass for an argument.
fn reads_as_sentence(text: [Glyph], tag: Tag) -> Bool {
  ending = char_at(text, text.size - 1)
  (ending == '.' and char_at(text, text.size - 2) != '.')
    or (ending == ':' and tag.spellings.any(spelling => spelling.argument is not none))
}

// Returns the label that's right below the one at `at`, if the two share a description. An option
// with no description of its own looks much the same, so there has to be a sign that they do.
pub fn stacked_label(blocks: [Block], at: Size, above: Tag) -> Tag? {
  claim if result is some(tag) {
    at + 1 < blocks.size
      and blocks[at + 1].level == blocks[at].level
      and is_read_from(blocks[at + 1], tag)
  }

  next = try blocks.get(at + 1)
  if next.position != blocks[at].position + 1
      or next.level != blocks[at].level
      or next.kind != blocks[at].kind
      or next.kind == :item
      or not above.remark.is_empty() {
    return none
  }

  below = try label_in(next)
  if next.is_tight or is_short_and_long(above, below) { below } else { none }
}

fn is_short_and_long(above: Tag, below: Tag) -> Bool {
  ([one], [other]) = (above.spellings[..], below.spellings[..]) else return false
  names.is_short(one.name.text) != names.is_short(other.name.text)
}

// The paragraphs after a bullet or a subheading are level with it, where a label's are deeper.
fn end_of_body(blocks: [Block], label: Size) -> Size {
  claim label < result <= blocks.size
  claim result == blocks.size
    or blocks[result].kind is :heading | :subheading
    or every at in label..result { blocks[result].level <= blocks[at].level }

  if blocks[label].kind == :subheading {
    size = blocks[label + 1..].find_where(block => {
      block.kind is :heading | :subheading or (block.level == 0 and label_in(block) is not none)
    })

    return if size is some(found) { label + 1 + found } else { blocks.size }
  }

  var end = end_of_deeper(blocks, label)
  if blocks[label].kind != :item { return end }
  while blocks.get(end) is some(next)
      and next.level == blocks[label].level
      and next.kind == :prose {
    end = end_of_deeper(blocks, end)
  }

  end
}

fn remark_block(label: Block, tag: Tag) -> List<Block> {
  if tag.remark.is_empty() { return [] }
  [
    Block {
      kind: :prose,
      position: label.position,
      level: label.level + 1,
      is_tight: true,
      text: tag.remark,
    },
  ]
}
