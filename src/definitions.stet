// Finds the paragraphs that define options, from how they hang.
import ./blocks { Block, end_of_deeper, hangs_below, has_glyph }
import ./glyphs { is_part_of }
import ./labels { label_in, names_another_page, stacked_label }
import ./lead_ins
import ./tags { Tag, shows_spelling }

// One or more labels, and the text that they share. `last_label` is the block right above that.
pub data Definition { tags: List<Tag>, last_label: read Block, body: List<Block> }

// Whether the block at `at` hangs below an option's label, with no heading in between.
spec fn is_nested(blocks: [Block], at: Int) -> Bool {
  any above in 0..at { is_described_at(blocks, above, at) }
}

spec fn is_described_at(blocks: [Block], above: Int, at: Int) -> Bool {
  hangs_below(blocks, above, at)
    and label_in(blocks[above]) is not none
    and every between in above + 1..at + 1 { blocks[between].kind is not :heading | :subheading }
}

pub spec fn may_be_label(blocks: [Block], at: Int) -> Bool {
  0 <= at < blocks.size and blocks[at].kind is not :display | :heading and not is_nested(blocks, at)
}

pub spec fn is_label_at(blocks: [Block], at: Int, tag: Tag) -> Bool {
  may_be_label(blocks, at)
    and every spelling in tag.spellings { shows_spelling(blocks[at].label(), spelling) }
}

// The labels are one right below another, from `first` on.
pub spec fn is_stack_at(blocks: [Block], first: Int, stack: [Tag]) -> Bool {
  every index, tag in stack { is_label_at(blocks, first + index, tag) }
}

pub spec fn is_text_of(blocks: [Block], body: [Block]) -> Bool {
  every block in body {
    every glyph in block.text { has_glyph(blocks, glyph) }
  }
}

// Each block of the body is one of the page's, or the end of a label.
pub spec fn is_cut_from(blocks: [Block], body: [Block]) -> Bool {
  every block in body {
    blocks.has(block) or any label in blocks {
      label.kind != :display and is_part_of(block.text, label.text)
    }
  }
}

pub spec fn is_found_in(blocks: [Block], definition: Definition) -> Bool {
  is_text_of(blocks, definition.body)
    and is_cut_from(blocks, definition.body)
    and any first in 0..blocks.size { is_stack_at(blocks, first, definition.tags) }
}

// An option that's listed inside another's description is a cross-reference, so the search goes on
// after each definition's body.
pub fn find(blocks: [Block]) -> List<Definition> {
  claim every definition in result { is_found_in(blocks, definition) }

  var found = List<Definition>(), at = 0
  while at < blocks.size {
    invariant every above in 0..at {
      every later in at..blocks.size { not is_described_at(blocks, above, later) }
    }

    first = label_in(blocks[at]) else {
      at += 1
      continue
    }

    var stack: List<Tag> = [first], last = at
    while stacked_label(blocks, last, stack[stack.size - 1]) is some(next) {
      invariant last == at + stack.size - 1 and is_stack_at(blocks, at, stack)
      invariant is_part_of(stack[stack.size - 1].remark, blocks[last].text)

      stack.push(next)
      last += 1
    }

    end = end_of_body(blocks, last)
    if blocks[last].kind != :prose or end > last + 1 {
      last_label = blocks[last]
      body = remark_block(last_label, stack[stack.size - 1]) + blocks[last + 1..end]
      if not only_names_pages(body) { found.push(Definition { tags: stack, last_label, body }) }
    }

    at = end
  }

  found
}

// An index has nothing below an option but the pages that define it.
fn only_names_pages(body: [Block]) -> Bool {
  not body.is_empty() and body.all(block => {
    block.text
      .split_where(glyph => glyph.char is ' ' | ',')
      .all(word => { word.is_empty() or names_another_page(word) })
  })
}

// The paragraphs after a bullet or a subheading are level with it, where a label's are deeper.
fn end_of_body(blocks: [Block], label: Size) -> Size {
  claim label < result <= blocks.size
  claim result == blocks.size
    or blocks[result].kind is :heading | :subheading
    or every at in label..result { blocks[result].level <= blocks[at].level }

  if blocks[label].kind == :subheading {
    size = blocks[label + 1..].find_where(block => {
      block.kind is :heading | :subheading or (block.level == 0 and label_in(block) is not none)
    })

    return if size is some(found) { label + 1 + found } else { blocks.size }
  }

  var end = end_of_deeper(blocks, label)
  if blocks[label].kind != :item { return end }
  while blocks.get(end) is some(next)
      and next.level == blocks[label].level
      and next.kind == :prose {
    end = end_of_deeper(blocks, end)
  }

  end
}

fn remark_block(label: Block, tag: Tag) -> List<Block> {
  if tag.remark.is_empty() { return [] }
  [
    lead_ins.marked(Block {
      kind: :prose,
      position: label.position,
      level: label.level + 1,
      is_tight: true,
      text: tag.remark,
    }),
  ]
}
