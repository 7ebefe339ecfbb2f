// Finds the paragraphs that define options, from how they hang.
import ./glyphs { Glyph, char_at }
import ./layout { Block }
import ./names
import ./parts { end_of_deeper }
import ./tags { Tag }

// One or more labels, and the text that they share.
pub data Definition { tags: List<Tag>, body: List<Block> }

// An option that's listed inside another's description is a cross-reference, so the search goes on
// after each definition's body.
pub fn find(blocks: [Block]) -> List<Definition> {
  var found = List<Definition>(), at = 0
  while at < blocks.size {
    first = label_in(blocks[at]) else {
      at += 1
      continue
    }

    var stack: List<Tag> = [first], last = at
    while stacked_label(blocks, last, stack[stack.size - 1]) is some(next) {
      stack.push(next)
      last += 1
    }

    end = end_of_body(blocks, last)
    if blocks[last].kind != :prose or end > last + 1 {
      body = remark_block(blocks[last], stack[stack.size - 1]) + blocks[last + 1..end]
      found.push(Definition { tags: stack, body })
    }

    at = end
  }

  found
}

fn label_in(block: Block) -> Tag? {
  tag = try tags.parse(block.text)
  is_label = match block.kind {
    :tag | :subheading => not names_another_page(block.text)
    :prose => tag.remark.is_empty()
      and not reads_as_sentence(block.text, tag)
      and not names_another_page(block.text)
    :item => block.text[0].font == :bold and tag.has_colon
    :heading | :display => false
  }

  if is_label { tag } else { none }
}

// Such as ls(1).
fn names_another_page(text: [Glyph]) -> Bool {
  for at in 1..text.size {
    if text[at].char == '('
        and glyphs.is_alphanumeric(text[at - 1].char)
        and char_at(text, at + 1) is '1'..='9'
        and char_at(text, at + 2) is ')' | 'a'..='z' {
      return true
    }
  }

  false
}

// Such as "--all implies:", where the last word could pass for an argument.
fn reads_as_sentence(text: [Glyph], tag: Tag) -> Bool {
  ending = char_at(text, text.size - 1)
  (ending == '.' and char_at(text, text.size - 2) != '.')
    or (ending == ':' and tag.spellings.any(spelling => spelling.argument is not none))
}

// Returns the label that's right below the one at `at`, if the two share a description. An option
// with no description of its own looks much the same, so there has to be a sign that they do.
fn stacked_label(blocks: [Block], at: Size, above: Tag) -> Tag? {
  next = try blocks.get(at + 1)
  if next.level != blocks[at].level
      or next.kind != blocks[at].kind
      or next.kind == :item
      or not above.remark.is_empty() {
    return none
  }

  below = try label_in(next)
  if next.is_tight or is_short_and_long(above, below) { below } else { none }
}

fn is_short_and_long(above: Tag, below: Tag) -> Bool {
  ([one], [other]) = (above.spellings[..], below.spellings[..]) else return false
  names.is_short(one.name.text) != names.is_short(other.name.text)
}

// The paragraphs after a bullet or a subheading are level with it, where a label's are deeper.
fn end_of_body(blocks: [Block], label: Size) -> Size {
  if blocks[label].kind == :subheading {
    size = blocks[label + 1..].find_where(block => {
      block.kind is :heading | :subheading or (block.level == 0 and label_in(block) is not none)
    })

    return if size is some(found) { label + 1 + found } else { blocks.size }
  }

  var end = end_of_deeper(blocks, label)
  if blocks[label].kind != :item { return end }
  while blocks.get(end) is some(next)
      and next.level == blocks[label].level
      and next.kind == :prose {
    end = end_of_deeper(blocks, end)
  }

  end
}

fn remark_block(label: Block, tag: Tag) -> List<Block> {
  if tag.remark.is_empty() { return [] }
  [Block { kind: :prose, level: label.level + 1, is_tight: true, text: tag.remark }]
}
