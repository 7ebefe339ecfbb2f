// Finds the lead-ins, such as "For example:", and what each one introduces.
import ./blocks { Block, Kind, hangs_below, has_deeper }
import ./cues
import ./glyphs { char_at, has_text_at }
import ./labels { are_described, is_described, label_in, which_described }
import ./names
import ./sections { Role, Title, is_under_body_headings }
import ./tags
import ./wording { Words }

// Reads each block's wording once, so that the later steps only have to look at `is_lead_in`.
pub fn mark(edit blocks: [Block]) {
  claim every at, block in blocks {
    block.kind == (old blocks)[at].kind and block.text == (old blocks)[at].text
  }

  for edit block in blocks { block.is_lead_in = has_lead_in_wording(block) }
}

// This is for a block that a later step cuts from another, whose wording may differ.
pub fn marked(take block: Block) -> Block {
  is_lead_in = has_lead_in_wording(block)
  Block { ..block, is_lead_in }
}

// Whether this is a lead-in such as "For example:", or a small title such as "See also".
fn has_lead_in_wording(block: Block) -> Bool {
  if block.kind == :display { return false }

  // Inside its quotes or brackets, a name such as --example would be read as a word.
  label = tags.unquoted(block.label())
  text = if char_at(label, 0) == '-' { label } else { block.text[..] }
  last_start = wording.last_sentence_start(text)
  words = Words(text[last_start..])
  if words.is_any(cues.example_words) or words.is_any(cues.reference_titles) { return true }
  is_title = block.kind == :tag or text.all(glyph => glyph.font != :roman or glyph.char == ' ')
  if is_title
      and names.name_end(text, 0) is none
      and Words(text).starts_with_any(cues.example_titles) {
    return true
  }

  // A label of several sentences is the first line of a paragraph, which may break off anywhere.
  ending = char_at(text, text.size - 1)
  breaks_off = words.ends_with_any(cues.abbreviated_endings)
    or (ending != '.' and words.ends_with_any(cues.open_endings))
  if breaks_off and (block.kind != :tag or last_start == 0) { return true }
  ending == ':'
    and (words.has_any(cues.example_words)
      or words.has_any(cues.see_also)
      or words.starts_with_any(cues.reference_verbs))
}

spec fn starts_entry(blocks: [Block], at: Int) -> Bool {
  block = blocks.get(at) else return false
  is_above_deeper = blocks.get(at + 1) is some(next) and next.level > block.level
  block.kind is :tag | :item
    or (block.kind == :prose and (is_above_deeper or block.text.first()?.char == '-'))
}

// Whether the block at `at` is in a list that starts right after `above`, and is level with it.
// Its entries have one style, but if the first is a described option, it has any others of those.
spec fn is_listed_after(blocks: [Block], above: Int, at: Int) -> Bool {
  0 <= above < at < blocks.size
    and blocks[above].kind != :tag
    and blocks[above + 1].level == blocks[above].level
    and every between in above + 1..at + 1 {
      blocks[between].level > blocks[above].level
        or (blocks[between].level == blocks[above].level
          and ((blocks[between].kind == blocks[above + 1].kind and starts_entry(blocks, between))
            or (is_described(blocks, above + 1) and is_described(blocks, between))))
    }
}

spec fn follows(blocks: [Block], lead_in: Int, at: Int) -> Bool {
  hangs_below(blocks, lead_in, at) or is_listed_after(blocks, lead_in, at)
}

spec fn is_lead_in(blocks: [Block], titles: [Title], at: Int) -> Bool {
  blocks.get(at) is some(block)
    and block.is_lead_in
    and titles.get(at) == :untitled
    and is_under_body_headings(titles, at)
}

spec fn introduces(blocks: [Block], titles: [Title], lead_in: Int, at: Int) -> Bool {
  is_lead_in(blocks, titles, lead_in) and follows(blocks, lead_in, at)
}

// A lead-in may be an option's label too. What hangs below it then stays, as its description.
pub spec fn drops(blocks: [Block], titles: [Title], lead_in: Int, at: Int) -> Bool {
  introduces(blocks, titles, lead_in, at)
    and not (hangs_below(blocks, lead_in, lead_in + 1) and label_in(blocks[lead_in]) is not none)
}

pub spec fn are_ends(ends: [Size], blocks: [Block], titles: [Title]) -> Bool {
  ends.size == blocks.size and every above, end in ends {
    end <= blocks.size
      and every at in above + 1..blocks.size { (at < end) == introduces(blocks, titles, above, at) }
  }
}

// How a list that's level with its lead-in starts.
data Style { kind: Kind, is_described: Bool }

// A lead-in introduces the deeper text below it, or else the list or the paragraph that comes next.
// Returns where that ends for each block, which is right after any other than a lead-in. Lists may
// hold many more lead-ins, so all those of one style are followed in one pass.
pub fn ends_of_introduced(blocks: [Block], titles: [Title], roles: [Role]) -> List<Size> {
  require titles.size == blocks.size and roles.size == blocks.size
  claim result.size == blocks.size
  claim every at, end in result {
    if titles[at] == :untitled and roles[at] == :body and blocks[at].is_lead_in {
      ends_at(blocks, at, end)
    } else {
      end == at + 1
    }
  }

  described = which_described(blocks)
  var ends = List<Size>(), by_style = Map<Style?, List<Size>>()
  for at, title in titles {
    invariant every style, known in by_style { are_ends_in(blocks, style, known) }

    if title != :untitled or roles[at] != :body or not blocks[at].is_lead_in {
      ends.push(at + 1)
      continue
    }

    style = style_after(blocks, described, at)
    if not by_style.has(style) { by_style[style] = ends_in_style(blocks, described, style) }
    ends.push(by_style[style][at])
  }

  ends
}

spec fn are_ends_in(blocks: [Block], style: Style?, ends: [Size]) -> Bool {
  ends.size == blocks.size and every at, end in ends {
    if has_style(blocks, at, style) { ends_at(blocks, at, end) }
  }
}

spec fn ends_at(blocks: [Block], lead_in: Int, end: Int) -> Bool {
  end <= blocks.size
    and every at in lead_in + 1..blocks.size { (at < end) == follows(blocks, lead_in, at) }
}

spec fn has_style(blocks: [Block], lead_in: Int, style: Style?) -> Bool {
  block = blocks.get(lead_in) else return false
  first = blocks.get(lead_in + 1) else return style is none
  if block.kind == :tag or first.level != block.level { return style is none }
  style is some(own)
    and own.kind == first.kind
    and own.is_described == is_described(blocks, lead_in + 1)
}

fn style_after(blocks: [Block], described: [Bool], lead_in: Size) -> Style? {
  proved require are_described(blocks, described), lead_in < blocks.size
  claim has_style(blocks, lead_in, result)

  first = try blocks.get(lead_in + 1)
  if blocks[lead_in].kind == :tag or first.level != blocks[lead_in].level { return none }
  Style { kind: first.kind, is_described: described[lead_in + 1] }
}

fn ends_in_style(blocks: [Block], described: [Bool], style: Style?) -> List<Size> {
  proved require are_described(blocks, described)
  claim are_ends_in(blocks, style, result)

  is_entry = List.filled_by(blocks.size, at => {
    style is some(first)
      and ((blocks[at].kind == first.kind and is_in_list(blocks, at))
        or (first.is_described and described[at]))
  })

  ends_of_lists(blocks, is_entry)
}

fn is_in_list(blocks: [Block], at: Size) -> Bool {
  claim result == starts_entry(blocks, at)

  block = blocks[at]
  match block.kind {
    :tag | :item => true
    :prose => char_at(block.text, 0) == '-' or has_deeper(blocks, at)
    :heading | :subheading | :display => false
  }
}

spec fn goes_on(blocks: [Block], is_entry: [Bool], above: Int, at: Int) -> Bool {
  0 <= above < at < min(blocks.size, is_entry.size)
    and (blocks[at].level > blocks[above].level
      or (blocks[at].level == blocks[above].level and is_entry[at]))
}

spec fn stops_at(blocks: [Block], is_entry: [Bool], above: Int, end: Int) -> Bool {
  above < end <= blocks.size
    and (every at in above + 1..end { goes_on(blocks, is_entry, above, at) })
    and not goes_on(blocks, is_entry, above, end)
}

// Returns for each block the first later one that's neither deeper nor an entry at its level.
fn ends_of_lists(blocks: [Block], is_entry: [Bool]) -> List<Size> {
  require is_entry.size == blocks.size
  claim result.size == blocks.size
  claim every above in 0..blocks.size { stops_at(blocks, is_entry, above, result[above]) }

  var ends: List<Size> = List.filled(blocks.size, blocks.size)
  for above in reverse 0..blocks.size {
    invariant every done in above..blocks.size { stops_at(blocks, is_entry, done, ends[done]) }

    level = blocks[above].level
    var end = above + 1
    while blocks.get(end) is some(next)
        and (next.level > level or (next.level == level and is_entry[end])) {
      invariant above < end <= blocks.size
      invariant every at in above + 1..end { goes_on(blocks, is_entry, above, at) }

      end = ends[end]
    }

    ends[above] = end
  }

  ends
}

// A lead-in may be an option's label too, as "--mix Mix them in, for example:" is. What hangs below
// it then stays on the page as its description, and `own_paragraphs` passes over the example there.
pub fn keeps_its_list(blocks: [Block], lead_in: Size) -> Bool {
  has_deeper(blocks, lead_in) and label_in(blocks[lead_in]) is not none
}

// Returns the positions of a description's blocks that aren't examples or references as a whole.
// The lists of most lead-ins are gone already, but a plain paragraph after one isn't.
pub fn own_paragraphs(label: Block, description: [Block]) -> List<Size> {
  claim every at in result { at < description.size and description[at].kind != :display }

  (list_start, list_end) = kept_list(label, description)
  var own = List<Size>(), sample: Size? = none
  for at, block in description {
    if list_start <= at < list_end { continue }
    if sample is some(first) and goes_on_sample(description[first], block) { continue }
    is_sample = has_text_at(block.text, 0, "$ ") or is_right_after_lead_in(description, at)
    sample = if is_sample { at } else { none }
    if not is_sample and block.kind != :display { own.push(at) }
  }

  own
}

// Returns where the list that a label keeps starts and ends in its description. Any prose of the
// label's own is the first block there. With none, as in "-a, for example:", it's all the list.
fn kept_list(label: Block, description: [Block]) -> (Size, Size) {
  has_prose = description.first()?.position == label.position
  if label.is_lead_in and not has_prose { return (0, description.size) }
  if not is_right_after_lead_in(description, 1) { return (0, 0) }
  described = which_described(description)
  (1, ends_in_style(description, described, style_after(description, described, 0))[0])
}

// Whether there's a lead-in above the block at `at`, with nothing dropped between them.
fn is_right_after_lead_in(blocks: [Block], at: Size) -> Bool {
  above = blocks.get(at - 1) else return false
  above.is_lead_in and blocks.get(at)?.position == above.position + 1
}

fn goes_on_sample(first: Block, next: Block) -> Bool {
  next.level > first.level
    or (next.level == first.level and next.kind == first.kind and next.is_tight)
}
