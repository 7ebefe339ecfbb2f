// An `.RS` that comes right before an option and is never closed is a slip, which would put the
// rest of the section's options inside one description. This takes its indentation back.
import ./blocks { Block }
import ./defaults { without_default }
import ./glyphs { char_at }
import ./layout { Unclosed }

pub fn mend(edit blocks: [Block], unclosed: [Unclosed]) {
  claim every at, block in blocks {
    block.kind == (old blocks)[at].kind and block.text == (old blocks)[at].text
  }

  for section in unclosed {
    var excess = 0
    slips = slips_in(blocks[..section.section_end], section.starts)
    for at in (slips.keys().min() else section.section_end)..section.section_end {
      excess += slips.get(at) else 0
      blocks[at].level -= excess
    }
  }
}

// Returns how many slips start at each block. A block is read once, however many do. A default
// mustn't change the findings, so the blocks on both sides of the `.RS` are read without one.
fn slips_in(blocks: [Block], starts: [Size]) -> Map<Int, Int> {
  var slips = Map<Int, Int>()
  for start in starts { slips.increment(start) }
  slips.retain((at, _) => is_option(blocks, at) and not announces_list(blocks, at - 1))
  slips
}

fn is_option(blocks: [Block], at: Int) -> Bool {
  block = blocks.get(at) else return false
  block.kind == :tag and char_at((without_default(blocks, at) else block).label(), 0) == '-'
}

fn announces_list(blocks: [Block], at: Int) -> Bool {
  written = blocks.get(at) else return false
  block = without_default(blocks, at) else written
  block.text.last()?.char == ':' or block.is_lead_in
}
