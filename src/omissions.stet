// Finds the options that lead-ins keep out of the table, since some of those may be real.
import ./compare { defines }
import ./definitions { is_described, label_in }
import ./glyphs { Quote }
import ./layout { Block }
import ./options { Option }
import ./parts { Title, introduces }

// The name is the first that the table lacks in the label at `at`. A plain line is only a label if
// it's described.
spec fn is_lacking(blocks: [Block], table: [Option], at: Int, name: Quote) -> Bool {
  block = blocks.get(at) else return false
  tag = label_in(block) else return false
  (block.kind != :prose or is_described(blocks, at)) and any index, spelling in tag.spellings {
    spelling.name == name
      and not defines(table, name.text)
      and every earlier in tag.spellings[..index] { defines(table, earlier.name.text) }
  }
}

spec fn lacks_any(blocks: [Block], table: [Option], at: Int) -> Bool {
  block = blocks.get(at) else return false
  tag = label_in(block) else return false
  (block.kind != :prose or is_described(blocks, at))
    and any spelling in tag.spellings { not defines(table, spelling.name.text) }
}

// Where a lead-in's list has a spelling that the table lacks, that or an earlier one in the list is
// named, and nothing else is.
pub spec fn tells_of_left_out(
  named: [Quote],
  blocks: [Block],
  titles: [Title],
  table: [Option],
) -> Bool {
  (every lead_in in 0..blocks.size {
    every at in lead_in + 1..blocks.size {
      if introduces(blocks, titles, lead_in, at) and lacks_any(blocks, table, at) {
        any first in lead_in + 1..at + 1 {
          any name in named { is_lacking(blocks, table, first, name) }
        }
      }
    }
  })
    and every name in named {
      any at in 0..blocks.size {
        is_lacking(blocks, table, at, name)
          and any lead_in in 0..at { introduces(blocks, titles, lead_in, at) }
      }
    }
}
