// Finds the options that lead-ins keep out of the table, since some of those may be real.
import ./blocks { Block }
import ./glyphs { Quote }
import ./labels { are_described, is_described, label_in, which_described }
import ./rows { Option, defined_names, defines }

// The name is the first that the table lacks in the label at `at`. A plain line is only a label if
// it's described.
spec fn is_lacking(blocks: [Block], table: [Option], at: Int, name: Quote) -> Bool {
  opaque
  block = blocks.get(at) else return false
  tag = label_in(block) else return false
  (block.kind != :prose or is_described(blocks, at)) and any index, spelling in tag.spellings {
    spelling.name == name
      and not defines(table, name.text)
      and every earlier in tag.spellings[..index] { defines(table, earlier.name.text) }
  }
}

spec fn lacks_any(blocks: [Block], table: [Option], at: Int) -> Bool {
  opaque
  block = blocks.get(at) else return false
  tag = label_in(block) else return false
  (block.kind != :prose or is_described(blocks, at))
    and any spelling in tag.spellings { not defines(table, spelling.name.text) }
}

// Where a lead-in's list has a spelling that the table lacks, that or an earlier one in the list is
// named, and nothing else is.
pub spec fn tells_of_left_out(
  named: [Quote],
  blocks: [Block],
  ends: [Size],
  table: [Option],
) -> Bool {
  (every lead_in, end in ends { is_told_of(named, blocks, table, lead_in, end) })
    and every name in named { is_left_out(blocks, ends, table, name) }
}

spec fn is_left_out(blocks: [Block], ends: [Size], table: [Option], name: Quote) -> Bool {
  any lead_in, end in ends {
    any at in lead_in + 1..end { is_lacking(blocks, table, at, name) }
  }
}

spec fn is_told_of(
  named: [Quote],
  blocks: [Block],
  table: [Option],
  lead_in: Int,
  end: Int,
) -> Bool {
  every at in lead_in + 1..end {
    if lacks_any(blocks, table, at) {
      any first in lead_in + 1..at + 1 {
        any name in named { is_lacking(blocks, table, first, name) }
      }
    }
  }
}

// `ends` has the end of what each block introduces. Lists may overlap, so a label that's the first
// of several is named once, and is read only once.
pub fn find(blocks: [Block], ends: [Size], table: [Option]) -> List<Quote> {
  proved require ends.size == blocks.size and every end in ends { end <= blocks.size }
  claim tells_of_left_out(result, blocks, ends, table)

  described = which_described(blocks)
  known = defined_names(table)
  var named = List<Quote>(), at = 0, last_named = 0
  for lead_in, end in ends {
    invariant 0 <= last_named <= at <= blocks.size
    invariant last_named == 0 or any name in named { is_lacking(blocks, table, last_named, name) }
    invariant every passed in lead_in + 1..at { not lacks_any(blocks, table, passed) }
    invariant every done in 0..lead_in { is_told_of(named, blocks, table, done, ends[done]) }

    if last_named > lead_in { continue }
    at = max(at, lead_in + 1)
    while at < end {
      invariant every passed in lead_in + 1..at { not lacks_any(blocks, table, passed) }

      if first_lacking(blocks, at, described, known, proof_only(table)) is some(name) {
        named.push(name)
        last_named = at
        break
      }

      at += 1
    }
  }

  named
}

fn first_lacking(
  blocks: [Block],
  at: Size,
  described: [Bool],
  known: Set<Text>,
  table: ProofOnly<List<Option>>,
) -> Quote? {
  proved require at < blocks.size and are_described(blocks, described)
  proved require every name: Text { known.has(name) == defines(table, name) }
  claim if result is some(name) {
    is_lacking(blocks, table, at, name)
  } else {
    not lacks_any(blocks, table, at)
  }

  if blocks[at].kind == :prose and not described[at] { return none }
  tag = try label_in(blocks[at])
  index = try tag.spellings.find_where(spelling => not known.has(spelling.name.text))
  tag.spellings[index].name
}
