// Sets the usage summary apart, and drops the parts of a page that only mention options, so that
// no later step can take a mention for a definition.
import ./blocks { Block }
import ./lead_ins { are_ends, drops }
import ./sections { Title, is_under_body_headings, roles_under, titles_of }

// `ends` has, for each of the page's blocks, the end of what it introduces.
pub data Parts { summary: List<Block>, body: List<Block>, ends: List<Size> }

pub fn split(blocks: [Block]) -> Parts {
  claim is_body(result.body, blocks, titles_of(blocks))
  claim are_ends(result.ends, blocks, titles_of(blocks))

  split_by(blocks, titles_of(blocks))
}

// It isn't in the summary, under a heading of examples or references, or dropped by a lead-in.
pub spec fn may_define(blocks: [Block], titles: [Title], at: Int) -> Bool {
  is_under_body_headings(titles, at) and not any above in 0..at { drops(blocks, titles, above, at) }
}

// The body has all the blocks that may define options, and no others.
pub spec fn is_body(body: [Block], blocks: [Block], titles: [Title]) -> Bool {
  (every kept in body {
    any at in 0..blocks.size { blocks[at] == kept and may_define(blocks, titles, at) }
  })
    and every at in 0..blocks.size {
      if may_define(blocks, titles, at) { body.has(blocks[at]) }
    }
}

fn split_by(blocks: [Block], titles: [Title]) -> Parts {
  require titles.size == blocks.size
  claim is_body(result.body, blocks, titles)
  claim are_ends(result.ends, blocks, titles)

  roles = roles_under(titles)
  ends = lead_ins.ends_of_introduced(blocks, titles, roles)
  var summary = List<Block>(), body = List<Block>(), resume_at = 0
  for at, block in blocks {
    invariant every later in at..blocks.size {
      (later < resume_at) == any above in 0..at { drops(blocks, titles, above, later) }
    }

    invariant every kept in body {
      any done in 0..at { blocks[done] == kept and may_define(blocks, titles, done) }
    }

    invariant every done in 0..at {
      if may_define(blocks, titles, done) { body.has(blocks[done]) }
    }

    match roles[at] {
      :summary => if block.kind != :heading { summary.push(block) }
      :body => if at >= resume_at { body.push(block) }
      :mention => {}
    }

    if ends[at] > at + 1 and not lead_ins.keeps_its_list(blocks, at) {
      resume_at = max(resume_at, ends[at])
    }
  }

  Parts { summary, body, ends }
}
