// Sets the usage summary apart, and drops the parts of a page that only mention options, so that
// no later step can take a mention for a definition.
import ./glyphs { char_at }
import ./layout { Block }
import ./wording { Words, example_words, sentences }

type Role = body | summary | mention

pub data Parts { summary: List<Block>, body: List<Block> }

pub fn split(blocks: [Block]) -> Parts {
  roles = section_roles(blocks)
  var parts = Parts { summary: [], body: [] }, resume_at = 0
  for at, block in blocks {
    match roles[at] {
      :summary => if block.kind != :heading { parts.summary.push(block) }
      :body => if at >= resume_at {
        parts.body.push(block)
        if introduces_mentions(block) { resume_at = end_of_introduced(blocks, at) }
      }
      :mention => {}
    }
  }

  parts
}

// Returns each block's role, going by the headings above it.
fn section_roles(blocks: [Block]) -> List<Role> {
  var roles = List<Role>(), section = Role.mention, current = Role.mention
  for block in blocks {
    if block.kind == :heading {
      section = section_role(block)
      current = section
    } else if block.kind == :subheading {
      current = if is_mention_heading(block) { :mention } else { section }
    }

    roles.push(current)
  }

  roles
}

const summary_headings: List<Text> = ["synopsis", "synopses", "sinopsis", "ringkasan", "ikhtisar"]

// These often label a paragraph with an option or a negative number, without defining it.
const other_headings: List<Text> = [
  "name", "nama", "history", "sejarah", "riwayat", "bugs", "kutu", "diagnostics", "diagnosa",
  "exit status", "exit codes", "exit values", "status keluar", "return value", "return values",
  "nilai kembali",
]

const reference_words: List<Text> = [
  "see also", "references", "lihat juga", "lihat pula", "rujukan",
]

fn section_role(heading: Block) -> Role {
  words = Words(heading.text)
  if is_mention_heading(heading) or words.is_any(other_headings) { return :mention }
  if words.starts_with_any(summary_headings) { :summary } else { :body }
}

fn is_mention_heading(heading: Block) -> Bool {
  words = Words(heading.text)
  words.has_any(example_words) or words.starts_with_any(reference_words)
}

// Whether this is a lead-in such as "For example:", or a small title such as "See also".
fn introduces_mentions(block: Block) -> Bool {
  if block.kind is :heading | :subheading | :display or char_at(block.text, 0) == '-' {
    return false
  }

  all = sentences(block.text)
  words = Words(all.last() else return false)
  if words.is_any(example_words) or words.is_any(reference_words) { return true }
  if block.kind == :tag and words.starts_with_any(["example", "contoh"]) { return true }
  char_at(block.text, block.text.size - 1) == ':'
    and (words.has_any(example_words)
      or words.has_any(["see also", "lihat juga"])
      or words.starts_with_any(["see", "lihat"]))
}

// A lead-in introduces the deeper text below it, or else the list or the paragraph that comes next.
fn end_of_introduced(blocks: [Block], lead_in: Size) -> Size {
  level = blocks[lead_in].level
  var end = end_of_deeper(blocks, lead_in)
  if end > lead_in + 1 or blocks[lead_in].kind == :tag { return end }
  while end < blocks.size and blocks[end].level == level and is_in_list(blocks, end) {
    end = end_of_deeper(blocks, end)
  }

  end
}

fn is_in_list(blocks: [Block], at: Size) -> Bool {
  block = blocks[at]
  match block.kind {
    :tag | :item => true
    :prose => char_at(block.text, 0) == '-' or end_of_deeper(blocks, at) > at + 1
    :heading | :subheading | :display => false
  }
}

// Returns the end of the blocks that hang below the one at `at`.
pub fn end_of_deeper(blocks: [Block], at: Size) -> Size {
  require at < blocks.size

  var end = at + 1
  while end < blocks.size and blocks[end].level > blocks[at].level { end += 1 }
  end
}
