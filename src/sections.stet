// Tells from its headings whether a block is in the summary, may define options or only mentions
// them.
import ./blocks { Block }
import ./cues
import ./glyphs
import ./wording { Words }

pub type Role = body | summary | mention

// What a heading says about the blocks after it. Any other block is untitled.
pub type Title = section(Role) | subsection(is_mention: Bool) | untitled

// Elsewhere than right after NAME, or beside another summary, SYNTAX may well hold definitions.
pub fn titles_of(blocks: [Block]) -> List<Title> {
  claim result.size == blocks.size

  var titles = blocks.map(block => title_of(block)), is_after_name = false
  if has_summary(blocks, titles) { return titles }
  for at, block in blocks {
    if block.kind != :heading { continue }
    if is_after_name and is_just(block, ["syntax", "sintaks"]) { titles[at] = :section(:summary) }
    is_after_name = Words(block.text).is_any(["name", "nama"])
  }

  titles
}

fn has_summary(blocks: [Block], titles: [Title]) -> Bool {
  for at, role in roles_under(titles) {
    if role == :summary and blocks[at].kind != :heading { return true }
  }

  false
}

// `Words` would leave out what's in parentheses.
fn is_just(heading: Block, words: [Text]) -> Bool {
  Words(heading.text).is_any(words) and not glyphs.has_char(heading.text, '(')
}

fn title_of(block: Block) -> Title {
  match block.kind {
    :heading => :section(section_role(block))
    :subheading => :subsection(is_mention_heading(Words(block.text)))
    :tag | :item | :prose | :display => :untitled
  }
}

const summary_headings: List<Text> = ["synopsis", "synopses", "sinopsis", "ringkasan", "ikhtisar"]

// These often label a paragraph with an option or a negative number, without defining it.
const other_headings: List<Text> = [
  "name", "nama", "history", "sejarah", "riwayat", "bugs", "kutu", "diagnostics", "diagnosa",
  "exit status", "exit codes", "exit values", "status keluar", "return value", "return values",
  "nilai kembali",
]

fn section_role(heading: Block) -> Role {
  words = Words(heading.text)
  if is_mention_heading(words) or words.is_any(other_headings) { return :mention }
  if words.starts_with_any(summary_headings) { :summary } else { :body }
}

fn is_mention_heading(words: Words) -> Bool {
  words.has_any(cues.example_words) or words.starts_with_any(cues.reference_titles)
}

// Whether the block at `at` is in a section that may define options.
spec fn in_body_section(titles: [Title], at: Int) -> Bool {
  title = titles.get(at) else return false
  if title is :section(role) { role == :body } else { in_body_section(titles, at - 1) }
}

spec fn in_mention_subsection(titles: [Title], at: Int) -> Bool {
  title = titles.get(at) else return false
  match title {
    :section(_) => false
    :subsection(is_mention) => is_mention
    :untitled => in_mention_subsection(titles, at - 1)
  }
}

pub spec fn is_under_body_headings(titles: [Title], at: Int) -> Bool {
  in_body_section(titles, at) and not in_mention_subsection(titles, at)
}

pub fn roles_under(titles: [Title]) -> List<Role> {
  claim result.size == titles.size
  claim every at in 0..titles.size { (result[at] == :body) == is_under_body_headings(titles, at) }

  var roles = List<Role>(), section = Role.mention, is_mention = false
  for at, title in titles {
    invariant (section == :body) == in_body_section(titles, at - 1)
    invariant is_mention == in_mention_subsection(titles, at - 1)

    match title {
      :section(role) => {
        section = role
        is_mention = false
      }
      :subsection(mentions) => is_mention = mentions
      :untitled => {}
    }

    roles.push(if is_mention { :mention } else { section })
  }

  roles
}
