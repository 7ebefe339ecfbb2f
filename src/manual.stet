// Reads a whole page, from its bytes to all that's inferred from it. `prepare` and then `infer`
// have the steps in their order.
import gzip
import ./additions
import ./blocks { Block }
import ./budget { Budget, TooManyFindings }
import ./compare { Disagreement }
import ./defaults
import ./escapes { Runaway }
import ./glyphs { Quote }
import ./layout { Include, Page }
import ./lead_ins
import ./omissions
import ./options
import ./parts
import ./roff
import ./rows { Option }
import ./sections { titles_of }
import ./slips
import ./summary

// `disagreements` is none if the page has no usage summary. `left_out` has the first spelling that
// the table lacks from each lead-in's list.
pub data Manual {
  options: List<Option>,
  disagreements: List<Disagreement>?,
  left_out: List<Quote>,
  unread_includes: List<Include>,
}

pub type Refusal = bad_gzip | runaway | too_many_findings | mdoc | redirect(Text) | no_sections

pub fn Refusal.message(self) -> Text {
  match self {
    :bad_gzip => "it's compressed, but is damaged or unpacks to over {max_page_mib} MiB"
    :runaway => "its strings or macros expand without end"
    :too_many_findings => "its findings would be far larger than any real page's"
    :mdoc => "it's written with the mdoc macros, and only the man macros can be read"
    :redirect(target) => "it only points to {target}, so read that page"
    :no_sections => "it has no .SH heading, so it isn't the source of a manual page"
  }
}

// Every option is read from the page's body, which has no example, reference or summary in it.
spec fn is_table_of(table: [Option], page: Page, body: [Block], titles: [sections.Title]) -> Bool {
  parts.is_body(body, page.blocks, titles)
    and every option in table { options.is_inferred_from(body, option) }
}

spec fn names_lines_up_to(option: Option, last: Int) -> Bool {
  (every choice in option.choices { 1 <= choice.line <= last })
    and every spelling in option.spellings {
      1 <= spelling.name.line <= last
        and if spelling.argument is some(argument) { 1 <= argument.line <= last }
    }
}

spec fn is_compared_with(manual: Manual, shown: [Block]) -> Bool {
  shown.is_empty()
    or (manual.disagreements is some(found)
      and compare.tells_of_undefined(found, summary.read(shown, manual.options), manual.options))
}

spec fn warns_of_lists(
  manual: Manual,
  blocks: [Block],
  ends: [Size],
  titles: [sections.Title],
) -> Bool {
  lead_ins.are_ends(ends, blocks, titles)
    and omissions.tells_of_left_out(manual.left_out, blocks, ends, manual.options)
}

proof fn lines_exist(body: [Block], option: Option, last: Int) {
  require options.is_inferred_from(body, option), layout.are_from_page(body, last)
  claim names_lines_up_to(option, last)
}

pub fn read(bytes: [u8]) -> Manual {
  claim if succeeds {
    page = prepare(decode(unpack(bytes)))
    is_table_of(result.options, page, parts.split(page.blocks).body, titles_of(page.blocks))
  }

  claim if succeeds { additions.adds_only_new_negations(result.options) }

  // No line is named that the page doesn't have.
  claim if succeeds {
    every option in result.options {
      names_lines_up_to(option, decode(unpack(bytes)).lines().size)
    }
  }

  claim if succeeds {
    shown = parts.split(prepare(decode(unpack(bytes))).blocks).summary
    is_compared_with(result, shown)
  }

  claim if succeeds {
    blocks = prepare(decode(unpack(bytes))).blocks
    warns_of_lists(result, blocks, parts.split(blocks).ends, titles_of(blocks))
  }

  text = decode(unpack(bytes))
  page = prepare(text) catch Runaway(_) { fail Refusal.runaway }
  if not page.blocks.any(block => block.kind == :heading) {
    if page.is_mdoc { fail Refusal.mdoc }
    if page.includes.first() is some(include) { fail Refusal.redirect(include.name) }
    fail Refusal.no_sections
  }

  inferred = infer(page) catch TooManyFindings(_) { fail Refusal.too_many_findings }
  spec body = parts.split(page.blocks).body
  prove every option in inferred.options { names_lines_up_to(option, text.lines().size) } by {
    lines_exist(body, option, text.lines().size)
  }

  inferred
}

// Lays the page out, and makes its blocks ready to be read.
pub fn prepare(text: Str) -> Page {
  claim if succeeds { layout.are_from_page(result.blocks, text.lines().size) }
  claim if succeeds {
    roff.read(text) returns pieces and layout.is_laid_out(result.blocks, pieces, pieces.size)
  }

  var page = layout.lay_out(text)
  lead_ins.mark(edit page.blocks)
  slips.mend(edit page.blocks, page.unclosed)

  // This needs the mended levels, since a plain line is only a label if text hangs below it.
  defaults.drop(edit page.blocks)
  page
}

fn infer(page: Page) -> Manual {
  claim if succeeds {
    is_table_of(result.options, page, parts.split(page.blocks).body, titles_of(page.blocks))
  }

  claim if succeeds { additions.adds_only_new_negations(result.options) }
  claim if succeeds { is_compared_with(result, parts.split(page.blocks).summary) }
  claim if succeeds {
    warns_of_lists(result, page.blocks, parts.split(page.blocks).ends, titles_of(page.blocks))
  }

  split = parts.split(page.blocks)
  var budget = Budget.new()
  defined = options.infer(split.body, edit budget)
  disagreements = if split.summary.is_empty() {
    none
  } else {
    compare.disagreements(summary.read(split.summary, defined), defined, edit budget)
  }

  left_out = omissions.find(page.blocks, split.ends, defined)
  Manual { options: defined, disagreements, left_out, unread_includes: page.includes }
}

// This applies both before and after unpacking. The largest real pages are about 1 MiB.
pub const max_page_mib = 16

fn unpack(bytes: [u8]) -> List<u8> {
  if bytes is not [0x1f, 0x8b, ..] { return bytes }
  gzip.decompress(bytes, max_output: max_page_mib << 20) catch _ { fail Refusal.bad_gzip }
}

// Older pages are in Latin-1.
fn decode(bytes: [u8]) -> Text {
  if bytes.utf8() is some(text) { return text.trim_prefix("\u{feff}") }
  var text = ""
  for byte in bytes { text.push_char(Char(byte)) }
  text
}
