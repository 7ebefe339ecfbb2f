// Lays a page out as a flat list of blocks, each with how deeply it's indented.
import ./blocks { Block, Kind }
import ./glyphs { Glyph, text_of, trimmed }
import ./roff { Piece }

// Another file that the page asks for with `.so`.
pub data Include { name: Text, line: Int }

// Where each `.RS` starts that was still open at the end of a section, as positions of blocks.
pub data Unclosed { starts: List<Size>, section_end: Size }

pub data Page {
  blocks: List<Block> = [],
  unclosed: List<Unclosed> = [],
  includes: List<Include> = [],
  is_mdoc: Bool = false,
}

// An `.RS` that's still open, with the margin that it replaced and where its blocks start.
data Inset { outer_margin: Int, first_block: Size, is_indented: Bool }

type Layout {
  page: Page = Page {},
  insets: List<Inset> = [],
  margin: Int = 0,
  // How far the next block is past the margin, and what it will be.
  indent: Int = 0,
  next_kind: Kind = :prose,
  is_tight: Bool = false,
  // Whether more text goes on the end of the last block.
  is_open: Bool = false,
  is_hanging: Bool = false,
  is_filling: Bool = true,
  // Whether an `.EX` or a `.TS` is open, which a `.fi` inside it doesn't end.
  is_in_display: Bool = false,
  has_spacing: Bool = true,
}

fn Layout.is_unfilled(self) -> Bool { @is_in_display or not @is_filling }

// Whether the last `.nf`, `.EX` or `.TS` up to `at` is still in force.
spec fn in_no_fill(pieces: [Piece], at: Int) -> Bool {
  piece = pieces.get(at) else return false
  if piece is :request("nf" | "EX" | "TS", _) { return true }
  piece is not :request("fi" | "EE" | "TE" | "SH" | "SS", _) and in_no_fill(pieces, at - 1)
}

spec fn in_display(pieces: [Piece], at: Int) -> Bool {
  piece = pieces.get(at) else return false
  if piece is :request("EX" | "TS", _) { return true }
  piece is not :request("EE" | "TE" | "SH" | "SS", _) and in_display(pieces, at - 1)
}

// The glyph is the text's own, or is a space or a bracket that was put beside one on its line.
pub spec fn comes_from(glyph: Glyph, text: [Glyph]) -> Bool {
  any own in text {
    own.line == glyph.line and (own == glyph or glyph.char is ' ' | '[' | ']')
  }
}

spec fn may_hold(kind: Kind, glyph: Glyph, text: [Glyph], is_unfilled: Bool) -> Bool {
  comes_from(glyph, text) and (kind is :display | :heading | :subheading or not is_unfilled)
}

// Each glyph comes from a piece with its line unchanged, and no unfilled text is in a paragraph.
pub spec fn is_laid_out(blocks: [Block], pieces: [Piece], count: Int) -> Bool {
  every block in blocks {
    every glyph in block.text {
      any at in 0..min(count, pieces.size) {
        may_hold(
          block.kind,
          glyph,
          pieces[at].glyphs(),
          in_no_fill(pieces, at) or in_display(pieces, at),
        )
      }
    }
  }
}

spec fn only_adds(before: [Block], after: [Block], text: [Glyph], is_unfilled: Bool) -> Bool {
  every at, block in after {
    every glyph in block.text {
      (at < before.size and before[at].kind == block.kind and before[at].text.has(glyph))
        or may_hold(block.kind, glyph, text, is_unfilled)
    }
  }
}

pub spec fn are_from_page(blocks: [Block], line_count: Int) -> Bool {
  every block in blocks {
    every glyph in block.text { roff.is_from_page(glyph, line_count) }
  }
}

pub fn lay_out(page: Str) -> Page {
  claim if succeeds { are_from_page(result.blocks, page.lines().size) }
  claim if succeeds {
    roff.read(page) returns pieces and is_laid_out(result.blocks, pieces, pieces.size)
  }

  arrange(roff.read(page))
}

fn arrange(take pieces: List<Piece>) -> Page {
  claim is_laid_out(result.blocks, old pieces, (old pieces).size)

  var layout = Layout {}
  for at, piece in take pieces {
    invariant layout.is_filling == not in_no_fill(old pieces, at - 1)
    invariant layout.is_in_display == in_display(old pieces, at - 1)

    // This is the claim itself, for the pieces that are done.
    invariant is_laid_out(layout.page.blocks, old pieces, at)

    match piece {
      :text(text) => layout.add_text(text)
      :request(name, arguments) => layout.run(name, arguments)
    }
  }

  layout.end_section()
  take layout.page
}

fn Layout.run(edit self, name: Str, arguments: [List<Glyph>]) {
  proved require not (@is_open and @is_unfilled())
  claim not (@is_open and @is_unfilled())
  claim only_adds(
    old @page.blocks,
    @page.blocks,
    arguments.flat_map(argument => argument),
    @is_unfilled(),
  )
  claim @is_filling
    == (name is "fi" | "EE" | "TE" | "SH" | "SS"
      or (old @is_filling and name is not "nf" | "EX" | "TS"))
  claim @is_in_display
    == (name is "EX" | "TS" or (old @is_in_display and name is not "EE" | "TE" | "SH" | "SS"))

  first = if arguments.first() is some(argument) { text_of(argument) } else { "" }
  match name {
    "SH" | "SS" => {
      @end_section()
      @is_filling = true
      @is_in_display = false
      @start_paragraph(if name == "SH" { :heading } else { :subheading })
      @add_text(spaced(arguments))
    }
    "PP" | "LP" | "P" | "YS" => @start_paragraph(:prose)
    "TP" | "TQ" | "HP" => {
      @start_paragraph(:tag)
      @is_hanging = name == "HP"
      if name == "TQ" { @is_tight = true }
    }
    "IP" => if first.is_blank() {
      @start_paragraph(:prose)
      @indent = 1
    } else {
      @start_paragraph(:tag)
      @add_text(arguments[0])
    }
    "SY" => {
      @start_paragraph(:prose)
      @add_text(spaced(arguments))
    }
    "OP" => @add_text(bracketed(spaced(arguments)))
    "RS" => {
      is_indented = not is_zero(first)
      @insets.push(Inset { outer_margin: @margin, first_block: @page.blocks.size, is_indented })
      if is_indented { @margin += 1 }
      @break_line(0)
    }
    "RE" => {
      // An argument is the level to go back to, where the section's own is 1.
      kept = max(first.to_int() else @insets.size, 1) - 1
      if @insets.get(kept) is some(inset) { @margin = inset.outer_margin }
      @insets.truncate(kept)
      @break_line(0)
    }
    "PD" => @has_spacing = not is_zero(first)
    "nf" | "EX" | "TS" | "fi" | "EE" | "TE" => {
      @is_filling = name is "fi" | "EE" | "TE"
      if name is not "nf" | "fi" { @is_in_display = not @is_filling }
      @break_line(@indent)
    }
    "in" => @break_line(if first.starts_with("+") { @indent + 1 } else { max(@indent - 1, 0) })
    "br" | "ti" => @break_line(@indent)
    "sp" => {
      @break_line(@indent)
      @is_tight = false
    }
    "so" => if arguments is [[start, ..], ..] {
      @page.includes.push(Include { name: first, line: start.line })
    }
    "Dd" => @page.is_mdoc = true
    else => {}
  }
}

const zero_digits = ascii_set("0.")

fn is_zero(length: Str) -> Bool {
  length.starts_with("0") and length.trim_start_chars(zero_digits) is "" | "n" | "m" | "i" | "v"
}

fn Layout.end_section(edit self) {
  starts = @insets.filter(inset => inset.is_indented).map(inset => inset.first_block)
  if not starts.is_empty() {
    @page.unclosed.push(Unclosed { starts, section_end: @page.blocks.size })
  }

  @insets = []
  @margin = 0
}

fn Layout.start_paragraph(edit self, kind: Kind) {
  @break_line(0)
  @next_kind = kind
  @is_hanging = false
  @is_tight = not @has_spacing
}

fn Layout.break_line(edit self, indent: Int) {
  @is_open = false
  @indent = indent
}

fn Layout.add_text(edit self, line: [Glyph]) {
  proved require not (@is_open and @is_unfilled())
  claim not (@is_open and @is_unfilled())
  claim only_adds(old @page.blocks, @page.blocks, line, @is_unfilled())
  claim @is_filling == old @is_filling and @is_in_display == old @is_in_display

  var text = trimmed(line)
  first = text.first() else return
  if @is_open {
    edit open = @page.blocks[@page.blocks.size - 1].text
    open.push(Glyph { char: ' ', font: :roman, line: first.line })
    open.extend(text)
    return
  }

  if @next_kind is :tag | :prose and starts_with_bullet(text, @next_kind) {
    if @next_kind == :tag { @indent = 1 }
    @next_kind = :item
    return @add_text(text[1..])
  }

  is_heading = @next_kind is :heading | :subheading
  kind: Kind = if @is_unfilled() and not is_heading { :display } else { @next_kind }
  is_hanging = kind == :tag and @is_hanging
  @page.blocks.push(Block {
    kind,
    position: u32(@page.blocks.size),
    level: @margin + @indent,
    is_tight: @is_tight,
    is_hanging,
    text,
  })

  @is_open = kind is :prose | :item or is_hanging
  @is_tight = true
  if @next_kind == :tag { @indent = 1 }
  @next_kind = :prose
}

fn starts_with_bullet(text: [Glyph], kind: Kind) -> Bool {
  match text {
    [only] if kind == :tag and only.char is '*' | '-' | '·' => true
    [first, ..] => first.char is '•' | '○'
    [] => false
  }
}

fn spaced(arguments: [List<Glyph>]) -> List<Glyph> {
  claim every glyph in result { comes_from(glyph, arguments.flat_map(argument => argument)) }

  var text = List<Glyph>()
  for argument in arguments {
    if text.last() is some(last) { text.push(Glyph { ..last, char: ' ' }) }
    text.extend(argument)
  }

  text
}

fn bracketed(text: [Glyph]) -> List<Glyph> {
  claim every glyph in result { comes_from(glyph, text) }

  first = text.first() else return []
  [Glyph { ..first, char: '[' }] + text + [Glyph { ..text[text.size - 1], char: ']' }]
}
