// Lays a page out as a flat list of blocks, each with how deeply it's indented.
import ./glyphs { Font, Glyph, text_of, trimmed }
import ./roff

pub type Kind =
  | heading
  | subheading
  | tag   // The label of a hanging paragraph.
  | item  // A paragraph after a bullet, which is left out.
  | prose
  | display  // One line that's printed as it's written, such as code or a table's row.

// A block is tight if there's no blank line above it.
pub data Block { kind: Kind, level: Int, is_tight: Bool, text: List<Glyph> }

// Another file that the page asks for with `.so`.
pub data Include { name: Text, line: Int }

pub data Page { blocks: List<Block>, includes: List<Include>, is_mdoc: Bool }

// An `.RS` that's still open, with the margin that it replaced and where its blocks start.
data Inset { outer_margin: Int, first_block: Size, is_indented: Bool }

type Layout {
  page: Page = Page { blocks: [], includes: [], is_mdoc: false },
  insets: List<Inset> = [],
  margin: Int = 0,
  // How far the next block is past the margin, and what it will be.
  indent: Int = 0,
  next_kind: Kind = :prose,
  is_tight: Bool = false,
  // Whether more text goes on the end of the last block.
  is_open: Bool = false,
  is_hanging: Bool = false,
  is_filling: Bool = true,
  // Whether an `.EX` or a `.TS` is open, which a `.fi` inside it doesn't end.
  is_in_display: Bool = false,
  has_spacing: Bool = true,
}

pub fn lay_out(page: Str) -> Page {
  var layout = Layout {}
  for piece in take roff.read(page) {
    match piece {
      :text(text) => layout.add_text(text)
      :request(name, arguments) => layout.run(name, arguments)
    }
  }

  layout.end_section()
  take layout.page
}

fn Layout.run(edit self, name: Str, arguments: [List<Glyph>]) {
  first = if arguments.first() is some(argument) { text_of(argument) } else { "" }
  match name {
    "SH" | "SS" => {
      @end_section()
      @is_filling = true
      @is_in_display = false
      @start_paragraph(if name == "SH" { :heading } else { :subheading })
      @add_text(spaced(arguments))
    }
    "PP" | "LP" | "P" | "YS" => @start_paragraph(:prose)
    "TP" | "TQ" | "HP" => {
      @start_paragraph(:tag)
      @is_hanging = name == "HP"
      if name == "TQ" { @is_tight = true }
    }
    "IP" => if first.is_blank() {
      @start_paragraph(:prose)
      @indent = 1
    } else {
      @start_paragraph(:tag)
      @add_text(arguments[0])
    }
    "SY" => {
      @start_paragraph(:prose)
      @add_text(spaced(arguments))
    }
    "OP" => @add_text(bracketed(spaced(arguments)))
    "RS" => {
      is_indented = not is_zero(first)
      @insets.push(Inset { outer_margin: @margin, first_block: @page.blocks.size, is_indented })
      if is_indented { @margin += 1 }
      @break_line(0)
    }
    "RE" => {
      if @insets.pop() is some(inset) { @margin = inset.outer_margin }
      @break_line(0)
    }
    "PD" => @has_spacing = not is_zero(first)
    "nf" | "EX" | "TS" | "fi" | "EE" | "TE" => {
      @is_filling = name is "fi" | "EE" | "TE"
      if name is not "nf" | "fi" { @is_in_display = not @is_filling }
      @break_line(@indent)
    }
    "in" => @break_line(if first.starts_with("+") { @indent + 1 } else { max(@indent - 1, 0) })
    "br" | "ti" => @break_line(@indent)
    "sp" => {
      @break_line(@indent)
      @is_tight = false
    }
    "so" => if arguments is [[start, ..], ..] {
      @page.includes.push(Include { name: first, line: start.line })
    }
    "Dd" => @page.is_mdoc = true
    else => {}
  }
}

const zero_digits = ascii_set("0.")

fn is_zero(length: Str) -> Bool {
  length.starts_with("0") and length.trim_start_chars(zero_digits) is "" | "n" | "m" | "i" | "v"
}

// An `.RS` that comes right before an option and is never closed is a slip, which would put the
// rest of the section's options inside one description. So its indentation is taken back.
fn Layout.end_section(edit self) {
  var slips = Map<Int, Int>(), excess = 0
  for inset in @insets {
    first = @page.blocks.get(inset.first_block) else continue
    if inset.is_indented and first.kind == :tag and glyphs.char_at(first.text, 0) == '-' {
      slips.increment(inset.first_block)
    }
  }

  for at in (slips.keys().min() else @page.blocks.size)..@page.blocks.size {
    excess += slips.get(at) else 0
    @page.blocks[at].level -= excess
  }

  @insets = []
  @margin = 0
}

fn Layout.start_paragraph(edit self, kind: Kind) {
  @break_line(0)
  @next_kind = kind
  @is_hanging = false
  @is_tight = not @has_spacing
}

fn Layout.break_line(edit self, indent: Int) {
  @is_open = false
  @indent = indent
}

fn Layout.add_text(edit self, line: [Glyph]) {
  var text = trimmed(line)
  first = text.first() else return
  if @is_open {
    edit open = @page.blocks[@page.blocks.size - 1].text
    open.push(Glyph { char: ' ', font: :roman, line: first.line })
    open.extend(text)
    return
  }

  if @next_kind is :tag | :prose and starts_with_bullet(text, @next_kind) {
    if @next_kind == :tag { @indent = 1 }
    @next_kind = :item
    return @add_text(text[1..])
  }

  is_unfilled = @is_in_display or not @is_filling
  is_heading = @next_kind is :heading | :subheading
  kind: Kind = if is_unfilled and not is_heading { :display } else { @next_kind }
  @page.blocks.push(Block { kind, level: @margin + @indent, is_tight: @is_tight, text })
  @is_open = kind is :prose | :item or (kind == :tag and @is_hanging)
  @is_tight = true
  if @next_kind == :tag { @indent = 1 }
  @next_kind = :prose
}

fn starts_with_bullet(text: [Glyph], kind: Kind) -> Bool {
  match text {
    [only] if kind == :tag and only.char is '*' | '-' | '·' => true
    [first, ..] => first.char is '•' | '○'
    [] => false
  }
}

fn spaced(arguments: [List<Glyph>]) -> List<Glyph> {
  var text = List<Glyph>()
  for argument in arguments {
    if text.last() is some(last) { text.push(Glyph { ..last, char: ' ' }) }
    text.extend(argument)
  }

  text
}

fn bracketed(text: [Glyph]) -> List<Glyph> {
  first = text.first() else return []
  [Glyph { ..first, char: '[' }] + text + [Glyph { ..text[text.size - 1], char: ']' }]
}
