// Runs a page's roff: conditions, strings, its own macros and the font macros. What's left is
// styled text, and the requests that lay it out.
import ./escapes { Runaway, Typesetter, is_printable_in, read_delimited }
import ./glyphs { Glyph }
import ./source { Source, Span, on_one_line, skip_spaces }

pub type Piece = text(List<Glyph>) | request(name: Text, arguments: List<List<Glyph>>)

pub spec fn Piece.glyphs(self) -> [Glyph] {
  match self {
    :text(text) => text
    :request(_, arguments) => arguments.flat_map(argument => argument)
  }
}

// These keep their usual meaning even if the page defines them, as many do for old formatters.
const layout_requests: Set<Text> = Set.of(
  ("TH SH SS PP LP P HP TP TQ IP RS RE PD EX EE SY OP YS TS TE UR UE MT ME Dd br sp nf fi in ti so").words()
    .map(name => copy name)
)

type Mode = reading | skipping(open_braces: Int) | defining

data Draft { name: Text = "", end: Text = "", lines: List<Text> = [] }

type Reader {
  typesetter: Typesetter,
  pieces: List<Piece> = [],
  mode: Mode = :reading,
  // A macro's name may be huge, so its lines are kept here until it ends.
  draft: Draft = Draft {},
  macros: Map<Text, List<Text>> = Map(),
  running_macros: List<Text> = [],
  // For each `.ie` that's waiting for its `.el`, whether the `.el` applies.
  pending_elses: List<Bool> = [],
  // A line of text that \c has left open.
  unfinished: List<Glyph> = [],
  resets_font: Bool = false,
}

spec fn Reader.has(self, glyph: Glyph) -> Bool {
  @unfinished.has(glyph) or any piece in @pieces { piece.glyphs().has(glyph) }
}

// All that's new is safe to print, and is numbered as one of the span's lines.
spec fn only_adds(before: Reader, after: Reader, span: Span) -> Bool {
  every glyph: Glyph {
    if after.has(glyph) {
      before.has(glyph) or is_printable_in(glyph, span.text, span.line)
    }
  }
}

pub spec fn is_from_page(glyph: Glyph, line_count: Int) -> Bool {
  1 <= glyph.line <= line_count and not glyph.char.is_unsafe_to_print()
}

pub fn read(page: Str) -> List<Piece> {
  claim if succeeds {
    every piece in result {
      every glyph in piece.glyphs() { is_from_page(glyph, page.lines().size) }
    }
  }

  var reader = Reader { typesetter: Typesetter.new() }
  for line in source.lines(page) {
    invariant every glyph: Glyph {
      if reader.has(glyph) { is_from_page(glyph, page.lines().size) }
    }

    reader.feed(line.span()) catch TooDeep(_) { fail Runaway {} }
  }

  reader.finish_text()
  take reader.pieces
}

fn Reader.feed(edit self, line: Span) fails Runaway | TooDeep {
  max_depth 100
  claim if succeeds { only_adds(old self, self, line) }

  match copy @mode {
    :skipping(open_braces) => @skip(line.text, open_braces)
    :defining => if request_in(line.text) is some((called, _)) and called == @draft.end {
      @macros.get_or_insert(@draft.name, []).append(replace(edit @draft.lines, []))
      @mode = :reading
    } else {
      @draft.lines.push(line.text.replace("\\\n", "").replace(`\\`, `\`))
    }
    :reading => if request_in(line.text) is some((name, rest)) {
      @run(name, line.tail(rest), line)
    } else if line.text.is_blank() {
      @add_request("sp", line.tail(""))
    } else if line.text.trim() != `\}` {
      if line.text.starts_with(" ") { @add_request("br", line.tail("")) }
      @add_text(@typesetter.typeset(line.text, line.line))
    }
  }
}

const name_end = ascii_set(" \t\\")

// Returns the request's name and the rest of its line.
fn request_in(line: Str) -> (Str, Str)? {
  claim if result is some((_, rest)) { line.ends_with(rest) }

  call = (try (line.strip_prefix(".") else line.strip_prefix("'"))).trim_start()
  size = call.bytes.find_in_or_end(name_end)
  (call[..size], skip_spaces(call[size..]))
}

fn Reader.run(edit self, name: Str, rest: Span, whole: Span) fails Runaway | TooDeep {
  proved require whole.covers(rest.text, rest.line)
  claim if succeeds { only_adds(old self, self, whole) }

  match name {
    "if" | "ie" | "el" => @run_conditional(name, rest)
    "de" | "de1" | "am" | "am1" | "ig" => @start_definition(name, rest.arguments())
    "ds" | "ds1" | "as" | "as1" => {
      (string, value) = rest.text.cut(' ')
      text = (value else "").trim_start().trim_prefix("\"")
      @typesetter.define(string, text, appends: name.starts_with("as"))
    }
    "tr" => @typesetter.translate(rest.text)
    "ft" => @typesetter.select_font(rest.text.trim())
    "nop" => @feed(rest)
    "B" | "SB" => @add_in_font("B", rest)
    "I" => @add_in_font("I", rest)
    "SM" => @add_in_font("R", rest)
    "BI" | "BR" | "IB" | "IR" | "RB" | "RI" => @add_alternating(name, rest)
    "MR" => @add_reference(rest)
    else => if layout_requests.has(name) {
      @add_request(name, rest)
    } else {
      @run_macro(name, Span { ..rest, line: whole.line })
    }
  }
}

fn Reader.add_text(edit self, take text: List<Glyph>) {
  claim every glyph: Glyph {
    @has(glyph) == ((old self).has(glyph) or (old text).has(glyph))
  }

  @unfinished.append(text)
  if not replace(edit @typesetter.is_joined, false) { @finish_text() }
}

fn Reader.finish_text(edit self) {
  claim every glyph: Glyph { @has(glyph) == (old self).has(glyph) }

  if @unfinished.is_empty() { return }
  @pieces.push(:text(replace(edit @unfinished, [])))
  if replace(edit @resets_font, false) { @typesetter.select_font("R") }
}

fn Reader.add_in_font(edit self, font: Str, rest: Span) {
  claim if succeeds { only_adds(old self, self, rest) }

  arguments = rest.arguments()
  @typesetter.select_font(font)
  @resets_font = true
  var text = List<Glyph>()
  for index, argument in arguments {
    if index > 0 { text.append(@typesetter.typeset(" ", argument.line)) }
    text.append(@typesetter.typeset(argument.text, argument.line))
  }

  if arguments.is_empty() { return }  // The font applies to the next line of text.
  @add_text(text)
  @typesetter.select_font("R")
}

fn Reader.add_alternating(edit self, fonts: Str, rest: Span) {
  claim if succeeds { only_adds(old self, self, rest) }

  var text = List<Glyph>()
  for index, argument in rest.arguments() {
    @typesetter.select_font(if index % 2 == 0 { fonts[..1] } else { fonts[1..] })
    text.append(@typesetter.typeset(argument.text, argument.line))
  }

  @add_text(text)
  @typesetter.select_font("R")
}

// The arguments are a page's name, its section and any punctuation.
fn Reader.add_reference(edit self, rest: Span) {
  claim if succeeds { only_adds(old self, self, rest) }

  var text = List<Glyph>()
  for index, argument in rest.arguments() {
    written = if index == 1 { "({argument.text})" } else { argument.text }
    text.append(@typesetter.typeset(written, argument.line))
  }

  @add_text(text)
}

fn Reader.add_request(edit self, name: Str, rest: Span) {
  claim if succeeds { only_adds(old self, self, rest) }

  @finish_text()
  is_paragraph = name is "SH" | "SS" | "PP" | "LP" | "P" | "HP" | "TP" | "TQ" | "IP"
  if is_paragraph { @typesetter.select_font("R") }
  texts = rest.arguments().map(argument => @typesetter.typeset(argument.text, argument.line))
  @pieces.push(:request(name, texts))
  @typesetter.is_joined = false
  if is_paragraph {
    @typesetter.select_font("R")
    @resets_font = name is "TP" | "TQ"
  }
}

fn Reader.start_definition(edit self, request: Str, arguments: [Source]) {
  // What `.ig` ignores is kept under a name that no line can call.
  names = (if request == "ig" { [" "] } else { List<Text>() }) + arguments.map(each => each.text)
  name = names.first() else return
  if not request.starts_with("am") { @macros[name] = [] }
  @draft = Draft { name, end: names.get(1) else "." }
  @mode = :defining
}

// All that a macro prints counts as coming from the line that called it. A macro that calls itself
// is run once, since we don't keep the registers that would tell it when to stop.
fn Reader.run_macro(edit self, name: Str, rest: Span) fails Runaway | TooDeep {
  claim if succeeds {
    only_adds(old self, self, Span { text: "", line: rest.line })
  }

  if @running_macros.has(name) { return }
  body = copy (@macros.get(name) else return)
  arguments = rest.arguments().map(argument => argument.text.replace("\\\n", ""))
  @running_macros.push(name)
  for line in body {
    text = on_one_line(@substitute(line, arguments))
    @feed(Span { text, line: rest.line })
  }

  _ = @running_macros.pop()
}

fn Reader.substitute(edit self, line: Str, arguments: [Text]) -> Text {
  @typesetter.count_expansion(line.size + 1)
  parts = line.split_text(`\$`)
  var text = copy parts[0]
  for part in parts[1..] {
    which = part.first_chars(1)
    value = match which {
      "*" => arguments.join(" ")
      "@" => arguments.map(argument => "\"{argument}\"").join(" ")
      else => copy (arguments.get((which.to_int() else 0) - 1) else "")
    }

    @typesetter.count_expansion(value.size)
    text.add(value)
    text.add(part[which.size..])
  }

  text
}

fn Reader.run_conditional(edit self, request: Str, line: Span) fails Runaway | TooDeep {
  claim if succeeds { only_adds(old self, self, line) }

  var rest = line.text[..]
  applies = if request == "el" { @pending_elses.pop() else false } else { @holds(edit rest) }
  if request == "ie" { @pending_elses.push(not applies) }
  if not applies { return @skip(rest, 0) }
  body = skip_spaces(skip_spaces(rest).trim_prefix(`\{`))
  if not body.is_empty() { @feed(line.tail(body)) }
}

fn Reader.skip(edit self, text: Str, open_braces: Int) {
  still_open = open_braces + text.count(`\{`) - text.count(`\}`)
  @mode = if still_open > 0 { :skipping(still_open) } else { :reading }
}

// Reads a condition, and answers it as groff on a terminal would, except that arithmetic and
// registers count as false. Pages use those to tune their looks, and not to choose what to say.
fn Reader.holds(edit self, edit rest: Str) -> Bool {
  claim (old rest).ends_with(rest)

  is_negated = rest.starts_with("!")
  if is_negated { rest = rest[1..] }
  if rest.bytes is ['\'' | '"' | '|' | '/' | '@', ..] {
    delimiter = rest[..1]
    whole = rest
    left = read_delimited(edit rest)
    if rest.is_empty() { return false }
    rest = whole[whole.size - rest.size - delimiter.size..]
    right = read_delimited(edit rest)
    return (@plain(left) == @plain(right)) != is_negated
  }

  var test = read_test(edit rest)
  if test is "c" | "d" | "r" { test.add(read_test(edit rest)) }
  is_true =
    test is "n" | "o" | "1" | `\n(.g` | `\n[.g]` or test.starts_with("c") or test.starts_with(`\w`)
  is_true != is_negated
}

fn read_test(edit rest: Str) -> Text {
  claim (old rest).ends_with(rest)

  start = rest.trim_start()
  word = start.cut(' ').0.cut_text(`\{`).0.cut_text("\\\n").0
  rest = start[word.size..]
  word
}

fn Reader.plain(edit self, text: Str) -> Text { glyphs.text_of(@typesetter.typeset(text, 0)) }
