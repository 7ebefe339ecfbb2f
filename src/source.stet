// Splits roff source into lines, and a request's line into arguments. Escapes are left in place.

// `text` starts on `line`. Where it was continued, it still has the backslash and the newline, so
// that the line of each character can be worked out.
pub data Source { text: Text, line: Int }

// Some of a source, which isn't copied, since each `.if` on a huge line would hold another copy.
pub data Span { text: Str, line: Int }

pub fn Source.span(self) -> Span { Span { text: @text, line: @line } }

pub spec fn breaks(text: [u8]) -> Int { text.count(byte => byte == '\n') }

pub fn count_breaks(text: Str) -> Size {
  claim result == breaks(text)

  text.bytes.count(byte => byte == '\n')
}

// What a string or a macro gives is all on the line that used it.
pub fn on_one_line(text: Str) -> Text {
  claim breaks(result) == 0

  text.replace("\n", "")
}

// Counting line breaks from `line` gives each byte of the text a line of the page that has it.
pub spec fn is_on_page(text: [u8], line: Int, page_lines: [Str]) -> Bool {
  1 <= line and line + breaks(text) <= page_lines.size and every at, byte in text {
    byte == '\n'
      or (page_lines.get(line + breaks(text[..at]) - 1) is some(whole) and whole.has(byte))
  }
}

pub fn lines(page: Str) -> List<Source> {
  claim every source in result { is_on_page(source.text, source.line, page.lines()) }

  var found = List<Source>(), is_continued = false
  for index, whole in page.lines() {
    invariant every source in found { is_on_page(source.text, source.line, page.lines()) }
    invariant if is_continued {
      found.last() is some(last) and last.line + breaks(last.text) == index
    }

    (text, continues) = without_comment(whole)

    // A `\#` comment or a lone backslash leaves nothing, so the next line may still be a request.
    if text == `\` and not is_continued { continue }
    if is_continued {
      found[found.size - 1].text.add("\n{text}")
    } else {
      found.push(Source { text, line: index + 1 })
    }

    is_continued = continues
  }

  found
}

// Also says whether the line goes on in the next.
fn without_comment(line: Str) -> (Text, Bool) {
  claim result.0.bytes.is_prefix_of(line)

  var at = 0
  while line.bytes[at..].find('\\') is some(offset) {
    at += offset
    next = line.get(at + 1) else return (line, true)
    if next == '"' { return (line[..at], false) }
    if next == '#' { return (line[..at + 1], true) }
    at += 2
  }

  (line, false)
}

pub fn skip_spaces(text: Str) -> Str {
  claim text.ends_with(result) and not result.starts_with(" ")

  var rest = text.trim_start()
  while rest.strip_prefix("\\\n") is some(after) { rest = after.trim_start() }
  rest
}

// Returns the end of this span, which the caller has already cut off as `rest`.
pub fn Span.tail(self, rest: Str) -> Span {
  proved require @text.ends_with(rest)
  claim result.text == rest and result.line + breaks(rest) == @line + breaks(@text)
  claim result.line >= @line

  Span { text: rest, line: @line + count_breaks(@text[..@text.size - rest.size]) }
}

// Whether text that starts on `line` stays within this span's lines.
pub spec fn Span.covers(self, text: [u8], line: Int) -> Bool {
  @line <= line and line + breaks(text) <= @line + breaks(@text)
}

pub fn Span.arguments(self) -> List<Source> {
  // Each has the line of its first character, or of its opening quote.
  claim every argument in result {
    any at in 0..@text.size {
      argument.line == @line + breaks(@text.bytes[..at])
        and (@text[at] == '"' or argument.text.get(0) == @text[at])
    }
  }

  claim every argument in result { @covers(argument.text, argument.line) }

  var found = List<Source>(), rest = @text[..], line = @line
  loop {
    invariant @text.ends_with(rest) and line + breaks(rest) == @line + breaks(@text)

    start = skip_spaces(rest)
    if start.is_empty() { return found }
    line += count_breaks(rest[..rest.size - start.size])
    rest = start
    text = read_argument(edit rest)
    found.push(Source { text, line })
    line += count_breaks(text)
  }
}

// Inside quotes, a space doesn't end the argument and "" stands for one quote. Two backslashes
// become one, which then starts an escape.
fn read_argument(edit rest: Str) -> Text {
  claim (old rest).ends_with(rest) and breaks(result) + breaks(rest) == breaks(old rest)
  claim if (old rest).get(0) is some(first) and first is not '"' | ' ' { result.get(0) == first }

  is_quoted = rest.starts_with("\"")
  if is_quoted { rest = rest[1..] }
  var text = ""
  while rest.next_char() is some(char) {
    invariant (old rest).ends_with(rest) and breaks(text) + breaks(rest) == breaks(old rest)

    if char == ' ' and not is_quoted { break }
    if char == '"' and is_quoted { rest = rest.strip_prefix("\"") else break }
    text.push_char(char)
    if char == '\\' and rest.next_char() is some(escaped) and escaped != '\\' {
      text.push_char(escaped)
    }
  }

  text
}

test "comments go, and continued lines are joined" {
  expect lines("a\\\" gone\nb\\\nc\\\\\r\nd\\# gone\ne").map(each => (each.line, each.text))
    == [(1, "a"), (2, "b\\\nc\\\\"), (4, "d\\\ne")]
}

test "arguments may be quoted or continued" {
  source = Span { text: "a\\ b \"c \"\"d\"\"\" \\\n e \"\"", line: 7 }
  expect source.arguments().map(each => (each.line, each.text))
    == [(7, `a\ b`), (7, `c "d"`), (8, "e"), (8, "")]
}
