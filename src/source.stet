// Splits roff source into lines, and a request's line into arguments. Escapes are left in place.

// `text` starts on `line`. Where it was continued, it still has the backslash and the newline, so
// that the line of each character can be worked out.
pub data Source { text: Text, line: Int }

// Some of a source, which isn't copied, since each `.if` on a huge line would hold another copy.
pub data Span { text: Str, line: Int }

pub fn Source.span(self) -> Span { Span { text: @text, line: @line } }

pub fn lines(page: Str) -> List<Source> {
  var found = List<Source>(), is_continued = false
  for index, whole in page.lines() {
    (text, continues) = without_comment(whole)
    if is_continued {
      found[found.size - 1].text.add("\n{text}")
    } else {
      found.push(Source { text, line: index + 1 })
    }

    is_continued = continues
  }

  found
}

// Also says whether the line goes on in the next.
fn without_comment(line: Str) -> (Text, Bool) {
  var at = 0
  while line.bytes[at..].find('\\') is some(offset) {
    at += offset
    next = line.get(at + 1) else return (line, true)
    if next == '"' { return (line[..at], false) }
    if next == '#' { return (line[..at + 1], true) }
    at += 2
  }

  (line, false)
}

pub fn skip_spaces(text: Str) -> Str {
  var rest = text.trim_start()
  while rest.strip_prefix("\\\n") is some(after) { rest = after.trim_start() }
  rest
}

// Returns the end of this span, which the caller has already cut off as `rest`.
pub fn Span.tail(self, rest: Str) -> Span {
  Span { text: rest, line: @line + @text[..@text.size - rest.size].count("\n") }
}

pub fn Span.arguments(self) -> List<Source> {
  var found = List<Source>(), rest = @text[..], line = @line
  loop {
    start = skip_spaces(rest)
    if start.is_empty() { return found }
    line += rest[..rest.size - start.size].count("\n")
    rest = start
    text = read_argument(edit rest)
    found.push(Source { text, line })
    line += text.count("\n")
  }
}

// Inside quotes, a space doesn't end the argument and "" stands for one quote. Two backslashes
// become one, which then starts an escape.
fn read_argument(edit rest: Str) -> Text {
  is_quoted = rest.starts_with("\"")
  if is_quoted { rest = rest[1..] }
  var text = ""
  while rest.next_char() is some(char) {
    if char == ' ' and not is_quoted { break }
    if char == '"' and is_quoted { rest = rest.strip_prefix("\"") else break }
    text.push_char(char)
    if char == '\\' and rest.next_char() is some(escaped) and escaped != '\\' {
      text.push_char(escaped)
    }
  }

  text
}

test "comments go, and continued lines are joined" {
  expect lines("a\\\" gone\nb\\\nc\\\\\r\nd\\# gone\ne").map(each => (each.line, each.text))
    == [(1, "a"), (2, "b\\\nc\\\\"), (4, "d\\\ne")]
}

test "arguments may be quoted or continued" {
  source = Span { text: "a\\ b \"c \"\"d\"\"\" \\\n e \"\"", line: 7 }
  expect source.arguments().map(each => (each.line, each.text))
    == [(7, `a\ b`), (7, `c "d"`), (8, "e"), (8, "")]
}
