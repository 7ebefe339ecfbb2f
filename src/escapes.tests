import ./glyphs { text_of }
import ./helpers { typeset }

fn shown(source: Str) -> Text { text_of(typeset(source)) }
fn fonts(source: Str) -> Text { typeset(source).map(glyph => glyph.font.name[..1]).join("") }

test "each way to write a hyphen is one hyphen, and a dash is none" {
  expect shown(`\-\^\-a \(hy\[mi]b \[u2010]c \N'45'd −e`) == "--a --b -c -d -e"
  expect shown(`\(ena \(emb`) == "–a —b"
}

test "fonts change, and go back" {
  expect fonts(`a\fBb\fIc\fPd\fRe`) == "rbibr"
  expect fonts(`\f[CB]a\f(BIb\f[]c\f(CWd\f2e\f3f`) == "bibrib"
}

test "sizes, motions and colors leave no text" {
  expect shown(`\s-1A\s0\s12B\s+(10\h'-04'C\m[blue]\&\|D\v'\w\'x\''\n(.gE`) == "ABCDE"
}

test "special characters are shown, and control codes aren't" {
  expect shown(`\*(lqa\*(rq \(bu \e \[u00E9]`) == `“a” • \ é`
  expect shown("\u{1b}[2J\\[u001B]\\[nonsense]") == "\u{fffd}[2J\u{fffd}\u{fffd}"
}

test "a continued line keeps each character's own line" {
  expect typeset("a\\\nb\\\n\\\nc").map(glyph => glyph.line) == [1, 2, 4]
}

test "strings and translations apply" {
  var typesetter = Typesetter.new()
  typesetter.translate(`\(*W-`)
  typesetter.define("--", `\(*W-`)
  expect text_of(typesetter.typeset(`a\*(--b\*[missing]`, 1)) == "a--b"
}

test "a string that contains itself is refused" {
  var typesetter = Typesetter.new()
  typesetter.define("a", `\\*a\\*a`)
  expect typesetter.typeset(`\*a`, 1) fails Runaway {}
}
