// A way of typing an option, with any argument, and how it's printed.
import ./glyphs { Glyph, Quote, text_of }

// How an argument is typed: -o FILE, --output=FILE or -oFILE.
pub table Joint | symbol: Str {
  separate      | " "
  equals        | "="
  attached      | ""
}

// `written` is empty if the page gives the argument no name, as in --cursor=. It's fixed if it's
// a value to type as it stands, and not a name for one. Many spellings may share one `written`.
pub data Argument {
  written: Frozen<List<Glyph>>,
  line: Int,
  joint: Joint,
  is_optional: Bool,
  is_fixed: Bool = false,
}

pub data Spelling { name: Quote, argument: Argument? }

pub spec fn shows(spelling: Spelling, argument: Argument) -> Bool {
  spelling.argument is some(own) and own.written == argument.written and own.line == argument.line
}

pub fn Spelling.may_lack_argument(self) -> Bool { @argument?.is_optional else true }

pub fn Spelling.size(self) -> Int {
  @name.text.size + if @argument is some(argument) { argument.written.size } else { 0 }
}

// Returns the spelling as it's typed, such as "--color[=WHEN]".
pub fn Spelling.usage(self) -> Text {
  claim if @argument is none { result == @name.text } else { result.starts_with(@name.text) }

  argument = @argument else return @name.text
  name = if argument.written.is_empty() { "…" } else { text_of(argument.written) }
  if not argument.is_optional { return "{@name.text}{argument.joint.symbol}{name}" }
  match argument.joint {
    :separate => "{@name.text} [{name}]"
    :equals | :attached => "{@name.text}[{argument.joint.symbol}{name}]"
  }
}
