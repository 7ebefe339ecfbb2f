// What the tests of several modules share.
import ./blocks { Block }
import ./budget { Budget }
import ./escapes { Typesetter }
import ./glyphs { Glyph, text_of }
import ./manual
import ./options
import ./parts
import ./rows { Option }
import ./tags

// Typesets roff text as if it began on line 1.
pub fn typeset(source: Str) -> List<Glyph> {
  var typesetter = Typesetter.new()
  typesetter.typeset(source, 1)
}

pub fn blocks_of(page: Str) -> List<Block> { manual.prepare(page).blocks }

// Returns each block's kind, level and text.
pub fn outline_of(blocks: [Block]) -> Text {
  blocks.map(block => "{block.kind} {block.level} {text_of(block.text)}").join("; ")
}

pub fn names_in(page: Str) -> List<Text> {
  manual.read(page).options.flat_map(option => option.spellings.map(spelling => spelling.name.text))
}

pub fn left_out_of(page: Str) -> List<Text> { manual.read(page).left_out.map(name => name.text) }

// What may come after a lead-in, where each # becomes its position. `kind` is the style that it's
// listed in, and it's described if it's an option's label with text below it.
pub table Listed | kind: Str | is_described: Bool | source: Str {
  tagged         | "tag"     | true               | ".TP\n--o#\nText."
  indented       | "tag"     | true               | ".IP --o#\nText."
  hanging        | "tag"     | true               | ".HP\n--o#\n.IP\nText."
  run_on         | "tag"     | true               | ".HP\n--o#\nSome words of text."
  stacked        | "tag"     | true               | ".TP\n--o#\n.TQ\n--p#\nText."
  inset          | "prose"   | true               | ".PP\n--o#\n.RS\nText.\n.RE"
  broken         | "prose"   | true               | ".PP\n--o#\n.br\n--p#\n.RS\nText.\n.RE"
  bullet         | "item"    | true               | ".PP\n• \\fB--o#\\fR: Text."
  bare           | "tag"     | false              | ".TP\n--o# foo"
  word           | "tag"     | false              | ".TP\nword\nText."
  one_line       | "prose"   | false              | ".PP\n--o# foo"
  commands       | "prose"   | false              | ".PP\nRun it.\n.RS\nx --o#\n.RE"
}

pub fn Listed.options(self, at: Int) -> List<Text> {
  if self is :stacked | :broken { return ["--o{at}", "--p{at}"] }
  if @is_described or self == :bare { ["--o{at}"] } else { [] }
}

pub fn texts_of(blocks: [Block]) -> Text { blocks.map(block => text_of(block.text)).join("; ") }

pub fn body_of(page: Str) -> Text { texts_of(parts.split(blocks_of(page)).body) }

pub fn options_in(page: Str) -> List<Option> {
  var budget = Budget.new()
  options.infer(blocks_of(page), edit budget)
}

// Returns the rows that a label gives, each as its spellings.
pub fn rows_of(label: Str) -> Text {
  options_in(".TP\n{label}\nText.")
    .map(option => {
      option.spellings.map(spelling => spelling.usage()).join(", ")
    })
    .join("; ")
}

// Returns a label's spellings, and any prose after them.
pub fn read_label(source: Str) -> Text {
  tag = tags.parse(typeset(source)) else return "none"
  usages = tag.spellings.map(spelling => spelling.usage()).join("; ")
  if tag.remark.is_empty() { usages } else { "{usages} // {text_of(tag.remark)}" }
}
