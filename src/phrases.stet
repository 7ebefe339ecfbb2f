// Finds what a description's sentences say about an argument, as in "WHEN is never, always or
// auto".
import ./blocks { Block, has_quote }
import ./cues
import ./glyphs { Glyph, Quote, char_at, is_alphanumeric, text_of }
import ./spellings { Argument }
import ./values { Value, list_at, value_at }
import ./wording { Words, sentences }

// How surely the words before a list say that it holds the choices.
type Cue =
  | sure       // Any list will do.
  | likely     // The values have to be marked, or the sentence has to be about the argument.
  | ambiguous  // The sentence has to be about the argument.

const sure_cues: List<Text> = ["one of", "one of the following", "salah satu", "salah satu dari"]

const likely_cues: List<Text> = [
  "can be", "may be", "must be", "should be", "can also be", "be set to", "either", "accepts",
  "takes", "dapat berupa", "bisa berupa", "harus berupa", "dapat berisi", "bisa diisi",
]

const ambiguous_cues: List<Text> = ["is", "are", "include", "adalah", "ialah", "yaitu", "yakni"]

const choice_words: List<Text> = [
  "values", "choices", "possible", "valid", "legal", "supported", "available", "allowed",
  "accepted", "recognized", "permitted", "sah", "tersedia", "didukung", "diizinkan", "mungkin",
]

// After one of these, a list is of what isn't allowed, or of some choices only, or of units.
const denials: List<Text> = [
  "not", "except", "unless", "if", "unit", "units", "suffix", "suffixes", "multiplier", "tidak",
  "bukan", "kecuali", "jika", "bila", "satuan", "akhiran",
]

// One of these in a list shows that it's prose, as in "9 or greater".
const prose_words: List<Text> = ["greater", "higher", "more", "later", "not", "e.g", "i.e", "lebih"]

// Returns the first list of choices in a description. `argument` is the argument's name.
pub fn in_description(body: [Block], argument: Str) -> List<Quote> {
  claim every choice in result { has_quote(body, choice) }

  level = (body.first() else return []).level
  for block in body {
    if block.kind != :prose or block.level > level { continue }
    for sentence in sentences(block.text) {
      found = in_sentence(sentence, argument)
      if not found.is_empty() { return found }
    }
  }

  []
}

// Some pages explain an argument once for several options, in a paragraph of its own that begins
// as "The WHEN argument can be" does. Returns the choices for each such name.
pub fn for_shared_arguments(blocks: [Block]) -> Map<Text, List<Quote>> {
  claim every _, listed in result {
    every choice in listed { has_quote(blocks, choice) }
  }

  var found = Map<Text, List<Quote>>()
  for block in blocks {
    if block.kind != :prose or block.level > 0 { continue }
    sentence = sentences(block.text)[0]
    subject = if glyphs.has_text_at(sentence, 0, "The ") {
      glyphs.trimmed(sentence[3..])
    } else {
      sentence
    }

    name = subject[..subject.find_where(glyph => glyph.char == ' ') else 0]
    if name.size < 2 or not glyphs.is_capitals(name) or found.has(text_of(name)) { continue }
    listed = in_sentence(sentence, text_of(name))
    if not listed.is_empty() { found[text_of(name)] = glyphs.without_repeats(listed) }
  }

  found
}

fn in_sentence(sentence: [Glyph], argument: Str) -> List<Quote> {
  claim every choice in result { choice.starts_in(sentence) }

  for start in 2..sentence.size {
    if sentence[start - 1].char != ' ' { continue }
    cue = cue_before(sentence, start - 1) else continue
    listed = list_at(sentence, start)
    if listed.size < 2 { continue }
    lead = sentence[..start]
    if not are_choices(listed, sentence, lead, cue, argument) { return [] }
    return (named_default(lead) + listed).map(value => value.quote)
  }

  []
}

fn cue_before(sentence: [Glyph], space: Size) -> Cue? {
  has_colon = char_at(sentence, space - 1) == ':'
  lead = sentence[..if has_colon { space - 1 } else { space }]
  if ends_with_any(lead, sure_cues) { return :sure }
  if ends_with_any(lead, likely_cues) { return :likely }
  if has_colon or ends_with_any(lead, ambiguous_cues) { :ambiguous } else { none }
}

fn ends_with_any(text: [Glyph], phrases: [Text]) -> Bool {
  phrases.any(phrase => {
    start = text.size - phrase.size
    start >= 0
      and not is_alphanumeric(char_at(text, start - 1))
      and text[start].char.lower_ascii() == Char(phrase[0])
      and glyphs.has_text_at(text, start + 1, phrase[1..])
  })
}

fn are_choices(listed: [Value], sentence: [Glyph], lead: [Glyph], cue: Cue, argument: Str) -> Bool {
  words = Words(lead)
  if words.has_any(cues.example_words) or words.has_any(denials) or words.is_any(["either"]) {
    return false
  }

  texts = listed.map(value => value.quote.text)
  if texts[0] == texts[1] or texts.any(text => text == argument or prose_words.has(text)) {
    return false
  }

  // In "TYPE is binary, and grep stops", the second word starts a clause.
  if listed.size == 2 and glyphs.has_text_at(sentence, listed[0].end, ", and ") { return false }

  // Plain words are only a list if they end the clause, unlike those in "is one or more names".
  is_marked = listed.all(value => value.is_marked)
  if not is_marked and not ends_clause(sentence, listed[listed.size - 1].end) { return false }
  has_colon = char_at(lead, lead.size - 2) == ':'
  subject = if is_marked or has_colon { lead } else { last_words(lead, 5) }
  is_about_argument = words.has_any(choice_words) or names_argument(subject, argument)
  match cue {
    :sure => true
    :likely => is_marked or is_about_argument
    :ambiguous => is_about_argument
  }
}

fn ends_clause(sentence: [Glyph], at: Int) -> Bool {
  at == sentence.size or char_at(sentence, at) is '.' | ';' | ')'
}

fn last_words(text: [Glyph], count: Int) -> [Glyph] {
  var start = text.size
  for _ in 0..=count {
    start = text[..start].find_last_where(glyph => glyph.char == ' ') else 0
  }

  text[start..]
}

// A name in small letters only counts where it's marked, since it's also an ordinary word.
fn names_argument(lead: [Glyph], argument: Str) -> Bool {
  lead
    .split_where(glyph => not is_alphanumeric(glyph.char) and glyph.char is not '-' | '_')
    .any(word => {
      not word.is_empty()
        and text_of(word) == argument.trim_prefix("<").trim_suffix(">")
        and (word[0].font != :roman or glyphs.is_capitals(word) or argument.starts_with("<"))
    })
}

// In "defaults to 'always' and can also be 'auto' or 'never'", the default is a choice too.
fn named_default(lead: [Glyph]) -> List<Value> {
  claim every value in result { value.quote.starts_in(lead) }

  if not ends_with_any(glyphs.trimmed(lead), ["can also be"]) { return [] }
  phrase = "defaults to "
  for at in 0..lead.size {
    if glyphs.has_text_at(lead, at, phrase)
        and value_at(lead, min(at + phrase.size, lead.size)) is some(value) {
      return if value.is_marked { [value] } else { [] }
    }
  }

  []
}

const taking_phrases: List<Text> = [
  "takes a", "takes an", "requires a", "requires an", "expects a", "expects an", "memerlukan",
  "membutuhkan", "menerima",
].flat_map(verb => [verb, "this option {verb}", "opsi ini {verb}", "pilihan ini {verb}"])

// After one of these, an argument isn't what the verb takes, as in "Takes a lock on each argument".
const turning_words: List<Text> = (
  "no to with without of on in at by for from per before after if when unless while and but the "
    + "each every all any dengan tanpa dari untuk pada di ke sebelum setelah jika bila ketika dan "
    + "tetapi setiap tiap semua"
).words().map(word => copy word)

// The argument has no name, and has the line of a letter in the text, which starts its word
// "argument".
pub spec fn is_stated_in(blocks: [Block], argument: Argument) -> Bool {
  argument.written.is_empty() and any block in blocks {
    any glyph in block.text { glyph.char == 'a' and glyph.line == argument.line }
  }
}

// Reads a sentence such as "Takes a boolean argument" from a description's first paragraph. The
// argument has no name, and its line is the one with the word "argument".
pub fn stated_argument(body: [Block]) -> Argument? {
  claim if result is some(argument) { is_stated_in(body, argument) }

  first = try body.first()
  if first.kind != :prose or not glyphs.has_text(first.text, "argumen") { return none }
  for sentence in sentences(first.text) {
    at = find_word(sentence, ["argument", "argumen"]) else continue
    lead = Words(sentence[..at])
    if not lead.starts_with_any(taking_phrases) { continue }
    is_taken_as_one = lead.ends_with_any(["as", "as a", "as an", "as its", "as the", "sebagai"])
    if lead.has_any(turning_words) and not is_taken_as_one { continue }

    is_optional = lead.has_any(["optional"]) or Words(sentence).has_any(["argumen opsional"])
    return Argument {
      written: Frozen.of([]),
      line: sentence[at].line,
      joint: :separate,
      is_optional,
    }
  }

  none
}

fn find_word(text: [Glyph], words: [Text]) -> Size? {
  claim if result is some(at) {
    at < text.size and any word in words { glyphs.has_text_at(text, at, word) }
  }

  for at in 0..text.size {
    is_found = char_at(text, at - 1) == ' ' and words.any(word => {
      glyphs.has_text_at(text, at, word) and not is_alphanumeric(char_at(text, at + word.size))
    })

    if is_found { return at }
  }

  none
}
