// Splits what has been typed of a command line into words, as a shell does, but expands nothing.

// `last` is the word that's still being typed, which is empty after a space.
pub data Typed { earlier: List<Text>, last: Text }

pub fn split(line: Str) -> Typed {
  var earlier = List<Text>(), word = "", is_in_word = false, quote: Char? = none, rest = line
  while rest.next_char() is some(char) {
    if char == '\\' and quote != '\'' {
      escaped = rest.next_char() else break
      if escaped == '\n' { continue }
      if quote == '"' and escaped is not '$' | '`' | '"' | '\\' { word.push('\\') }
      word.push_char(escaped)
    } else if quote == char {
      quote = none
    } else if quote is none and char is '\'' | '"' {
      quote = char
    } else if quote is none and char is ' ' | '\t' | '\n' {
      if is_in_word { earlier.push(replace(edit word, "")) }
      is_in_word = false
      continue
    } else {
      word.push_char(char)
    }

    is_in_word = true
  }

  Typed { earlier, last: word }
}
