// Writes the script that has Bash ask for suggestions when Tab is pressed.
import codec
import system

// The command and the path are file names, in the form that `system.decode_file_name` gives.
pub data Completion { command: Text, path: Text }

const functions: [u8] = embed "complete.bash"

pub fn script(completions: [Completion]) -> List<u8> {
  concat([functions, completions.flat_map(completion => setup(completion))])
}

// Each command gets its own function, since Bash doesn't tell one which command it was set up for:
// ./nilai and /usr/bin/nilai both use that of nilai.
fn setup(completion: Completion) -> List<u8> {
  command = system.raw_name_bytes(completion.command)
  function = "_manopts_for_{codec.hex(command)}"
  concat([
    "\n{function}() \{ _manopts ",
    quoted(system.raw_name_bytes(completion.path)),
    "; }\ncomplete -o bashdefault -o default -F {function} -- ",
    quoted(command),
    "\n",
  ])
}

// A page is named for its command, as mkfs.ext4.8.gz is for mkfs.ext4.
pub fn command_of(path: Str) -> Str {
  (whole, below) = path.cut_last('/')
  file = (below else whole).trim_suffix(".gz")
  (name, some(ending)) = file.cut_last('.') else return file
  if is_section(ending) and not name.is_empty() { name } else { file }
}

fn is_section(ending: Str) -> Bool { ending is "n" | "l" or ending.bytes.skip(0, digits) == 1 }

const digits = ascii_set("0123456789")

// Quotes any bytes as one word. All that isn't plain is written in hex, so the word reads the same
// in every locale, and has no control code for a terminal that it's printed on.
fn quoted(bytes: [u8]) -> List<u8> {
  claim result is ['$', '\'', .., '\''] and unescaped(result[2..result.size - 1]) == bytes

  var text = List<u8>()
  for at, byte in bytes {
    invariant unescaped(text) == bytes[..at]

    proof reads_on(text, escaped(byte))
    text.append(escaped(byte))
  }

  concat(["$'", text, "'"])
}

// What Bash reads between $' and '. This is none if there's a quote, a byte that isn't printable
// ASCII, or any escape but one of two hex digits.
spec fn unescaped(text: [u8]) -> [u8]? {
  first = text.first() else return []
  if first is not ' '..='~' or first == '\'' { return none }
  if first != '\\' { return [first] + (try unescaped(text[1..])) }
  [_, 'x', high, low, ..] = text else return none
  [u8((try high.to_digit(16)) * 16 + (try low.to_digit(16)))] + (try unescaped(text[4..]))
}

proof fn reads_on(text: [u8], more: [u8]) {
  claim if unescaped(text) is some(start) and unescaped(more) is some(end) {
    unescaped(text + more) == start + end
  }

  if text.size >= 1 { reads_on(text[1..], more) }
  if text.size >= 4 { reads_on(text[4..], more) }
}

fn escaped(byte: u8) -> List<u8> {
  claim unescaped(result) == [byte]

  if byte.is_letter() or byte.is_digit() or byte is '/' | '.' | '-' | '_' { return [byte] }
  ['\\', 'x', hex_digit(byte / 16), hex_digit(byte % 16)]
}

fn hex_digit(value: u8) -> u8 {
  if value < 10 { '0' + value } else { 'a' + (value - 10) }
}
