import shlex

test command_of {
  "nilai.1"                            => "nilai"
  "/usr/share/man/man8/mkfs.ext4.8.gz" => "mkfs.ext4"
  "a.1/openssl.1ssl.gz"                => "openssl"
  "python3.11.1"                       => "python3.11"
  "tclsh.n"                            => "tclsh"
  "./[.1.gz"                           => "["
  "a.1/nilai"                          => "nilai"
  "nilai.gz"                           => "nilai"
  "mkfs.ext4"                          => "mkfs.ext4"
  "python3.11.gz"                      => "python3.11"
  "a.gz.1"                             => "a.gz"
  ".1"                                 => ".1"
}

test "only plain characters are left as they are" {
  expect quoted(concat(["/a-1_.gz '$(x)\\!\n", [0xe9]])).utf8()
    == `$'/a-1_.gz\x20\x27\x24\x28x\x29\x5c\x21\x0a\xe9'`
}

test "a quoted word reads back" (text: Text) {
  if text.has('\0') { return }  // No path has one.
  expect shlex.split(quoted(text).utf8_lossy()) == [text]
}
