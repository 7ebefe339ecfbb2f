# manopts

manopts reads the source of a command's manual page, in English or Indonesian, and works out the
command's options, their arguments and their allowed values. It prints them as a table, and says where
the page's usage summary disagrees. It can also have Bash suggest them when a student presses Tab. It
was made for a school's terminal server, where many commands came with only a manual page.

## Reading a page
Run `stet build` in this folder, which writes the program to tmp/main. Then give it a page.

    $ tmp/main examples/nilai.1
    LINE  OPTION                   ARGUMENT           DESCRIPTION
       9  -k KELAS, --kelas=KELAS  required, line 9   Hanya siswa di kelas ini.
      12  -u URUTAN,               required, line 12  Urutkan daftar.
      14    --urut=URUTAN          required, line 14  choices: nama, nilai, absen (line 17)
      19  --warna[=KAPAN]          optional, line 19  Warnai nilai rendah.
                                                      choices: selalu (line 22), otomatis (line 24)
      28  -q, --diam                                  Jangan cetak judul.
      31  -v                                          Cetak versi.

    3 disagreements with the usage summary:
      line 6: -V is in the summary, but isn't defined (line 31 defines -v)
      line 6: the summary has -k, but line 9 defines -k KELAS
      line 31: -v is defined, but isn't in the summary

The numbers are lines of the page's source. Copy the program to a folder on your PATH as `manopts`,
which is what the rest of this page calls it. A page may be gzipped, or come from standard input.

    manopts "$(man -w ls)"
    manopts --json < examples/nilai.1

If the description of `--append` names `--no-append`, and no label defines that, it gets a row too.

An option that's only in an example or a cross-reference is left out. So is the list after a lead-in,
which is a line such as "For example:". The options in such a list may be real, so standard error names
the first that the table lacks, for each lead-in in page order. That happens whatever the output is,
and doesn't change the exit code.

    manopts: x.1: line 9: --batas was left out, since it follows what looks like an example or a reference

`--json` writes the same findings for other programs, with whole first sentences. Each of the `options`
has `spellings`, `choices` and a `description`. A spelling's `argument` is null, or has a `name`, a
`line`, `optional` and a `joint`, which is `separate` (`-o FILE`), `equals` (`--out=FILE`) or `attached`
(`-oFILE`). `disagreements` is null if the page has no summary.

The command exits with 0 if it wrote the findings, even with disagreements. It exits with 1 if the input
isn't a page that it can read or is too large, 2 for a wrong command line or an unreadable file, and 3
if output was lost. It reads only the pages that it's given, and writes no file. NOTES.md has the rules
that it infers and suggests by.

## Suggestions on Tab
Put `manopts` on the students' PATH, and write one script for all the pages. A page serves the command
that it's named for, and the first usable one wins, so the Indonesian pages come first. The script
would replace the completion that a command such as git comes with, so this leaves those commands out.
Run it in Bash, as root.

    own=/usr/share/bash-completion/completions
    pages=()
    for page in /usr/share/man/id/man[18]/* /usr/share/man/man[18]/*; do
      file=${page##*/}; file=${file%.gz}; name=${file%.*}
      [[ -e $own/$name || -e $own/$name.bash || -e $own/_$name ]] || pages+=("$page")
    done
    manopts --bash "${pages[@]}" > /etc/manopts.bash

Then add this line to /etc/bash.bashrc, above any lines that load other completions, so that those
take priority. It's tested with Bash 5.2.

    . /etc/manopts.bash

Now `nilai --urut=na` and Tab gives `nilai --urut=nama`, and `java -Xshare:a` gives `java -Xshare:auto`.
Where there's nothing to suggest, Tab completes file names as usual. Each Tab reads the page again, so
the students have to be able to read it. Write the script again when pages are added or moved, or when
manopts is upgraded.

A page that's unreadable or refused gets its message and is left out. The rest are still written, and
the exit code is the highest of any page's, so expect 1 from a whole folder.

To see what Tab would offer, give `--suggest` the line so far. It exits with 0 even if there's nothing.

    $ manopts --suggest 'nilai --urut=n' examples/nilai.1
    --urut=nama
    --urut=nilai

Only one of `--json`, `--suggest` and `--bash` may be given.

## Known limits
The findings are a guess from how pages are usually written, so check them against the lines that
they name.

These bugs break a rule that NOTES.md says must always hold:
- **An `.HP`'s description can be read as its label.** `-w` above "Overrides -x." defines `-x` too, and
  gives both an argument.
- **Labels count under any heading that isn't known to hold only mentions.** That includes REFERENSI,
  BACA JUGA, SAMPLE USAGE and EXIT CODE, and the examples of a page in any other language.
- **An example that isn't recognized can add a `--no-` option.** That happens after "Contoh
  penggunaan:", "Example usage:" or "To turn it off, run", and after a full stop inside an example. The
  list after "mis.:" or "For example, try these." is kept too.
- **A summary's `-[abc]` isn't read.** An undefined letter there goes unreported, and the defined ones
  are reported as missing. `[-ofz]` also hides an undefined `-z`, if `-o` takes an argument.
- **An argument can hold another way of typing the option.** java's `-XX:Name=value (or)-XX:Name:value`
  has all that follows the `=` as its argument.
- **An argument that's written once isn't always shared.** In `--obj <path>, --exe, -e`, the last two
  are shown as taking nothing. So are the first two in a stack of `-o`, `--out` and `--output=FILE`.

An option is lost with no warning in these cases:
- It's under a heading such as "OPTIONS AND EXAMPLES" or "RINGKASAN OPSI".
- It's shown only in unfilled text, as in shasum's page, or is indented below another option.
- It's a line such as `-o FILE:` above an `.RS`, or an `.HP` whose description names another page.
- It comes from a macro that's made with `.als` or `.rn`, or is behind a condition on a register or on
  a string's being defined.
- It's a `--no-` option that's named in text that's level with its label, or after "e.g.". It's also
  lost after a "See" sentence whose end is missed, which happens at `."`, at `.)` and after a link.

Tab suggests nothing in a restricted Bash (`bash -r`), and no message says why. It also puts a space
after an option whose argument has to be attached, as java's `-D` does.

Some things are read wrongly:
- **Choices** are the least sure part. A list may be incomplete, as in `-verbose[:class|gc]`. It may also
  have a placeholder that nothing marks, a word such as "dsb.", or values that the page calls invalid.
- **Labels** such as `-h[elp]`, `--colo[u]r`, `-h,help`, `-a {x, --all}` and `-q be quiet` seem to have
  arguments. `--level=0|-1` and `-Wl,-rpath DIR` seem to have a second option, while the `-r` of
  `--range=A,B,-r A,B` seems to be a value. A `\h` gap and a macro's `.shift` aren't followed.
- **Different options** are joined if they share a label, as wget's `-4` and `-6` do, or look stacked.
  One may then get the other's argument. `-n` beside `--[no-]dry-run` is taken for the negation.
- **A sentence** such as "Each takes a size, e.g. 5K, and they are:" is taken for a lead-in, so its
  list is left out with a warning.
- **A description** runs on into the next sentence where the end of its first is missed, and a summary
  with conditions on registers can give disagreements that aren't there.

A page may be up to 16 MiB, packed or unpacked. The worst one that we've found takes about 2.2 GB of
memory at that size.

## What is proved
The proofs say where the findings come from. They don't say that the page was understood, or that
nothing on it was missed. `stet prove --list-claims` prints their exact terms.

These are proved of the findings for every page, once its headings, lead-ins and labels are recognized:
- A spelling that isn't an added `--no-` option is in a label, character for character and with all its
  hyphens, or is one of the two that `--[no-]color` stands for.
- That label isn't in the summary, under a heading of examples or references, in a lead-in's list or
  indented below another option. It isn't a line of unfilled text, such as code or a table's row.
- An added option is `--no-NAME` for a `--NAME` that a label defines, and no row from a label has it
  already. It has no argument or choices, and it's in the page's filled text letter for letter.
- Every line in the table is one that the page has. A spelling, a named argument and a choice each
  start with a character that was read from the line that's given.
- An argument's name comes from one label, and stops before a next option such as `, --all`. Telling an
  option from a value, such as the `-1` of `1|0|-1` or a word in italics, is only tested.
- If a lead-in's list has a label with a spelling that the table lacks, the first such spelling is
  noted for a warning, and nothing outside those lists is.
- A name such as `-a` or `--all` that was read from the summary is found to be undefined if the table
  lacks it, and never otherwise.

These are proved of single steps:
- The page's text has no control code once its escapes have been read.
- Sharing an argument changes no name, and no argument that's written. If every long spelling in a
  label needs an argument to be supplied, the short ones that go with them get one too.
- Adding the `--no-` options leaves the other rows as they are, in their order.
- The table's rows and the JSON's records have each spelling, with its line and its argument's line.
  Apart from its help, the command prints only those findings, the suggestions or the script.
- Each suggestion starts with the last word, and is a spelling from the table, a choice, or a spelling
  joined to one of its own choices. They're in byte order, with no repeats. An argument gets every
  choice that fits, and an option gets some form of every spelling that fits.
- Quoting a path or a command's name for the script gives one word that stands for exactly its bytes.

## What is only tested
Everything else is only tested. That includes decoding the page, and all that depends on wording, fonts
or indentation: recognizing headings, lead-ins, labels and examples, grouping spellings, and finding
arguments, choices and descriptions. It also includes reading the summary and the rest of comparing it,
reading a command line, formatting the output, all that the script does in Bash, and time and memory.

The tests write made-up programs out as pages, in five styles and with decoy examples, and expect to
read the same programs back. Damaged, huge and hostile pages have to be handled without a crash, a hang
or a control code in the output. Suggestions are compared with a slow model, and Tab is pressed in a
real Bash. Indexes, arithmetic and the limits on a page's size and findings are checked at run time.

## Changing it
Start at src/manual.stet, whose `prepare` and `infer` call the steps in their order. Each module begins
by saying what it's for. src/pages.tests has whole pages with what's printed for them, and the scripts
in test/ run the built program. A change has to pass `stet prove --thorough` and
`stet test --thorough --scripts`.
