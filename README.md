# manopts

Infers a program's options, their arguments and their allowed values from the source of its manual
page, in English or Indonesian. It prints an option table, and then the places where the page's usage
summary disagrees with it. It can also suggest those options when a student presses Tab.

Build it with `stet build`, which writes tmp/main. Install that as `manopts`.

    $ manopts examples/nilai.1
    LINE  OPTION                   ARGUMENT           DESCRIPTION
       9  -k KELAS, --kelas=KELAS  required, line 9   Hanya siswa di kelas ini.
      12  -u URUTAN,               required, line 12  Urutkan daftar.
      14    --urut=URUTAN          required, line 14  choices: nama, nilai, absen (line 17)
      19  --warna[=KAPAN]          optional, line 19  Warnai nilai rendah.
                                                      choices: selalu (line 22), otomatis (line 24)
      28  -q, --diam                                  Jangan cetak judul.
      31  -v                                          Cetak versi.

    3 disagreements with the usage summary:
      line 6: -V is in the summary, but isn't defined (line 31 defines -v)
      line 6: the summary has -k, but line 9 defines -k KELAS
      line 31: -v is defined, but isn't in the summary

If the description of `--append` names `--no-append`, and no label defines that, it gets a row right
after, with the line and the sentence that name it. It's never reported as missing from the summary.
One that's only in an example or a cross-reference is left out.

The page may be gzipped, or come from standard input. `--json` gives the same findings, with whole
first sentences, to other programs.

    manopts "$(man -w ls)"
    manopts --json < examples/nilai.1

In the JSON, each of the `options` has `spellings`, `choices` and a `description`. A spelling's
`argument` is null, or has a `name`, a `line`, `optional` and a `joint`, which is `separate`
(`-o FILE`), `equals` (`--out=FILE`) or `attached` (`-oFILE`). `disagreements` is null if the page
has no summary.

The list after a lead-in such as "For example:" is left out, though its options may be real. So if it
has a label with a spelling that the table lacks, standard error names the first, for each lead-in in
page order. That's so with `--json`, `--suggest` and `--bash` too, and doesn't change the exit code.

    manopts: x.1: line 9: --batas was left out, since it follows what looks like an example or a reference

It exits with 0 if it wrote the findings, even with disagreements, 1 if the input isn't a page that
it can read or is too large, 2 for a wrong command line or an unreadable file, and 3 if output was
lost. It reads only the pages that it's given, and writes no file. NOTES.md has the rules that it
infers and suggests by.

## Suggestions on Tab
Put `manopts` on the students' PATH, and write one script for all the pages. A page serves the command
that it's named for, and the first usable one wins, so the Indonesian pages come first. The script
would replace the completion that a command such as git comes with, so this leaves those commands out.
Run it in Bash, as root.

    own=/usr/share/bash-completion/completions
    pages=()
    for page in /usr/share/man/id/man[18]/* /usr/share/man/man[18]/*; do
      file=${page##*/}; file=${file%.gz}; name=${file%.*}
      [[ -e $own/$name || -e $own/$name.bash || -e $own/_$name ]] || pages+=("$page")
    done
    manopts --bash "${pages[@]}" > /etc/manopts.bash

Then add this line to /etc/bash.bashrc, above any lines that load other completions, so that those
take priority. It's tested with Bash 5.2.

    . /etc/manopts.bash

Now `nilai --urut=na` and Tab gives `nilai --urut=nama`, and `java -Xshare:a` gives `java -Xshare:auto`.
Where there's nothing to suggest, Tab completes file names as usual. Each Tab reads the page again, so
the students have to be able to read it. Write the script again when pages are added or moved, or when
manopts is upgraded.

A page that's unreadable or refused gets its message and is left out. The rest are still written, and
the exit code is the highest of any page's, so expect 1 from a whole folder.

To see what Tab would offer, give `--suggest` the line so far. It exits with 0 even if there's nothing.

    $ manopts --suggest 'nilai --urut=n' examples/nilai.1
    --urut=nama
    --urut=nilai

Only one of `--json`, `--suggest` and `--bash` may be given.

## Known limits
The findings are a guess from how pages are usually written, so check them against the lines that
they name.

These bugs break a rule that NOTES.md says must always hold:
- **An `.HP`'s description can be read as its label.** `-w` above "Overrides -x." defines `-x` too, and
  gives both an argument.
- **Labels count under any heading that isn't known to hold only mentions.** That includes REFERENSI,
  BACA JUGA, SAMPLE USAGE and EXIT CODE, and the examples of a page in any other language.
- **An example that isn't recognized can add a `--no-` option.** That happens after "Contoh
  penggunaan:", "Example usage:" or "To turn it off, run", and after a full stop inside an example. The
  list after "mis.:" or "For example, try these." is kept too.
- **A summary's `-[abc]` isn't read.** An undefined letter there goes unreported, and the defined ones
  are reported as missing. `[-ofz]` also hides an undefined `-z`, if `-o` takes an argument.
- **An argument can hold another way of typing the option.** java's `-XX:Name=value (or)-XX:Name:value`
  has all that follows the `=` as its argument.
- **An argument that's written once isn't always shared.** In `--obj <path>, --exe, -e`, the last two
  are shown as taking nothing. So are the first two in a stack of `-o`, `--out` and `--output=FILE`.

An option is lost with no warning in these cases:
- It's under a heading such as "OPTIONS AND EXAMPLES" or "RINGKASAN OPSI".
- It's shown only in unfilled text, as in shasum's page, or is indented below another option.
- It's a line such as `-o FILE:` above an `.RS`, or an `.HP` whose description names another page.
- It comes from a macro that's made with `.als` or `.rn`, or is behind a condition on a register or on
  a string's being defined.
- It's a `--no-` option that's named in text that's level with its label, or after "e.g.". It's also
  lost after a "See" sentence whose end is missed, which happens at `."`, at `.)` and after a link.

Tab suggests nothing in a restricted Bash (`bash -r`), and no message says why. It also puts a space
after an option whose argument has to be attached, as java's `-D` does.

Some things are read wrongly:
- **Choices** are the least sure part. A list may be incomplete, as in `-verbose[:class|gc]`. It may also
  have a placeholder that nothing marks, a word such as "dsb.", or values that the page calls invalid.
- **Labels** such as `-h[elp]`, `--colo[u]r`, `-h,help`, `-a {x, --all}` and `-q be quiet` seem to have
  arguments. `--level=0|-1` and `-Wl,-rpath DIR` seem to have a second option, while the `-r` of
  `--range=A,B,-r A,B` seems to be a value. A `\h` gap and a macro's `.shift` aren't followed.
- **Different options** are joined if they share a label, as wget's `-4` and `-6` do, or look stacked.
  One may then get the other's argument. `-n` beside `--[no-]dry-run` is taken for the negation.
- **A sentence** such as "Each takes a size, e.g. 5K, and they are:" is taken for a lead-in, so its
  list is left out with a warning.
- **A description** runs on into the next sentence where the end of its first is missed, and a summary
  with conditions on registers can give disagreements that aren't there.

A page may be up to 16 MiB, packed or unpacked. The worst one that we've found takes about 2.2 GB of
memory at that size.

**Proved.** The proofs say where the things in the table come from, and not that they were read
rightly. These are only tested: that nothing on the page is missed, the descriptions, decoding the
page's bytes, comments, escapes and strings, taking `; default=` out of a label, and all that depends on
wording or indentation, such as telling a heading of examples, a lead-in or where a description ends.
- *Mentions.* No spelling in the table comes from the summary, from under a heading of examples or
  references, from a lead-in's list, or from unfilled text (such as `.nf` or `.EX`) other than a
  subheading. Only an added `--no-` option comes from the text that's indented below another option.
  Where that option's label is itself a lead-in, adding none from its list is only tested.
  If a lead-in's list starts with an option and its description, all such entries that follow are left
  out with it, whatever their style. Leaving out references to other pages, and an option after prose
  in a label, is only tested.
- *Added options.* Each is `--no-NAME` for a `--NAME` in the table, isn't in the table already, and
  has no argument or choices. It's in the page's filled text letter for letter, starting on the line
  that's given. Adding them leaves the other options as they are, in their order. Only tested are that
  it's a whole name, that it's from the right description, its place in the table, that it's added
  once, and passing over the examples and cross-references in a description's own paragraphs.
- *Warnings.* If a lead-in's list has a label with a spelling that the table lacks, the first such
  spelling gets a warning, and nothing outside those lists gets this warning. Recognizing a label, the
  order of the warnings, and writing them to standard error are only tested.
- *Spellings.* Each that isn't added is in a label, character for character, or is one of the two that
  `--[no-]color` stands for. It has all its leading hyphens, and isn't cut off before a letter, a digit
  or a hyphen in the same font, unless it's a symbol such as `-?`. Only tested are that it isn't cut
  off at another sign, as in `--http1.1`, that it's an option and not a value that starts with a
  hyphen, which spellings are one option, and which are opposites.
- *Lines.* Every line in the table is one that the page has. A spelling, a named argument and a
  choice start with a character that was read from the line that's given. Only tested are the rest
  of a choice's text, that it's from the right paragraph, the exact line of an argument with no name,
  and the exact line within a request that's continued over several.
- *Arguments.* An argument's name has only characters of one label. It has no part of a next option
  such as `-a` or `--all` that's outside brackets and follows a space, a comma, a bar, a slash or a
  semicolon, nor of that punctuation. That doesn't cover a word in italics, or a one-hyphen word right
  after a further comma or bar with no space, as in `1|0|-1`. Only tested are which of those are values,
  that the spelling really takes that argument, that the name is complete, whether it's optional, how
  it's joined, and keeping anything else out of it, such as "or", `-NUM`, `+x`, an option in quotes or a
  default.
- *Sharing.* Sharing an argument within a label changes no name, and no argument that a spelling
  shows. If every long spelling in a label is written with a required argument, and not with a value
  as in `--style=slash`, the short ones that go with them get an argument too. That doesn't cover
  `--obj PATH, --exe, -e`, where one long spelling is bare. Only a short spelling may take an argument
  from another label, which is the one right above or below, and it names the line there. Only tested
  are telling a value from a name, whose argument is taken, and which labels share.
- *The summary.* A name such as `-a` or `--all` that was read from the summary is found to be
  undefined if the table lacks it, and never otherwise. Case and hyphens count. The rest is only
  tested: finding and reading the summary, words such as `-name` or `-qV`, comparing arguments, and
  reporting the options that it leaves out.
- *Suggestions.* Each starts with the last word. It's a spelling from the table with any joining `=`
  or colon, a choice, or a spelling joined to one of its own choices as some row shows. They're in byte
  order, with no repeats. A word that's taken for an argument gets every choice that fits, and one
  that's taken for an option gets some form of every spelling that fits. Only tested are splitting the
  line, telling an argument from an option, and that no second form or joined choice is missed.
- *The script.* Quoting a path or a command's name gives one `$'…'` word that stands for exactly its
  bytes, with no quote inside and no escape but those in hex. The rest is only tested, including which
  page serves a command, and all that the script does in Bash, such as escaping a suggestion.
- *Printing.* Apart from its help, the command writes only the table, the JSON, the suggestions or the
  script to standard output. The table's rows and the JSON's records have each spelling with its line
  and its argument's line, and the records have the choices too. The page's text has no control code
  once it's decoded. Turning those rows, records and disagreements into text is only tested.

**Tested:** all the rest. Made-up programs, with up to four spellings in a label and arguments in their
summaries, are written out as pages in five styles, with decoy examples and references, and with
`--no-` options in their descriptions. They have to read back exactly from the printed table and JSON.
Lines are tested under thirteen ways of breaking them. A `\#` comment is tried above every line of
made-up pages, and a default after each style of label, and neither may change what's found. Damaged,
huge and hostile pages have to be handled without a crash, a hang or a control code in the output.
Suggestions are compared with a slow model on made-up tables. A real Bash on a terminal sources the
script, and has Tab pressed on symbols, hostile values and hostile paths, in each kind of quotes.

Time and memory are tested and not proved. Memory grows with the page's unpacked size, and the worst
page that we've found takes about 2.2 GB at the limit of 16 MiB.

**Checked at run time:** indexes, arithmetic, and the limits on a page and its findings.
