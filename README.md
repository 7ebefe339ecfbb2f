# manopts

Infers a program's options, their arguments and their allowed values from the source of its manual
page, in English or Indonesian. It prints an option table, and then the places where the page's usage
summary disagrees with it.

Build it with `stet build`, which writes tmp/main. Install that as `manopts`.

    $ manopts examples/nilai.1
    LINE  OPTION                   ARGUMENT           DESCRIPTION
       9  -k KELAS, --kelas=KELAS  required, line 9   Hanya siswa di kelas ini.
      12  -u URUTAN,               required, line 12  Urutkan daftar.
      14    --urut=URUTAN          required, line 14  choices: nama, nilai, absen (line 17)
      19  --warna[=KAPAN]          optional, line 19  Warnai nilai rendah.
                                                      choices: selalu (line 22), otomatis (line 24)
      28  -q, --diam                                  Jangan cetak judul.
      31  -v                                          Cetak versi.

    3 disagreements with the usage summary:
      line 6: -V is in the summary, but isn't defined (line 31 defines -v)
      line 6: the summary has -k, but line 9 defines -k KELAS
      line 31: -v is defined, but isn't in the summary

The page may be gzipped, or come from standard input. `--json` gives the same findings, with whole
first sentences, to whatever makes the typing suggestions.

    manopts "$(man -w ls)"
    manopts --json < examples/nilai.1

In the JSON, each of the `options` has `spellings`, `choices` and a `description`. A spelling's
`argument` is null, or has a `name`, a `line`, `optional` and a `joint`, which is `separate`
(`-o FILE`), `equals` (`--out=FILE`) or `attached` (`-oFILE`). `disagreements` is null if the page
has no summary.

It exits with 0 if it wrote the findings, even with disagreements, 1 if the input isn't a page that
it can read or is too large, 2 for a wrong command line or an unreadable file, and 3 if output was
lost. It reads only the one file, and writes none. NOTES.md has the rules that it infers by.

## How far to trust it
Inference is a guess from how pages are usually written. Choices are the least sure part: a list may
be incomplete, or be a list of something else. Check them against the line that's given.

Pages have to be in English or Indonesian. Example sections in other languages aren't recognized, so
an option that's only mentioned in one may be listed.

**Proved.** The proofs say that what's in the table is on the page. That an option, an argument or a
choice on the page gets into the table is only tested.
- *Mentions.* Every spelling in the table is read from a paragraph that isn't in the summary, under a
  heading of examples or references, in what a lead-in introduces, or hanging below another option's
  label. No unfilled text or table is in such a paragraph, unless it's a subheading's title. Telling
  those headings, lead-ins and labels by their wording, working out indentation, and leaving out a
  label that names another page or an option after prose in a label, are only tested.
- *Spellings.* Each is a name in its label, character for character, or one of the two that
  `--[no-]color` stands for. It has all its leading hyphens, and doesn't stop short of a letter, a
  digit or a hyphen in the same font, unless it's a symbol such as `-?`. Decoding the page's bytes
  and escapes is only tested.
- *Lines.* Every line in the table is one that the page has. A spelling, a named argument and a
  choice have the line of their first character. An argument with no name has a line of its label,
  or of a paragraph that may define options. Which one, and that a choice comes from the right
  paragraph, are only tested.
- *Counting lines.* Joining continued lines keeps each character's line. A character gets the line
  that it or its escape is on, counted from the start of its text. All that a line, a request or a
  macro prints gets one of its own source lines. Which one an argument of a continued request gets is
  only tested.
- *Arguments.* An argument in a label comes after a name, and has no part of the next option outside
  brackets, or of the spaces, comma, bar, slash or semicolon before that. Keeping out words such as
  "or", forms such as `-NUM`, `+x` and `-?`, and options in brackets, quotes or italics is only
  tested.
- *Sharing.* Sharing an argument within a label changes no name, and no argument that a spelling
  shows. A shared argument has the name and the line of one in its row. If all the label's long
  spellings need an argument to be supplied, nothing in a row with one of them is left without.
  Splitting a label into rows, telling a written-out value from a name, and which long spelling's
  argument is taken are only tested.
- *The summary.* Of the names that were read from the summary, exactly those that the table lacks
  are found to be undefined, and exactly the options with no spelling among them are found not to be
  shown. Case and hyphens count. Reading the summary, splitting bundles such as `-qV`, comparing
  arguments, passing on the options that aren't shown and wording the findings are only tested.
- *Printing.* Apart from its help, the command prints only the table or the JSON of what it
  inferred. The table's rows have each spelling with its line and its argument's, and so do the records
  that become the JSON, which also have the choices. No character of the page's text is a control
  code once it's decoded. Putting the rows together in columns, listing choices there, and writing
  out the JSON are only tested.

**Tested:** all the rest. Made-up programs, with up to four spellings in a label and arguments in
their summaries, are written out as pages in five styles, with decoy examples and references. They
have to read back exactly from the printed table and JSON. Lines are tested under thirteen ways of
breaking them. Damaged, huge and hostile pages have to be handled without a crash, a hang or a
control code in the output.

Time and memory are tested and not proved. Memory grows with the page's unpacked size, and the worst
page that we've found takes about 2.2 GB at the limit of 16 MiB.

**Checked at run time:** indexes, arithmetic, and the limits on a page and its findings.
