# Reviews

## 2027-01-09: independent review
**Tried.** I read the code, the claims and the guards. I ran 18,497 real pages, and compared the tables
of some 1,800 of them with what groff prints. I also tried about 400,000 damaged pages, `stet test
--for 4m`, handwritten pages for each rule and each gap that the author named, a folder, a pipe, a full
disk and two gzipped pages in one file.

**Bugs,** worst first. All are fixed, and the commits have the causes.

| Input | Right answer | What the program did |
|-|-|-|
| git merge's `--edit, -e, --no-edit`, or `-n, --dry-run, --no-dry-run` | `-e` is `--edit` | Listed the short spelling with its opposite |
| `-[no-]FEATURE` in a summary or a label, with FEATURE in italics | No option | Crashed, or listed `--` and `--no-` |
| taskset's examples after "For example," | Not in the table | Listed them |
| A lead-in written with `.MR` or a page's own `.Sh`, or whose `.RS` a heading closes | Its list isn't in the table | Listed it |
| systemd.directives, an index of other pages | No options | Listed 636 cross-references |
| Options after `.RE 1`, after an example such as `-a foo`, or under `.SS --example` | In the table | Lost them with no warning |
| `<-z>` in a summary, with no definition | A disagreement | Said nothing |
| ip's `-V[ersion]`, or `[-a or --all]`, in a summary | No disagreement | Reported an argument |
| `-o, --output=image`, and elsewhere `-o, --output=archive` | `-o` takes an argument | Showed none, and offered "image" as a choice |
| env's `--default-signal[=SIG] usage`, or `-H "Name: value"` | An optional `SIG`, and all of `"Name: value"` | A required `[=SIG] usage`, and `"Name` |
| "Takes a snapshot of each argument." | No argument | Required one |
| A name that's built with `.as`, or from a string that's later changed | What groff prints | Misspelled it, or refused the page |

**For the owner to decide.** I tried each open question at the top of NOTES.md, and each is a real
gap. The first three are the author's, and the other six are new. The one most likely to mislead a
student is that gpg's `-r` and `-u` are shown as taking nothing. These smaller ones are left too:
- Choices can be incomplete or wrong, as README.md warns. valgrind's `no|yes [yes]` gives only "no",
  and find's `-printf` gets the letters of its time formats.
- In a label, `-h[elp]` reads as `-h` with an argument, and so does `-q be quiet`.
- A summary's `[-ofz]` hides an undefined `-z` if `-o` needs an argument, since it looks like `-Idir`.
- A gap that's made with `\h` isn't a space, so `-o\h'1n'FILE` reads as `-oFILE`.

**Since then,** the owner has settled all nine questions, and valgrind's choices are mended. NOTES.md
has the rules that came of that, and README.md has the limits that stay.

## 2027-01-09: second independent review
**Tried.** I read the code and the claims, and ran 18,370 real pages. I compared their labels with what
groff prints, leaving out gcloud's, and searched the tables for odd names, odd arguments and missed
`--no-` options. I also tried handwritten labels, summaries and descriptions, 15,000 random pages, pages
of up to 11 MB, a script for all the real pages, and Tab in a real Bash under eleven settings. Nothing
crashed or was slow, and I found no fault in the script for Bash.

**Bugs,** worst first. None is fixed yet. A label is written here as it prints, and stands below `.TP`.

1. **A value that starts with a hyphen becomes an option.** llc-14's label is `-mattr=a1,+a2,-a3,...`,
   and llvm-objdump's is alike. That's one option with the argument `a1,+a2,-a3,...`, and no page
   defines `-a3`. The table has `-mattr=a1,+a2, -a3=a1,+a2`, and `llc-14 -a` and Tab types `-a3=`.
   Likewise `--level=1|0|-1` gives an option `-1` and loses that choice, `-Wl,-rpath DIR` gives
   `-Wl DIR` and `-rpath DIR`, and groff's `.BI \-P\  \-option`, whose `-option` is all in italics,
   gives an option `-option`.
2. **An argument that's written once isn't shared.** llvm-symbolizer-14's label is
   `--obj <path>, --exe, -e`. All three take the path, since NOTES.md says that "a required argument
   that a label writes once applies to its other spellings" (and see rule 7). `--exe` and `-e` are
   shown as taking nothing, with a null `argument` in the JSON. So are `-o` and `--out` in
   `-o, --output=FILE, --out`.
3. **A summary's `-[abc]` isn't read.** With the summary `x -[abz]`, and labels for `-a` and `-b`, the
   one disagreement is that `-z` isn't defined (rule 4). The program says nothing of `-z`, and says that
   `-a` and `-b` aren't in the summary. gprof's page gets five such false reports, for `-B`, `-e`, `-E`,
   `-f` and `-F`, which its summary has in `-[ABCeEfFJnNOpPqQRStZ]`.
4. **A full stop inside an example lets its option in.** Below `--color`, write
   `For example, x .. --no-color`. Nothing should be added (rule 1), but `--no-color` is, with the
   description "--no-color". It's added after `x src/.` or `x -m "Done. Bye"` too.
5. **A sentence that ends in `."` or `.)` runs on into the next.** Below `--color`, write
   `See "COLORS." Use --no-color to turn it off.` The second sentence should add `--no-color`, but
   nothing is added, with no warning. After `(This is the default.)` it's added, but its description
   has both sentences, where NOTES.md asks for the one that names it.
6. **An argument holds another way of typing the option,** against rule 6. For java's label
   `-XX:FlightRecorderOptions=parameter=value (or)-XX:FlightRecorderOptions:parameter=value`, the
   argument is `parameter=value`. The program gives all that follows the first `=`.
7. **A default becomes part of the argument.** gcloud_alpha_container_images_list-tags has the label
   `--sort-by=[FIELD,...]; default="~timestamp"`. The argument is `FIELD,...`, as it is without the
   default, and the summary agrees. The program names it `[FIELD,...]; default="~timestamp"`, calls it
   required, and reports a disagreement. 1,745 arguments in gcloud's pages have `default=` in their names.

**For the owner to decide.** These follow README.md or NOTES.md, but could mislead a student.
- The open question in NOTES.md is real: "See also --no-color" and "Turn it off, e.g. with --no-color"
  add nothing. But examples in other words do add it, though rule 1 forbids that: "Contoh penggunaan:
  x --no-color", "Example usage: …", "mis. x --no-color", "such as --plain, --no-color", and the second
  paragraph after "Examples:". The list after "Bisa digabung, mis.:" is kept too.
- Text after an `.RS` and `.RE` prints level with the label, so it isn't taken for the description.
  gcloud_container_node-pools_create says there to "use --no-enable-autorepair", which isn't added.
- Sharing can give an argument to a spelling that takes none. systemd-creds's `--with-key=, -H, -T`
  makes `-H` require one, so `systemd-creds -H --pre` and Tab gives nothing. ld's `--end-group` gets
  the argument of `--start-group`.
- Choices right after a colon are lost. jdb's `-verbose[:class|gc|jni]` lacks `class`, and
  `-Xshare:{auto|on|off}` has none.
- Tab puts a space after a spelling whose required argument is attached, as in `java -D`. java's
  `--disable-@files` is read as one of those, so Tab types `--disable-` and a space.
- A heading such as "OPTIONS AND EXAMPLES" loses all its options, with no warning. "RINGKASAN OPSI" is
  taken for the usage summary, so it defines nothing.
- gcloud_run_deploy indents 36 options, such as `--image`, below another option, so they're left out.
- Conditions on registers count as false, so strace's summary loses the arguments of `-P` and `-p`,
  and two disagreements are reported that aren't there.

## 2027-01-09: third independent review
**Tried.** I read the code, and looked where the second review didn't. Of 18,191 real pages, I compared
the descriptions and arguments with what groff prints (a sample of gcloud's), and read through the
choices and disagreements of the others. I tried handwritten roff against groff, Indonesian wording,
gzip that's cut short or padded, CRLF, and Tab in pipelines, after redirections and in a restricted
Bash. About 200,000 pages of repeated fragments, of up to 120 KB, gave no crash and took at most a second.

**Bugs,** worst first. None is fixed, nor are the second review's. A ` / ` here parts two source lines.

1. **A `\#` comment line spoils the request below it.** With `\# note / .SH EXAMPLES / .TP / .B \-z /
   Text.` after some options, `-z` is only an example (rule 1), as groff shows. It's in the table, and
   it's suggested. With `\# note / .TP / .B \-b / Text.`, `-b` is lost with no warning, as it is after a
   line that's just `\`. top's page has such a comment above `.ds We top`, so the description of `-b`
   reads "Starts in Batch mode, … sending output from to other programs", with "top" missing twice.
2. **A lead-in isn't seen if its paragraph starts with an option.** Write `.PP / \-\-color can be
   combined with other words. For example: / .RS / .TP / .B \-\-zzz / Text. / .RE`, with `--color` in
   bold. `--zzz` should be left out with a warning (rules 1 and 8), as it is if the paragraph starts
   "The --color option". It's in the table. If that paragraph describes `--color`, and is followed by
   `.IP / x \-\-no\-color`, then `--no-color` is added from the example.
3. **An `.HP`'s description is read as part of its label.** `.HP / .B \-w / Overrides \-x.` defines only
   `-w`, with no argument, since `-x` is a cross-reference (rule 1). The table has `-w Overrides,
   -x Overrides`, both required, and no description. And `.HP / .B \-l / Use the long format, as in
   ls(1).` loses `-l` with no warning, though its label names no page. Both read rightly below `.TP`.
4. **A value such as `name`, `size` or `nama` is taken for a placeholder.** Give `.TP` the bold labels
   `-n, --urut=nama` and `-t, --urut=tanggal`. NOTES.md counts both words as written out, so neither
   short spelling takes an argument. `-t` is right, but `-n` is shown as requiring `nama`, so
   `x -n --d` doesn't suggest `--diam`, and `--urut=` offers only `tanggal`. ld.bfd's page has
   `--sort-section=name` and `--sort-section=alignment`, and only the second is offered. Likewise
   `--urut=nama|nilai|absen`, with all three in bold, loses `nama`, so `--urut=n` gives just `nilai`.
5. **A label with an argument and a colon is lost above an `.RS`.** `.PP / \fB\-o\fR \fIFILE\fR: / .RS /
   Write to FILE. / .RE` is a definition by NOTES.md, and so is `--out=FILE:`. Neither is in the table,
   and there's no warning. `-a:` is read there, and so is `-o FILE:` below `.TP`.
6. **A condition on a string's being defined is always false.** NOTES.md answers conditions as for a
   terminal, but for registers and arithmetic. After `.ds Y 1`, groff prints an option inside
   `.if d Y \{\`, and not one inside `.if !d Y \{\`. The table lacks the first and has the second.
7. **The punctuation after `.UE` or `.ME` is dropped.** Below `--color`, write `See / .UR https://example.org
   / the list / .UE . / Use \-\-no\-color to turn it off.` The second sentence should add `--no-color`, and
   the description should end with the first. Nothing is added, and the description is "See the list Use
   --no-color to turn it off."

**For the owner to decide.** These follow README.md or NOTES.md, or neither speaks of them.
- In a restricted Bash (`bash -r`), which a school may well use, Tab never suggests anything. The script
  loads, and no message says why.
- Labels under "REFERENSI", "BACA JUGA", "SAMPLE USAGE" or "RELATED COMMANDS" are in the table, though
  rule 1 forbids that, since those headings aren't known. So is the `-1` under "EXIT CODE".
- Choices can be just what isn't allowed: "Invalid values are a, b and c" and "MODE must never be one
  of a, b" offer those. The Indonesian "dsb." and "dst." become choices, and "0,5 atau 1,5" gives 0, 5 and 1.
- A page that makes its macro with `.als` or `.rn` loses those options with no warning. One whose macro
  uses `.shift` gets `-o, -o` for `-o FILE`.
- Stacking joins strangers: a `-h` with no description, above `--verbose`, becomes a spelling of it. Yet
  in a `.TQ` stack of `-o`, `--out` and `--output=FILE`, the first two are shown as taking nothing.
- `--with[out]-x` and `--colo[u]r` are read as `--with` and `--colo`, with required arguments.
- pod2html's and shasum's pages give no options, since they show theirs only in unfilled text.

**Since then,** this review's bugs 1, 2 and 4 are fixed, and so are the second review's 1 and 7, but for
the limits that README.md gives. The owner has settled that a `--no-` option that's only mentioned stays
out. The other bugs and gaps stand.
