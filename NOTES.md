# Notes

## Rules that must always hold
1. An option that's mentioned only in an example or a cross-reference is never in my table. Nor
   is one that's only in the list after a lead-in, whatever word the lead-in starts with.
2. A spelling has exactly the case and the number of hyphens that the page gives it.
3. Each argument, even a shared one, and each choice names the source line that it was read from.
4. If the usage summary shows an option that the page doesn't define, I'm told, and the summary
   never adds anything to the table.
5. No page, however damaged, crashes the command, hangs it or sends control codes to my terminal.
6. An argument never includes another way of typing the option, or the comma or word that sets one
   off. A value that starts with a hyphen, by the rules under Labels, isn't such a way.
7. A short spelling is never shown as taking nothing when all the long ones in its label need an
   argument that I have to supply.
8. If a lead-in keeps an option's label out of my table, I'm warned.
9. Nothing in a page or its path is ever run or expanded by a student's shell, so a suggestion such
   as `-?` reaches the command as it's spelled.
10. A suggestion starts with the word being typed, and holds only a spelling, a choice or both from my
    table, with any `=` or colon that joins them.
11. A `--no-` spelling that's added from a description is on the page, letter for letter, at the line
    that's given, and changes nothing in the other rows or their order.
12. Writing a default such as `; default=1` at the end of a label changes nothing in the findings, and
    adding a `\#` comment line anywhere changes only their line numbers.

## Other rules
**Definitions**
- A definition is a label that starts with a hyphen and has text hanging below it: `.TP`, `.IP`,
  `.HP`, a line above an `.RS`, a subheading, or a bullet with a bold option and a colon.
- These define nothing: unfilled text and tables, a label that names another page or has only the
  names of pages below it, options listed inside another option's description (but for its own
  `--no-` option), and sections for examples, references, history, bugs, diagnostics or exit status. A
  heading ends unfilled text, and a `.fi` doesn't end an `.EX` or a table.
- An `.RS` right before an option that's never closed is taken for a slip, and indents nothing, unless
  the text above it is a lead-in or ends with a colon.
- Spellings are one option if they share a label, or if their labels are stacked with no gap, or as
  one short and one long. A negation such as `--no-color` has a row of its own.
- Of two opposites, a short spelling goes with the long one after it, or else with the last. If a
  long one comes first, it goes with the one before it where a short one comes last, or where its
  letter starts only that one, as in `--edit, -e, --no-edit`. Beside `--[no-]verify`, only `-n` is
  the negation.
- An option that's defined twice, as under two subcommands, has two rows.
- The description is the first sentence, which the table cuts to 72 columns.

**Lead-ins**
- A lead-in has words such as "For example", "Misalnya" or "See also". It has to end with a colon, break
  off after those words, or be a title. An option's name, such as `--example`, isn't wording.
- A lead-in that's also an option's label defines it, and the text that hangs below it is its
  description. If it has no other prose, as in "--color, for example:", none of that text adds a
  `--no-` option. A line such as that with only a level list after it defines nothing.
- A list that's indented below its lead-in ends with the indentation. One that's level with it ends at
  a plain paragraph, at a heading or subheading, or where its style changes. But if it starts with an
  option's label that has text hanging below it or below its stack, it goes on through every further
  such entry, whatever its style.
- A lead-in gives a warning even inside a description or another's list, but not in a section that
  defines nothing. A label that's the first to be missed in several lists is named once. A plain line
  such as `-a foo`, with nothing hanging below it, isn't a label and gives no warning.

**Labels**
- A `.TP`, `.TQ` or `.IP` label outside the summary that's all inside one pair of square brackets, and
  starts there with an option's name in bold, reads as it would without that pair.
- A dash (–) isn't taken for hyphens, since there's no telling for how many. `+x` isn't an option.
  A range such as `-1 ... -9` defines only its two ends, and with no spaces only its first.
- A form such as `-NUM` is a hyphen that isn't in italics, directly before a placeholder that is, or
  before `<n>`. Where a label starts with one, or sets one off as it does spellings (by a comma, a
  bar, "or" and so on), the label reads as if it weren't there. After only a space, as in
  `-perm -mode`, or inside an argument's brackets, it's the argument.
- Where a label starts with a one-letter spelling, and square brackets after a space hold only one
  two-hyphen name, as in `-f [ --file ] arg`, it reads as `-f, --file arg` does.
- A label reads as if other square or round brackets that start with an option weren't there. They're
  the argument if that's a number or in italics, or if they're joined to it, as in `cpu[-feature]`.
- A default is `; default=`, outside any brackets but a pair around the whole label, and the rest of the
  label. A bullet's label ends at its colon, and an `.HP`'s default at the end of its source line. Those
  words are ordinary text in a description, in the summary, and in a paragraph whose later sentence is
  a lead-in.
- An argument ends before a set-off word that starts with a plus, a dash or a quoted hyphen, as in
  `-a X, +a X`. What's set off right after a name, as in `-h, help`, isn't an argument. With no space,
  the comma of `-Wl,option` and the `|+N` of `-n N|+N` are part of it.
- Once an argument has a comma or bar of its own, a one-hyphen word right after a further one is part
  of it, as in `--level=1|0|-1`. The further one has no space on either side. A comma or bar inside
  brackets isn't the argument's own, so `--color={a,b},-c` defines `-c`.
- A word that's wholly in italics, hyphen and all, after a bold spelling and only spaces, is that
  spelling's argument, as in `-P -option`. Punctuation after it may be in any font.

**Added `--no-` options**
- Any paragraph of the description of `--NAME` may name `--no-NAME`. A nested label counts, and so does
  prose on the label's line.
- The font doesn't matter, nor do quotes or punctuation around it. It has to be the whole name, and
  case counts. A hyphen after it makes a longer name, and `--[no-]NAME` isn't it.
- An added option gets one row, directly after the first option that names it. Several after one option
  are in page order.
- Its line is the first that names it there, and its description is the sentence that does. A name
  that's joined from several source lines has the one that it starts on.
- The examples and cross-references in a description are unfilled text, a paragraph that starts with a
  `$` prompt, and the list or the paragraph after a lead-in.
- So are the words after "for example", "e.g.", "such as", "see also" and the like, or after a "see"
  that starts a phrase, up to a semicolon or the end of their parentheses or sentence. An example that
  starts in mid-clause also ends at a comma. So is a name such as "--no-tags of git-fetch(1)".
- It counts as defined when the summary shows it, but is never reported as missing from the summary.

**Arguments and choices**
- Only the arguments of options are listed, and not operands such as the FILE in `ls [FILE]...`.
- A required argument that a label writes once applies to its other spellings. If every long spelling in
  a label has one, a one-letter spelling that shows none takes that of the next long one in its row, or
  of the last if none follows. It has that name and line, and is typed as a separate word. A negation
  counts among the label's long spellings.
- A stack of just two labels, a lone one-letter spelling with no argument and a lone two-hyphen one
  with a required argument, shares as one label does, in either order. Other stacks share nothing.
- An optional argument isn't shared, nor is a value that's written out, as in `-p, --style=slash`.
- A small word after `=` counts as written out if the page gives that option another argument too,
  unless the same short spelling is shown bare beside different ones, in its label or such a stack.
- In a label, a word such as `file`, `name` or `nama` is a placeholder only if it has a capital, or is in
  italics or angle brackets. Otherwise it reads as any other word would, even above a nested list of
  choices. In the summary it needs no such mark.
- Where a label shows no argument, a sentence such as "Takes a boolean argument" gives it one, but
  not one such as "Takes a snapshot of each argument".
- An argument such as `[=WHEN]` ends at its bracket. A colon or a dash starts the description, unless
  it's inside an argument's brackets, quotes or italics. Where no font tells them apart, one or two
  words after a name are its argument, and more are its description.
- Square brackets after a space that hold just one of the alternatives before them, as in
  `no|yes [yes]`, are no part of the argument.
- An argument that the page gives no name is shown as `…`.
- Choices come from the argument itself (`{a|b}`), or else from a sentence or a nested list in the
  description, or else from a paragraph about an argument of that name.
- Text that a page's own macro or string produces has the line where that was used.

**The usage summary**
- On a page with no other summary, or only an empty one, a section headed just SYNTAX or SINTAKS is the
  summary if it's directly after the NAME or NAMA section. USAGE isn't one.
- An option that the summary leaves out is reported, unless a word such as `[OPTIONS]` or `[opsi]`
  stands for the rest.
- Arguments are compared only where brackets or a joint make the summary clear. It may show less than
  the definition allows, but not more. `-V[ersion]` shows none if the page defines `-Version`.
- A word such as `-1` isn't an option there if the table has it in the argument of the option before it,
  with no square bracket between them, as in `[--level=1|0|-1]`.
- `-abc` is three options if the page doesn't define it whole, and defines at least half its letters.
  But it's `-a` with its argument if `-a` needs one and another letter isn't defined, as in `-Idir`.

**Suggestions**
- The line splits at spaces, tabs and line breaks, minding quotes and backslashes as the shell does.
  An open quote runs to the end, and a final backslash is dropped. Nothing is expanded, so a `$` is an
  ordinary character, even before a quote. After a final space, the last word is empty.
- The first word is the command, and gets no suggestions. The rest are read from the left.
- The word after a spelling is its argument if, wherever the table has that spelling, it requires one
  that isn't attached. Otherwise it's the argument only if the spelling somewhere takes a separate
  one, and the word doesn't start with a hyphen.
- An earlier word such as `-qu`, if it isn't a spelling, acts as its last letter when each letter is a
  one-letter spelling and none before the last ever takes an argument.
- An argument is never read as an option. After a `--` that isn't an argument, nothing is suggested.
- An argument gets the choices that start with it, from every row where its spelling takes one. Case
  counts.
- Any other last word gets nothing, unless it starts with a hyphen. Then it gets the spellings that
  start with it, in the forms of all their rows: with `=` if that joins the argument, and bare too if
  that's optional.
- If that word starts with a whole spelling and a joint that some row gives it (`=`, or attached), it
  also gets the fitting choices, joined on. A word such as `--kelas=` isn't suggested to itself, so Tab
  completes file names there if there are no choices.
- Where an attached argument's name starts with a colon, that colon is suggested as a joining `=` is:
  `-Xshare` gives `-Xshare:`, and `-Xshare:a` gives `-Xshare:auto`.

**The script for Bash**
- A page's command is its name, less its folder, `.gz` and section. A section follows the last dot, and
  is `n`, `l`, or a single digit with any suffix, as in `1ssl`.
- A page that defines no options is still usable, and so wins over a later one for its command. The
  later ones still give their messages and exit codes.
- An absolute path goes in the script as it's given. A relative one is made absolute, with its links
  resolved, but its command still comes from the name that was given.
- Tab reads the line only as far as the cursor, and puts a backslash before a symbol such as `?`.
- No space follows a joining `=` or colon. One does follow the option `-:`.

**Input**
- A page that's written with BSD's mdoc macros is refused with a message.
- A page that isn't UTF-8 is read as Latin-1. Control codes and unknown special characters become �.
- A file that's included by `.so` isn't read, and is named on standard error.
- A line that's just `\` counts as a comment line. A `\#` after anything else on its line, even a dot,
  isn't one, and joins the next line on, as it does in groff.
- Conditions are answered as for a terminal, and those on registers or arithmetic count as false.
- A page is refused if its strings and macros expand to over 8 MiB or nest over 100 deep, since a file
  could otherwise fill the memory.
- So is a page whose findings come to over 16 MiB, counting an argument or a choice each time that
  it's repeated, and 16 bytes more for each item. A sentence counts for each added option that it
  describes after the first.
- For `--suggest`, so is one whose choices come to that much once they're joined to the spelling
  that's being typed, since a long one would be repeated for each of them.
