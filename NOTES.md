# Notes

## Open questions
- **Does "arguments" include operands,** such as the FILE in `ls [OPTION]... [FILE]...`? We took it
  to mean the arguments of options, since the result is an option table.
- **Are BSD's mdoc macros (`.Dd`, `.Fl`) among "the common man macros"?** We took those to be the
  ones of man(7). An mdoc page is refused with a message, and never given an empty table.
- **Which languages are the pages in?** We assumed English and Indonesian, even mixed in one page.
  Headings and wording in other languages aren't recognized, so an examples section isn't either.

## Rules that must always hold
1. An option that's mentioned only in an example or a cross-reference is never in my table.
2. A spelling has exactly the case and the number of hyphens that the page gives it.
3. Each argument and each choice names the source line that it was read from.
4. If the usage summary shows an option that the page doesn't define, I'm told, and the summary
   never adds anything to the table.
5. No page, however damaged, crashes the command, hangs it or sends control codes to my terminal.
