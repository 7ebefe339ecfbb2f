#!/usr/bin/env python3
# Each page has a great many of one thing. Work that grows with the square of a page's size would
# take minutes on these, or more memory than `run` allows.
from runner import DEFINITION, LABEL, N, OPTIONS, SYNOPSIS, numbered, run

AGREES = "No disagreements with the usage summary.\n"
WARNS = "was left out"


def source():
    run("additions to a string", OPTIONS + ".as s x\n" * N + "\\*s")
    run("continued requests", OPTIONS + ".B a\\\n" * N)
    run("a continued escape", OPTIONS + "\\h" + "\\\n" * N)
    run("joined lines", OPTIONS + "a\\c\n" * N)
    run("comments", OPTIONS + "\\# note\n" * N + ".TP\n-a\nx", shows={f"{N + 3}  -a": 1})
    run("comments in a continued request", OPTIONS + ".B a\\\n" + "\\# note\n" * N + "b")


def layout():
    run("bullets on one line", OPTIONS + "•" * N * 10)
    run("nested words", OPTIONS + numbered(".RS\nword#\n"))
    run("a slip before each option", OPTIONS + numbered(".RS\n.TP\n--o#\n"))
    run("slips before one long label", OPTIONS + ".RS\n" * N + ".IP --" + "n" * N * 20)
    run("subheadings as labels", OPTIONS + numbered(".SS --o#\n"))
    run("bullets as labels", OPTIONS + numbered(".IP \\(bu\n\\fB--o#\\fR: x\n"))


def labels():
    run("spellings", LABEL + numbered("--o#, "))
    run("hyphens", LABEL + "-" * N * 10)
    run("words after a name", LABEL + "-a " + "b " * N)
    run("set-off forms", LABEL + "-a" + ", -\\fIN\\fR" * N)
    run("forms after a space", LABEL + "-a" + " -\\fIN\\fR" * N)
    run("a long form at the start", LABEL + "-\\fI" + "n, " * N + "\\fR-a")
    run("options in brackets, and signed values", LABEL + "-a" + " [--b]" * N + " x|+x" * N)
    run("quotes with colons", LABEL + "-a" + " 'b: " * N)
    run("preset choices", LABEL + "-a " + "x|" * N + "y" + " [z]" * N + " x|y [y]" * N)
    run("brackets around a label", LABEL + "\\fB[" + "-a [--b] " * N + "]")
    run("lists with a hyphenated value", LABEL + "-a x,y,-b, " * N)
    run("forms after an argument's comma", LABEL + "-a x" + ",-\\fIN\\fR" * N)
    run("asides in a list of values", LABEL + "-a x,y" + ",(b)" * N + ",-c")
    run("italic values", LABEL + "\\fB-a \\fI-b " * N)


def defaults():
    run("defaults", OPTIONS + numbered(".TP\n--o#=X; default=1\nx\n"), shows={"default": 0})
    run("defaults in an open bracket", LABEL + "-a [" + "; default=" * N)
    run("defaults on stacked lines", OPTIONS + "-a; default=1\n.br\n" * N)
    run("defaults after slips", OPTIONS + '.RS\n.IP "-a; default=1"\n' * N)


def sharing_and_opposites():
    run("one argument for all", LABEL + numbered("--o#, ") + "--last=" + "X" * 100)
    run("short spellings around long ones", LABEL + "-a, " * N + numbered("--o#=X, ") + "-b, " * N)
    run("one stack", OPTIONS + numbered(".TQ\n--o#\n"))
    run("stacked pairs", OPTIONS + ".TP\n-a\n.TQ\n--b=X\nx\n" * N)
    run("short spellings beside a bracketed no", LABEL + "--b, --[no-]a" + ", -n" * N)
    run("a stack between opposites", LABEL + "--a\n" + ".TQ\n-a\n" * N + ".TQ\n--no-a")


def lead_ins():
    example = OPTIONS + "For example:\n"
    run("lead-ins with no lists", OPTIONS + "For example:\n.PP\n" * N)
    run("a list of lead-ins", example + ".PP\n• For example:\n" * N)
    run("lead-ins between options in a list",
        example + ".PP\n• See also:\n.PP\n• \\fB-a\\fR: x\n" * N + ".IP -b\nx\n" * N)
    run("a stack after a lead-in", example + ".TQ\n-a\n" * N + "x")
    run("nested lead-ins", OPTIONS + ".RS\nFor example:\n" * N)
    run("nested lead-ins that are labels", OPTIONS + '.RS\n.IP "-a, for example:"\n' * N)
    run("warnings", OPTIONS + numbered(".PP\nFor example:\n.IP --o#\nx\n"), shows={WARNS: N})
    run("lead-ins that start with an option",
        OPTIONS + numbered(".PP\n-a is on. For example:\n.IP --o#\nx\n"), shows={WARNS: N})
    run("one long name in every list",
        OPTIONS + ".RS\nFor example:\n" * N + ".IP --" + "n" * N * 20 + "\nx", shows={WARNS: 1})
    run("the list of a label that's a lead-in",
        LABEL + "--a Do it, for example:\n.RS\n" + ".IP --no-a\nx\n" * N, shows={"--no-a  ": 0})


def descriptions():
    run("choices in a sentence", DEFINITION + "one of " + numbered("v#, "))
    run("choices in a nested list", DEFINITION + ".RS\n" + numbered(".IP v#\n"))
    run("open asides", DEFINITION + "is a (" * N)
    run("quotes before a value", DEFINITION + "is " + "'" * N * 10)
    run("sentences about an argument", DEFINITION + "Takes an argument to. " * N)


def added_options():
    run("one for each option", OPTIONS + numbered(".TP\n--o#\nx. Use --no-o#.\n"), shows={"Use --no-o": N})
    run("one for each spelling",
        LABEL + numbered("--o#, ") + "\nx. " + numbered("Use --no-o#. "), shows={"Use --no-o": N})
    negated = LABEL + "--a\n"
    run("one negation again and again", negated + "--no-a," * N)
    run("one name of many negations", negated + "--no-_" * N)
    run("negations in open parentheses", negated + "See " + "(--no-a " * N)
    run("negations that may be another page's", negated + "--no-a of " * N + "x" * N)
    run("lead-ins after a negation", negated + "--no-a\n" + "\nExample:\n" * N)


def summaries():
    table = run("options with choices, all in the summary",
                SYNOPSIS + numbered("[--o# X]\n") + OPTIONS + numbered(".TP\n--o#=X\nX is a or b.\n"),
                shows={"choices: a, b": N})
    assert table.endswith(AGREES), table[-200:]
    run("SYNTAX sections", ".SH NAME\n.SH SYNTAX\n[-a]\n" * N)
    run("open brackets in the summary", SYNOPSIS + "[-a [" * N)
    run("choices in the summary",
        SYNOPSIS + numbered("[-a v#|w]\n") + DEFINITION + "one of w, " + numbered("v#, ") + "z.")
    run("a bundle of one letter", SYNOPSIS + "[-" + "a" * N + "]\n" + OPTIONS + ".IP -a\nx\n" * N)
    option = "--a=x,y" + numbered(",-v#")
    run("hyphenated values in the summary", SYNOPSIS + f"[{option}]\n" + LABEL + option, shows={AGREES: 1})


# In each of these, one thing could be worked out again for each of many others.
def repeated_work():
    run("short spellings of one long name", LABEL + "-a, " * N + "--" + "n" * N * 20, max_mib=600)
    run("lines of a macro with a long name", OPTIONS + ".de " + "m" * N * 20 + "\n" * N * 10, max_mib=600)
    run("options that share a paragraph of choices",
        OPTIONS + "WHEN is one of " + "a, b, " * N + "z.\n" + ".IP -a=WHEN\nx\n" * N, max_mib=600)
    run("a choice in the summary that many other rows have",
        SYNOPSIS + numbered("[-a x|#]\n") + OPTIONS + ".IP -a={y|z}\nx\n.IP -b={x|z}\nx\n" * N, max_mib=600)


source()
layout()
labels()
defaults()
sharing_and_opposites()
lead_ins()
descriptions()
added_options()
summaries()
repeated_work()
