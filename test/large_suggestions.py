#!/usr/bin/env python3
# Runs --suggest on large pages and long lines, and --bash on a great many pages. A line may be
# 128 KiB, which is all that the system passes as one argument.
import subprocess

from runner import DEFINITION, LABEL, N, OPTIONS, largest_page, numbered, run

VALUES = "{" + numbered("v#|") + "w}"


def suggest(name, line, page, **expected):
    return run(name, page, max_mib=1200, flags=["--suggest", line], **expected).splitlines()


def expect_suggestions(name, line, page, suggestions):
    found = suggest(name, line, page)
    assert found == suggestions, f"{name}: it suggested {found[:10]}"


def expect_count(name, line, page, count):
    found = suggest(name, line, page)
    assert len(found) == count, f"{name}: it made {len(found)} suggestions"


def long_lines():
    many = OPTIONS + numbered(".TP\n--o#=X\nX is a or b.\n") + ".TP\n-q\nx\n.TP\n-u {a|b}\nx\n"
    expect_count("many flags", "x " + "-q " * 40_000 + "-", many, N + 2)
    expect_suggestions("one long bundle", "x -" + "q" * 120_000 + "u ", many, ["a", "b"])
    repeated = LABEL + "-a, " * N + "--b=X\nX is one of " + numbered("v#, ") + "w."
    expect_count("many arguments", "x " + "-a v " * 20_000 + "-a ", repeated, N + 1)


def large_pages():
    expect_count("one spelling many times in a row", "x --b=", LABEL + "--b=X, " * N + "--b=" + VALUES, N + 1)
    expect_suggestions("one spelling in many rows", "x --b=", OPTIONS + ".TP\n--b={x|y}\nx\n" * N, ["--b=x", "--b=y"])
    expect_suggestions("the largest page", "x -a=", largest_page(), [])


def joined_choices():
    huge = "--" + "n" * N
    suggest("choices joined to a huge spelling", f"x {huge}=", LABEL + f"{huge}={VALUES}",
            exit_code=1, shows={"far larger": 1})
    nested = "".join(f".TP\n-{'a' * size}\\fIWHEN\\fR\nx\n" for size in range(2, 300))
    page = OPTIONS + "WHEN is one of " + numbered("a" * 300 + "#, ", 100) + "b.\n" + nested
    expect_count("choices joined to each of many spellings", "x -" + "a" * 300, page, 298 * 100)


# Thousands of pages need no more open files than one does.
def many_pages():
    names = [f"command{number}.1" for number in range(20_000)]
    for name in names:
        with open(name, "w") as file:
            file.write(DEFINITION + "X is a or b.\n")
    script = 'ulimit -n 64; "$PROGRAM" --bash "$@" > all.bash; . ./all.bash; complete -p command19999'
    subprocess.run(["bash", "-ec", script, "-", *names], check=True, timeout=60, stdout=subprocess.DEVNULL)


long_lines()
large_pages()
joined_choices()
many_pages()
