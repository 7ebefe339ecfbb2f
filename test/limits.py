#!/usr/bin/env python3
# Tries the limits on a page's findings, on what its strings expand to, and on its size.
import gzip

from runner import LABEL, OPTIONS, SYNOPSIS, largest_page, numbered, run

TOO_MANY = {"its findings would be far larger": 1}


def repeating_pages(n):
    """Each of these repeats one long thing n times in its findings."""
    long = "x" * 4 * n
    cases = ["".join("aA"[number >> bit & 1] for bit in range(17)) for number in range(n)]
    return {
        "an argument for short spellings": LABEL + "-a, " * n + "--b=" + long,
        "an argument for long spellings": LABEL + "--a, " * n + "--b=" + long,
        "an argument that lists its choices": LABEL + "-a, " * n + "--b={" + "x|" * 2 * n + "y}",
        "a paragraph's choices":
            OPTIONS + "WHEN is one of " + numbered("v#, ", n // 4) + "z.\n" + ".IP -a=WHEN\nx\n" * n,
        "an argument in disagreements": SYNOPSIS + numbered("[-a[=v#]] ", n) + "\n" + LABEL + "-a=" + long,
        "a hint in disagreements": SYNOPSIS + "-" + " -".join(cases) + "\n" + LABEL + "-" * 4 * n + cases[0],
        "a name in disagreements": SYNOPSIS + f"[--{long} {{{'x|' * n}y}}]\n" + LABEL + f"--{long} {{p|q}}",
    }


def findings():
    for name, page in repeating_pages(8000).items():
        run(f"{name}, too often", page, exit_code=1, max_mib=150, shows=TOO_MANY)
    for name, page in repeating_pages(1600).items():
        run(f"{name}, within the limit", page, max_mib=150)
    run("a sentence for added options, too often",
        LABEL + numbered("--o#, ") + "\n" + numbered("--no-o# "), exit_code=1, shows=TOO_MANY)


def expansion():
    doubling = "".join(f".ds s{level + 1} \\*[s{level}]\\*[s{level}]\n" for level in range(60))
    run("strings that each double the last", ".ds s0 x\n" + doubling + ".SH \\*[s60]\n", exit_code=1)
    run("a string that's added to itself", ".ds s x\n" + ".as s \\*s\n" * 60, exit_code=1)


def size():
    page = largest_page()
    for form, pack in {"plain": bytes, "gzipped": gzip.compress}.items():
        run(f"the largest page, {form}", pack(page), max_mib=1200, shows={"Some words.": 1})
        run(f"a page that's a byte larger, {form}", pack(page + b"x"), exit_code=1)


findings()
expansion()
size()
