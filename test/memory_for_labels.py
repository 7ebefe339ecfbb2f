#!/usr/bin/env python3
# Runs pages at the limit of 16 MiB that are nearly all one label. Of all the pages that we've found,
# these and those in memory_for_text.py take the most memory.
from runner import LABEL, SYNOPSIS, filled, run

run("spellings in one label", filled(LABEL, "-a,", "--b=X"), exit_code=1, max_mib=2500, flags=["--json"])
run("choices in one label", filled(LABEL + "-a {", "a|", "b}"), exit_code=1, max_mib=2500)
run("hyphenated values before a default",
    filled(SYNOPSIS + "-a\n" + LABEL + "-a x,y", ",-b", "; default=1"), max_mib=2500)
