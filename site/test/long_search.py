#!/usr/bin/env python3
"""Opens the links that take the longest to check, in the built page and with a real worker.

A page test's worker takes no time, so it can't see whether the page keeps going meanwhile.
"""
import sys
import time

sys.dont_write_bytecode = True
from chromium import Tab

HARDEST = (
    "sheet=da-da-da-db-dc_db-da-da-da-db_da-db-db-da-db"
    "&slice=dadabd-dadabd-dad-dad-dabdcbd-dabdcbd&name=Hardest&v=1"
)

# Nothing fills this, so every sheet within five moves has to be tried.
HOPELESS = "sheet=da-db-dc-da-db_dc-da-db-dc-da_db-dc-da-db-dc&slice=cbc-aca&name=Hopeless&v=1"

ANSWER = "document.querySelector('.par, .notice h2')?.textContent"


def check(query, expected):
    with Tab() as tab:
        began = time.monotonic()
        tab.open(query)
        tab.wait_for(f"document.querySelector('.spinner') || {ANSWER}")

        # A search on the page's own thread would let no question through until it was over.
        replies = 0
        while not tab.run(ANSWER):
            assert tab.run(f"Boolean(document.querySelector('.spinner') || {ANSWER})")
            assert time.monotonic() - began < 60, "the search didn't end"
            replies += 1

        print(f"{expected}: {time.monotonic() - began:.1f} s, {replies} replies meanwhile")
        assert tab.run(ANSWER) == expected, tab.run(ANSWER)
        assert replies >= 3, "the page didn't answer during the search"


check(HARDEST, "Par 5")
check(HOPELESS, "This link is no good")
