#!/usr/bin/env python3
"""Checks that a kitchen that Back restores shows the work that its tab has done since.

A page test has no back/forward cache, which brings a page back just as it was left.
"""
import sys

sys.dont_write_bytecode = True
from chromium import Tab


def wait_for_moves(tab, count):
    tab.wait_for(f"document.querySelector('.moves')?.textContent == '{count}'")
    tab.wait_for("document.querySelector('.handle')")


with Tab() as tab:
    tab.open("kitchen")
    wait_for_moves(tab, "0 moves")
    tab.press("Fold over the left column")
    wait_for_moves(tab, "1 move")
    tab.run("window.isFirstPage = true")

    tab.open("order=baton")
    wait_for_moves(tab, "0 moves")
    tab.press("Make an order")
    wait_for_moves(tab, "1 move")
    tab.press("Fold over the back row")
    wait_for_moves(tab, "2 moves")

    entries = tab.ask("Page.getNavigationHistory")["entries"]
    tab.ask("Page.navigateToHistoryEntry", entryId=entries[-3]["id"])
    tab.wait_for("window.isFirstPage")
    wait_for_moves(tab, "2 moves")
