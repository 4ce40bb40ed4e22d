#!/usr/bin/env python3
"""Prints the page to PDF, and reads each page back. A page test can't, since it has no page breaks."""
import json
import os
import sys

sys.dont_write_bytecode = True
from printing import chromium, pdf

A4 = (8.27, 11.69)
READY, NOT_READY = "Ready to make", "Not ready"


def printed(tab, view, design, workshop, paper=A4):
    """With no design, the page has Firebird."""
    tab.evaluate("localStorage.clear()")
    for key, value in [("design", design), ("workshop", workshop)]:
        if value:
            tab.evaluate(f"localStorage['stet-account/:unsent/{key}'] = {json.dumps(json.dumps(value))}")
    tab.visit(f"/?show={view}", until=".stage")
    return pdf.pages(tab.pdf(paper))


def expect_on_every_page(pages, name, verdict):
    other = READY if verdict == NOT_READY else NOT_READY
    for number, page in enumerate(pages, 1):
        text = page.text()
        assert name in text and verdict in text and other not in text, f"page {number} of {len(pages)}: {text[:200]}"


def rows_of(pages):
    return [line for page in pages for line in page.lines()]


def ring(feather, sockets, length, colors):
    lengths = {f"{place}_length": length for place in ["left", "center", "right"]}
    return {"feather": feather, "sockets": sockets, "colors": colors, **lengths}


def overweight_firebird_is_not_ready_on_any_page(tab):
    for view in ["card", "dye"]:
        pages = printed(tab, view, None, {"weight_limit": 4000})
        assert len(pages) > 1
        expect_on_every_page(pages, "Firebird", NOT_READY)
        assert "It weighs 0.07 kg too much." in pages[0].text()


def a_table_that_runs_over_a_page_keeps_all_its_rows(tab):
    rings = [ring("ostrich", 61, 80, ["gold"])]
    design = {"name": "Toucan", "frame": "half_moon", "is_symmetrical": False, "rings": rings}
    pages = printed(tab, "card", design, {})

    # The wire only has room for 42.
    expect_on_every_page(pages, "Toucan", NOT_READY)
    names = [f"L{n}" for n in range(30, 0, -1)] + ["C"] + [f"R{n}" for n in range(1, 31)]
    rows = [f"{name} {abs(at - 30) * 3}.0° Gold 80 cm 80 cm 1" for at, name in enumerate(names)]
    assert [line for line in rows_of(pages) if "Gold" in line] == rows
    assert not any(rows[0] in page.lines() and rows[60] in page.lines() for page in pages)


with chromium.open_tab(os.environ["SITE"], seconds=240) as tab:
    tab.visit("/", until=".stage")
    overweight_firebird_is_not_ready_on_any_page(tab)
    a_table_that_runs_over_a_page_keeps_all_its_rows(tab)
