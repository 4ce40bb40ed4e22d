#!/usr/bin/env python3
"""Prints the page to PDF, and reads each page back. A page test can't, since it has no page breaks."""
import os
import random
import sys

sys.dont_write_bytecode = True
from support import chromium, pdf
from support.chromium import A4, A5, PAPERS
from support.samples import materials_with, ring

READY, NOT_READY = "Ready to make", "Not ready"
SHEETS = ["card", "dye", "shopping"]
COLORS = "white canary gold tangerine scarlet wine rose fuchsia violet royal sky turquoise emerald lime black".split()
SOLD = {
    "goose": [20, 30, 35],
    "rooster": range(30, 51, 10),
    "ostrich": range(40, 81, 10),
    "peacock": range(50, 111, 10),
    "pheasant": range(50, 131, 10),
}


def printed(tab, view, design, workshop, paper=A4, materials=None):
    """With no design, the page has Firebird."""
    tab.evaluate("localStorage.clear()")
    for key, value in [("design", design), ("workshop", workshop), ("materials", materials)]:
        if value:
            tab.save(key, value)
    tab.visit(f"/?show={view}", until=".stage")
    return pdf.pages(tab.pdf(paper))


def expect_on_every_page(pages, name, verdict):
    other = READY if verdict == NOT_READY else NOT_READY
    for number, page in enumerate(pages, 1):
        text = page.text()
        assert name in text and verdict in text and other not in text, f"page {number} of {len(pages)}: {text[:200]}"


def lines_of(pages):
    return [line for page in pages for line in page.lines()]


def overweight_firebird_is_not_ready_on_any_page(tab):
    for view in ["card", "dye"]:
        pages = printed(tab, view, None, {"weight_limit": 4000})
        assert len(pages) > 1
        expect_on_every_page(pages, "Firebird", NOT_READY)
        assert "It weighs 0.07 kg too much." in pages[0].text()


def the_workshops_weights_reach_every_page_of_all_three_sheets(tab):
    materials = materials_with(weights=[[{"frame": "shell"}, 210000], [{"feather": "ostrich"}, 2400]])
    for view in SHEETS:
        for paper in PAPERS:
            pages = printed(tab, view, None, {}, paper, materials)
            expect_on_every_page(pages, "Firebird", NOT_READY)
            assert "It weighs 0.05 kg too much." in pages[0].text()
            guesses = "7 weights are still guesses: wire, socket, goose, pheasant, crystal, medallion and collar."
            assert guesses in pages[0].text()


def the_largest_order_from_the_fullest_store_is_printed_whole(tab):
    stocks = [{"dye": dye, "feather": feather, "length": length} for dye in COLORS for feather in SOLD for length in SOLD[feather]]
    items = [{"plume": [feather, length]} for feather in SOLD for length in SOLD[feather]] + ["socket", "wire"]
    materials = materials_with(
        store=[[stock, 1_000_000 if stock["dye"] == "gold" else 1234] for stock in stocks],
        prices=[[item, 10_000_000] for item in items],
    )
    rings = [
        {**ring(feather, 61, COLORS[at : at + 8], 130, 15, 130), "tip": ["crystal", "mirror"][at % 2]}
        for at, feather in enumerate([*SOLD, "pheasant"])
    ]
    design = {"name": "Largest", "frame": "sunburst", "is_symmetrical": False, "rings": rings}
    workshop = {"dancers": 5000, "spare_percent": 100, "bundle_size": 1}

    # Some of these counts are too few, and the rest are the largest.
    counts = [[stock, [9_999_999, 1][at % 2]] for at, stock in enumerate(stocks)]
    for view in ["dye", "shopping"]:
        for paper, own_counts in [(A4, []), (A5, []), (A5, counts)]:
            pages = printed(tab, view, {**design, "own_counts": own_counts}, workshop, paper, materials)
            expect_on_every_page(pages, "Largest", NOT_READY)
            expect_all_cells(pages, tab)


def our_counts_are_printed_with_the_pages(tab):
    counts = [[{"dye": dye, "feather": "ostrich", "length": 60}, count] for dye, count in [("gold", 15), ("violet", 5)]]
    rings = [ring("ostrich", 6, [dye], 60, 60, 60) for dye in ["gold", "violet"]]
    design = {"name": "Toucan", "frame": "half_moon", "rings": rings, "own_counts": counts}
    for paper in PAPERS:
        text = " ".join(page.text() for page in printed(tab, "dye", design, {}, paper))
        for words in ["Gold: 15 bundles", "ours: 15 page's: 11", "Violet: 11 bundles", "11 our 5 is too few"]:
            assert words in text, f"{words} isn't in {text}"
        assert "Our count" not in text


def the_first_page_has_the_loads_their_limits_and_the_wind(tab):
    for view in SHEETS:
        for wind, pull, verdict in [(10, "2.93", READY), (15, "5.02", NOT_READY)]:
            pages = printed(tab, view, None, {"headwind": wind})
            expect_on_every_page(pages, "Firebird", verdict)
            figures = f"Weight 4.07 kg, limit 5.00 kg Backward pull {pull} kg, limit 5.00 kg Headwind {wind} km/h"
            assert f"{figures} Gusts and dancing aren't counted." in pages[0].text().replace(" ,", ",")


def a_table_that_runs_over_a_page_keeps_all_its_rows(tab):
    rings = [ring("ostrich", 61, ["gold"], 80, 80, 80)]
    design = {"name": "Toucan", "frame": "half_moon", "is_symmetrical": False, "rings": rings}
    pages = printed(tab, "card", design, {})

    # The wire only has room for 42.
    expect_on_every_page(pages, "Toucan", NOT_READY)
    names = [f"L{n}" for n in range(30, 0, -1)] + ["C"] + [f"R{n}" for n in range(1, 31)]
    rows = [f"{name} {abs(at - 30) * 3}.0° Gold 80 cm 80 cm 1" for at, name in enumerate(names)]
    assert [line for line in lines_of(pages) if "Gold" in line] == rows
    assert not any(rows[0] in page.lines() and rows[60] in page.lines() for page in pages)


def the_longest_card_is_printed_whole(tab):
    rings = [ring("pheasant", 61, ["gold"], 130, 130, 130)] * 6
    design = {"name": "Largest", "frame": "sunburst", "is_symmetrical": False, "rings": rings}
    pages = printed(tab, "card", design, {})
    expect_on_every_page(pages, "Largest", NOT_READY)
    assert sum(line.endswith("Gold 130 cm 130 cm 1") for line in lines_of(pages)) == 6 * 61


def drawn(lot, name):
    feathers = ["goose", "rooster", "ostrich", "peacock", "pheasant"]
    colors = ["white", "canary", "gold", "scarlet", "wine", "violet", "royal", "sky", "lime", "black"]
    rings = [
        ring(lot.choice(feathers), lot.randint(3, 61), lot.sample(colors, 8), 130, 15, 130)
        for _ in range(lot.randint(1, 6))
    ]
    return {"name": name, "frame": "sunburst", "is_symmetrical": lot.random() < 0.5, "rings": rings}


def any_printout_has_its_name_and_verdict_on_every_page_and_all_its_rows(tab):
    lot, verdicts = random.Random(1), set()

    # The field takes 60 letters, but a name from a file can be longer than a page.
    names = ["Pavão", '"; } \\ <b>', "Rainha da bateria " * 3 + "do Rio", "Arara " * 900]
    for at in range(16):
        name, paper = names[at % 4], PAPERS[at // 4]
        design = drawn(lot, name)
        workshop = {"weight_limit": lot.choice([500, 30000]), "pull_limit": 30000, "widest_gap": 30}
        for view in [*SHEETS, ["dancer", "silhouette", "load", "avenue"][(at + at // 4) % 4]]:
            pages = printed(tab, view, design, workshop, paper)
            [verdict] = tab.texts(".checks .verdict strong")
            expect_on_every_page(pages, name[:60], verdict)
            verdicts.add(verdict)
            if view in SHEETS:
                assert all(reason in pages[0].text() for reason in tab.texts(".checks .verdict li"))
                assert "Gusts and dancing aren't counted." in pages[0].text()
                assert tab.texts(".guesses")[0] in pages[0].text()
            if view in ["card", "dye"]:
                expect_all_rows(pages, tab.texts("tbody tr"))
            if view == "shopping":
                expect_all_cells(pages, tab)

    assert verdicts == {READY, NOT_READY}


def expect_all_rows(pages, on_screen):
    rows = [pdf.tidy(row) for row in on_screen]
    assert rows and [line for line in lines_of(pages) if line in rows] == rows


def expect_all_cells(pages, tab):
    """For a table whose cells may wrap, or hold a field on the screen."""
    tab.call("Emulation.setEmulatedMedia", media="print")
    rows = ["".join(row.split()) for row in tab.texts(".paper tbody tr")]
    tab.call("Emulation.setEmulatedMedia", media="")
    rest = "".join("".join(page.text().split()) for page in pages)
    assert rows
    for row in rows:
        _, found, rest = rest.partition(row)
        assert found, f"{row} isn't printed"


with chromium.open_tab(os.environ["SITE"], seconds=240) as tab:
    tab.visit("/", until=".stage")
    overweight_firebird_is_not_ready_on_any_page(tab)
    the_workshops_weights_reach_every_page_of_all_three_sheets(tab)
    the_largest_order_from_the_fullest_store_is_printed_whole(tab)
    our_counts_are_printed_with_the_pages(tab)
    the_first_page_has_the_loads_their_limits_and_the_wind(tab)
    a_table_that_runs_over_a_page_keeps_all_its_rows(tab)
    the_longest_card_is_printed_whole(tab)
    any_printout_has_its_name_and_verdict_on_every_page_and_all_its_rows(tab)
