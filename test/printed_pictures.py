#!/usr/bin/env python3
"""Prints the pictures to PDF from windows of many shapes, and measures them there."""
import os
import random
import sys

sys.dont_write_bytecode = True
from support import chromium, pdf
from support.chromium import A4, PAPERS
from support.samples import ring


def expect_true_picture(tab, view, window, paper, heading):
    tab.resize(*window)
    tab.visit(f"/?show={view}", until=".stage")
    for _ in range(2):
        tab.settle()
    where = f"{view} from {window} on {paper}"
    pages = pdf.pages(tab.pdf(paper))
    found = [(page, picture) for page in pages for picture in page.pictures]
    assert len(found) == 1, f"{where} has {len(found)} pictures"

    [(page, picture)] = found
    assert abs(picture.stretch() - 1) <= 0.02, f"{where} is {picture.stretch():.0%} of its true height"
    assert not picture.is_cut_off, where
    assert 0 <= picture.left < picture.right <= paper[0] * 72 and 0 <= picture.bottom < picture.top <= paper[1] * 72, where
    above = pdf.Page([run for run in page.runs if run.y >= picture.top]).text()
    assert all(words in above for words in heading), f"{where} is headed {above}"


def firebird_prints_true_on_a4_from_a_laptop_a_desk_and_a_phone(tab):
    for window in [(1440, 900), (1920, 1080), (390, 844)]:
        for view in ["dancer", "load", "avenue"]:
            expect_true_picture(tab, view, window, A4, ["Firebird", "Ready to make"])


def any_picture_prints_true_from_any_window_on_any_paper(tab):
    lot = random.Random(1)
    extremes = [(320, 568), (844, 390), (1000, 400), (1280, 250), (3840, 800), (900, 2400)]
    drawn = [(lot.randint(320, 2600), lot.randint(320, 1500)) for _ in range(6)]
    for at, window in enumerate(extremes + drawn):
        rings = [ring("pheasant", 9, ["gold"], 60, lot.randint(50, 130), 90) for _ in range(lot.randint(1, 6))]
        tab.save("design", {"name": "Toucan", "frame": "sunburst", "rings": rings})
        for turn, view in enumerate(["dancer", "load", "avenue"]):
            expect_true_picture(tab, view, window, PAPERS[(at + turn) % 4], ["Toucan", "Not ready"])


with chromium.open_tab(os.environ["SITE"], seconds=300) as tab:
    firebird_prints_true_on_a4_from_a_laptop_a_desk_and_a_phone(tab)
    any_picture_prints_true_from_any_window_on_any_paper(tab)
