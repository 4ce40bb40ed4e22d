#!/usr/bin/env python3
"""Measures every view on sideways phones of many sizes. A page test can't see what's cut off."""
import os
import random
import sys

sys.dont_write_bytecode = True
from support import chromium
from support.samples import ring

# Scrolls to an element, and gives its size and how much of that can be seen in the window.
MEASURE = """window.measure = it => {
  it.scrollIntoView({block: 'center'})
  const box = it.getBoundingClientRect(), around = [new DOMRect(0, 0, innerWidth, innerHeight)]
  for (let outer = it.parentElement; outer != document.body; outer = outer.parentElement) {
    if (getComputedStyle(outer).overflow != 'visible') around.push(outer.getBoundingClientRect())
  }
  const seen = (from, to) => Math.min(box[to], ...around.map(it => it[to])) - Math.max(box[from], ...around.map(it => it[from]))
  const [height, width] = [seen('top', 'bottom'), seen('left', 'right')]
  const inFront = document.elementFromPoint(box.x + box.width / 2, box.y + box.height / 2)
  return {height, is_whole: height > box.height - 1 && width > box.width - 1, is_in_front: it.contains(inFront)}
}"""
CONTROLS = ".checks .verdict, button, select, input, summary"
UNREACHABLE = f"""[...document.querySelectorAll('{CONTROLS}')]
  .filter(it => it.checkVisibility() && !it.disabled && it.type != 'file')
  .filter(it => {{ const seen = measure(it); return !seen.is_whole || !seen.is_in_front }})
  .map(it => it.ariaLabel ?? it.innerText)"""

# Its six rings lengthen the Load view, and its gaps add a notice to the silhouette.
RING = ring("pheasant", 9, ["gold"], 90, 130, 90)
BALD = {"name": "Toucan", "frame": "sunburst", "rings": [RING] * 6, "trimmings": ["medallion", "fringe", "lights", "collar"]}


def every_view_can_be_seen_and_used(tab, screen):
    tab.resize(*screen, has_touch=True)
    tab.visit("/?show=dye", until=".stage")
    tab.evaluate(MEASURE)
    sections = tab.texts(".editor [role=tab]")
    for at, view in enumerate(tab.texts(".stage [role=tab]")):
        tab.choose_tab(view)
        tab.choose_tab(sections[at % len(sections)])
        tab.settle()
        where = f"{view} at {screen}"
        if tab.texts(".paper"):
            assert tab.on(".paper", "measure(it)")["height"] >= 200, where
        else:
            seen = tab.on("canvas, .plan", "measure(it)")
            assert seen["height"] >= 200 and seen["is_whole"] and seen["is_in_front"], f"{where}: {seen}"
        assert not tab.evaluate(UNREACHABLE), f"{where}: {tab.evaluate(UNREACHABLE)}"
        assert tab.evaluate("document.documentElement.scrollWidth") <= screen[0], where
        assert tab.on(".name", "it.clientWidth") >= 100, where


with chromium.open_tab(os.environ["SITE"], seconds=300) as tab:
    tab.visit("/?show=dye", until=".stage")
    lot = random.Random(1)

    # An earlier design adds a button to the top bar.
    tab.save("shelf", [BALD])
    for screen in [(640, 360), (812, 375), (844, 390), (915, 412), (932, 430)]:
        every_view_can_be_seen_and_used(tab, screen)

    # Damaged earlier designs add a warning above the views.
    tab.save("design", BALD)
    tab.save("shelf", "damaged")
    drawn = [(lot.randint(640, 932), lot.randint(360, 430)) for _ in range(6)]
    for screen in [(640, 360), (640, 430), (932, 360), (932, 430), *drawn]:
        every_view_can_be_seen_and_used(tab, screen)
