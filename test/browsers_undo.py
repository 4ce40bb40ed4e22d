#!/usr/bin/env python3
"""Types, undoes and redoes at random all over the page. A page test can't use the browser's menu."""
import os
import random
import sys

sys.dont_write_bytecode = True
from support import chromium
from support.samples import materials_with

CTRL, SHIFT = 2, 8

# Each of the workshop's fields, with the one saved thing that it may change.
WORKSHOPS = {
    "Dancers": "dancers",
    "Weight limit": "weight_limit",
    "Pull limit": "pull_limit",
    "Weight of Shell frame": "weights {'frame': 'shell'}",
    "Weight of Socket": "weights socket",
    "Goose plumes in a bundle": "bundle_sizes goose",
    "Count of Gold goose, 20 cm": "store {'dye': 'gold', 'feather': 'goose', 'length': 20}",
    "Price of Socket": "prices socket",
    "Price of Wire": "prices wire",
    "Stored count": None,
    "Stored color": None,
}
DESIGNS = ["Design name", "Our count of Violet ostrich, 60 cm"]
PLACES = [*WORKSHOPS, *DESIGNS, "Save a copy"]
TYPED = [place for place in PLACES if place not in ["Stored color", "Save a copy"]]

# A key's `commands` are what the browser's menu sends.
WAYS = {
    "Ctrl+Z": lambda tab: tab.press("z", 90, modifiers=CTRL),
    "Ctrl+Shift+Z": lambda tab: tab.press("Z", 90, modifiers=CTRL | SHIFT),
    "Ctrl+Y": lambda tab: tab.press("y", 89, modifiers=CTRL),
    "the menu's Undo": lambda tab: tab.press("F20", 131, commands=["undo"]),
    "the menu's Redo": lambda tab: tab.press("F20", 131, commands=["redo"]),
}


def go_to(tab, place):
    """Unfolding one part of the materials folds the others, and a sheet takes the other's place."""
    if place.startswith(("Price", "Our count")):
        tab.choose_tab("Shopping list" if place.startswith("Price") else "Dye order")
    tab.on(f"[aria-label='{place}']", "{ (it.closest('details') ?? {}).open = true; it.focus() }")
    assert tab.evaluate("document.activeElement.ariaLabel") == place


def everything_saved(tab):
    materials = tab.saved("materials")
    entries = {f"{kind} {key}": value for kind in ["weights", "bundle_sizes", "store", "prices"] for key, value in materials[kind]}
    return {"design": tab.saved("design"), **tab.saved("workshop"), **entries}


def begin(tab):
    tab.evaluate("localStorage.clear()")
    store = [[{"dye": "gold", "feather": "goose", "length": 20}, 500]]
    tab.save("materials", materials_with(store=store))
    tab.visit("/?show=dye", until=".stage")
    tab.choose_tab("Workshop")


def type_in(tab, place, number):
    go_to(tab, place)
    tab.press("a", 65, modifiers=CTRL)
    for digit in str(number):
        tab.press(digit, ord(digit), text=digit)


def undoing_changes_only_what_belongs_to_the_field_with_the_focus(tab, lot):
    """Returns all that an undo or a redo did change."""
    begin(tab)
    type_in(tab, "Dancers", 81)
    undone = set()
    for _ in range(25):
        for place in lot.sample(TYPED, lot.randint(1, 2)):
            type_in(tab, place, lot.randint(1, 30))
        for way in lot.choices(list(WAYS), [3, 1, 1, 3, 1], k=6):
            if lot.random() < 0.5:
                place = lot.choice(PLACES)
                go_to(tab, place)
            before = everything_saved(tab)
            WAYS[way](tab)
            after = everything_saved(tab)
            changed = {key for key in {*before, *after} if before.get(key) != after.get(key)}
            assert changed <= {WORKSHOPS.get(place, "design")}, f"{way} in {place} changed {changed}"
            undone |= changed
            place = tab.evaluate("document.activeElement.ariaLabel")

    return undone


with chromium.open_tab(os.environ["SITE"], seconds=240) as tab:
    tab.visit("/?show=dye", until=".stage")
    undone = set()
    for seed in range(4):
        undone |= undoing_changes_only_what_belongs_to_the_field_with_the_focus(tab, random.Random(seed))

    # A page that refused every undo would have passed so far.
    assert undone == {"design", *WORKSHOPS.values()} - {None}, undone
