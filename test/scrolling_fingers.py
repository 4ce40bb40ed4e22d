#!/usr/bin/env python3
"""Swipes at random from every slider and all over the page. A page test can't fling the page."""
import math
import os
import random
import sys
import time

sys.dont_write_bytecode = True
from support import chromium
from support.samples import ring

# Goose isn't sold this long, and the ends differ, so a slider doesn't show all that it would change.
RING = ring("goose", 19, ["gold", "lime"], 24, 60, 30)
DESIGN = {"name": "Toucan", "frame": "shell", "rings": [RING] * 4, "is_symmetrical": True}
UPRIGHT, SIDEWAYS = (390, 844), (844, 390)


def touch(tab, kind, *points, **details):
    fingers = [{"x": x, "y": y, "id": at} for at, (x, y) in enumerate(points)]
    tab.call("Input.dispatchTouchEvent", type=f"touch{kind}", touchPoints=fingers, **details)


def lift(tab):
    """The finger rests first, so that the page doesn't coast."""
    time.sleep(0.12)
    touch(tab, "End")
    tab.settle()


def work(tab):
    """What's saved and shown of the design, and whether Undo and Redo have anything."""
    fields = tab.evaluate("[...document.querySelectorAll('.editor input')].map(it => it.value)")
    return tab.saved("design"), fields, [tab.on(f"[aria-label={it}]", "it.disabled") for it in ["Undo", "Redo"]]


def click(tab, label):
    tab.on(f"[aria-label='{label}']", "it.click()")


def begin(tab, screen, section):
    """Leaves a step each for Undo and Redo, and gives the sliders."""
    tab.resize(*screen, has_touch=True)
    tab.save("design", DESIGN)
    tab.visit("/?show=dye", until=".stage")
    for label in ["Remove ring 4", "Remove ring 3", "Undo"]:
        click(tab, label)
    tab.choose_tab(section)
    tab.evaluate("addEventListener('pointercancel', () => window.hasScrolled = true)")
    labels = tab.evaluate("[...document.querySelectorAll('input[type=range]')].map(it => it.ariaLabel)")
    assert labels
    return [f"[aria-label='{label}']" for label in labels]


def point_on(tab, slider, share):
    tab.on(slider, "it.scrollIntoView({block: 'center'})")
    tab.settle()
    box = tab.on(slider, "it.getBoundingClientRect().toJSON()")
    return box["x"] + box["width"] * share, box["y"] + box["height"] / 2


def swipe(tab, start, degrees, bend=0):
    """Gives whether the browser took it as a scroll, and the saved design at each point on the way."""
    tab.evaluate("window.hasScrolled = false")
    (x, y), designs = start, []
    touch(tab, "Start", start)
    for step in range(6):
        designs.append(tab.saved("design"))
        angle = math.radians(degrees + bend * step)
        x, y = round(x + 20 * math.cos(angle)), round(y - 20 * math.sin(angle))
        touch(tab, "Move", (x, y))
    lift(tab)
    return tab.evaluate("window.hasScrolled"), designs


def a_swipe_from_a_slider_scrolls_or_is_one_step(tab, lot, slider):
    outcomes = set()
    for degrees in [90, 270, 45, 225, 0, 180, lot.uniform(0, 360)]:
        start, before = point_on(tab, slider, lot.uniform(0.03, 0.97)), work(tab)
        has_scrolled, designs = swipe(tab, start, degrees, lot.choice([0, 0, -15, 15]))
        if has_scrolled:
            assert work(tab) == before, f"a scroll at {degrees}° from {slider} changed the design"
            assert all(it == before[0] for it in designs), f"a scroll from {slider} saved a change on the way"
            outcomes.add("scrolled")
        elif tab.saved("design") != before[0]:
            click(tab, "Undo")
            assert work(tab) == before, f"a slide of {slider} wasn't one step"
            outcomes.add("slid")

    assert outcomes == {"scrolled", "slid"}, slider


def a_tap_is_one_step(tab, slider):
    start, before = point_on(tab, slider, 0.5), work(tab)
    touch(tab, "Start", start)
    lift(tab)
    assert tab.saved("design") != before[0], f"a tap didn't set {slider}"
    click(tab, "Undo")
    assert work(tab) == before


def a_finger_that_is_interrupted_changes_nothing(tab, slider):
    (x, y), before = point_on(tab, slider, 0.8), work(tab)
    touch(tab, "Start", (x, y))
    for step in range(1, 4):
        touch(tab, "Move", (x - 20 * step, y))
    touch(tab, "Cancel")
    tab.settle()
    assert work(tab) == before, f"half a slide of {slider} was kept"


def a_second_finger_that_lands_during_a_scroll_changes_nothing(tab, slider):
    (_, y), before = point_on(tab, slider, 0.5), work(tab)
    touch(tab, "Start", (4, y))
    for step in range(1, 4):
        touch(tab, "Move", (4, y + 15 * step))
    tab.settle()
    box = tab.on(slider, "it.getBoundingClientRect().toJSON()")
    touch(tab, "Start", (4, y + 45), (box["x"] + box["width"] / 2, box["y"] + box["height"] / 2))
    lift(tab)
    assert work(tab) == before, f"a second finger set {slider}"


def a_finger_on_a_page_that_is_still_moving_changes_nothing(tab, slider):
    start, before = point_on(tab, slider, 0.5), work(tab)
    touch(tab, "Start", start)
    tab.settle()
    tab.on(slider, "{ for (; it; it = it.parentElement) it.scrollBy(0, -5) }")
    lift(tab)
    assert work(tab) == before, f"a finger on a moving page set {slider}"


def a_finger_that_stops_a_coasting_page_changes_nothing(tab, slider):
    """The slider is pinned, so that the finger can find it and only the browser knows of the scroll."""
    before = work(tab)
    tab.on(slider, "it.style.cssText = 'position: fixed; left: 50px; top: 300px; width: 200px; z-index: 9'")
    tab.evaluate("addEventListener('scrollend', () => window.hasStopped = true)")
    tab.on(slider, "it.addEventListener('pointerdown', () => window.wasCoasting = !window.hasStopped)")
    for _ in range(5):
        tab.evaluate("scrollTo(0, 0)")
        tab.settle()
        tab.evaluate("window.hasStopped = false")
        start = time.time()
        for step, kind in enumerate(["Start", *["Move"] * 5]):
            touch(tab, kind, (4, 800 - 40 * step), timestamp=start + step / 100)
        touch(tab, "End", timestamp=start + 0.055)
        tab.settle()
        touch(tab, "Start", (100, 310))
        lift(tab)
        if tab.evaluate("window.wasCoasting"):
            assert work(tab) == before, f"stopping a coasting page set {slider}"
            return

        # On a slow machine the page can stop first, and then that was a tap.
        click(tab, "Undo")

    assert False, "the page never coasted"


def turning_the_phone_changes_nothing(tab, slider, screen):
    start, before = point_on(tab, slider, 0.5), work(tab)
    touch(tab, "Start", start)
    tab.resize(*reversed(screen), has_touch=True)
    lift(tab)
    tab.resize(*screen, has_touch=True)
    assert work(tab) == before, f"turning the phone set {slider}"


def no_scroll_from_anywhere_changes_anything(tab, lot, screen):
    scrolls = 0
    for _ in range(10):
        point_on(tab, "input[type=range]", 0)
        before = work(tab)
        has_scrolled, _ = swipe(tab, [lot.uniform(0, size) for size in screen], lot.choice([90, 270]))
        assert work(tab) == before or not has_scrolled
        scrolls += has_scrolled

    assert scrolls


with chromium.open_tab(os.environ["SITE"], seconds=300) as tab:
    tab.visit("/?show=dye", until=".stage")
    lot = random.Random(1)
    for screen, section in [(UPRIGHT, "Rings"), (UPRIGHT, "Frame & trim"), (SIDEWAYS, "Rings")]:
        sliders = begin(tab, screen, section)
        for slider in sliders if screen == UPRIGHT else sliders[1:2]:
            a_swipe_from_a_slider_scrolls_or_is_one_step(tab, lot, slider)
            a_tap_is_one_step(tab, slider)
            a_finger_that_is_interrupted_changes_nothing(tab, slider)
            a_second_finger_that_lands_during_a_scroll_changes_nothing(tab, slider)
            a_finger_on_a_page_that_is_still_moving_changes_nothing(tab, slider)
            turning_the_phone_changes_nothing(tab, slider, screen)
        no_scroll_from_anywhere_changes_anything(tab, lot, screen)

    a_finger_that_stops_a_coasting_page_changes_nothing(tab, begin(tab, UPRIGHT, "Rings")[1])
