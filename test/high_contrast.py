#!/usr/bin/env python3
"""Reads the grids from the pixels that Chromium draws, with forced colors on."""
from itertools import product
from statistics import median

from chromium import browser
from harness import invited, published, server, signed_in

PLAIN = ["#.#.", ".#.#"]


def read_cloth(tab, selector):
    """The rows of a cloth of four threads. A dyed square is dark, and a mark is a red "x"."""

    def read(pixels):
        if sum(red > 180 and green < 90 for red, green, _ in pixels) > len(pixels) / 10:
            return "x"
        return "#" if median(green for _, green, _ in pixels) < 128 else "."

    squares = "".join(map(read, tab.pixels(f"{selector} .square")))
    return [squares[at : at + 4] for at in range(0, len(squares), 4)]


def expect_cloth(tab, selector, rows):
    for scheme in ["light", "dark"]:
        for forced_colors in ["none", "active"]:
            tab.set_theme(scheme, forced_colors)
            drawn = read_cloth(tab, selector)
            assert drawn == rows, (selector, scheme, forced_colors, drawn)


def expect_the_miss(tab):
    tab.wait_for_text("2 crossings differ")
    expect_cloth(tab, ".target .cloth", PLAIN)
    expect_cloth(tab, ".loom .cloth", ["#.#.", ".x.x"])


# Whatever is drawn in or over a grid, including anything that's added later.
SIGNS = ":is(.on-cloth, .squares, .cords, .swatch) :not(:has(*), .square:not(.on))"


def strengths(tab, sign):
    """For each element that matches, how much lighter or darker it makes the page."""
    tab.run("sign => document.querySelectorAll(sign).forEach(it => it.dataset.sign = '')", sign)
    shown = tab.pixels("[data-sign]")
    flip = """() => document.querySelectorAll('[data-sign]').forEach(it => {
        if (it.matches('.square')) it.classList.toggle('on')
        else it.style.visibility = it.style.visibility ? '' : 'hidden'
    })"""
    tab.run(flip)
    hidden = tab.pixels("[data-sign]")
    tab.run(flip)
    tab.run("() => document.querySelectorAll('[data-sign]').forEach(it => delete it.dataset.sign)")
    return [sum(abs(sum(a) - sum(b)) for a, b in zip(*both)) for both in zip(shown, hidden)]


def expect_every_sign(tab, text, within="main"):
    """Once the text shows, no sign may lose half its strength to forced colors."""
    tab.wait_for_text(text)
    kinds = tab.run(
        "signs => [...document.querySelectorAll(signs)].map(it => [...it.classList].join('.'))",
        f"{within} {SIGNS}",
    )
    assert kinds, text
    for kind, scheme in product(sorted(set(kinds)), ["light", "dark"]):
        tab.set_theme(scheme, "none")
        usual = strengths(tab, f"{within} {SIGNS}.{kind}")
        tab.set_theme(scheme, "active")
        forced = strengths(tab, f"{within} {SIGNS}.{kind}")
        assert any(usual), (text, kind, scheme)
        assert all(a >= b / 2 for a, b in zip(forced, usual)), (text, kind, scheme, forced, usual)


def set_up_the_miss(tab):
    for thread, shaft in enumerate([1, 2, 1, 2], 1):
        tab.click(f"Thread {thread} on shaft {shaft}")
    tab.click("Raise shaft 1 in row 1")


with server(), browser() as mill, browser() as office:
    ida = signed_in("ida")
    invited(ida, "ann")
    plain = published(ida, "Plain", PLAIN)
    trial = published(ida, "Trial", PLAIN, terms={"shafts": 4, "attempts": 3, "minutes": 30})

    ann = mill.open_tab(f"/patterns/{plain}")
    ann.sign_in("ann")
    set_up_the_miss(ann)
    for label in ["Thread 3 on shaft 1", "Hint"]:
        ann.click(label)
    expect_every_sign(ann, "Compare thread 3's column")
    ann.click("Thread 3 on shaft 1")
    expect_the_miss(ann)

    ann.click("Hand in")
    ann.wait_for_text("Attempts (1)")
    ann_id = ida.call("attempts/all")[0]["apprentice_id"]
    ann.visit(f"/patterns/{plain}/attempts/{ann_id}/1")
    expect_the_miss(ann)
    expect_every_sign(ann, "Attempt 1 of 1")
    ann.click("Guide")
    expect_every_sign(ann, "You have one sitting")

    ann.visit(f"/patterns/{trial}")
    for label in ["Start", "Start now"]:
        ann.click(label)
    set_up_the_miss(ann)
    ann.click("Hand in")
    expect_every_sign(ann, "Your attempt", within="dialog")

    desk = office.open_tab(f"/patterns/{plain}/edit")
    desk.sign_in("ida")
    expect_cloth(desk, ".fixed-grid", PLAIN)
    expect_every_sign(desk, "Edit the pattern")
    desk.visit(f"/patterns/{plain}/copy")
    expect_every_sign(desk, "Save as a draft")
    desk.visit(f"/patterns/{plain}?tab=answer")
    expect_every_sign(desk, "This is one way to do it")
