#!/usr/bin/env python3
"""Reads the grids from the pixels that Chromium draws, with forced colors on."""
from statistics import median

from chromium import browser
from harness import PASSWORD, Person, invited, published, server

PLAIN = ["#.#.", ".#.#"]


def read_cloth(tab, selector):
    """The rows of a cloth of four threads. A dyed square is dark, and a mark is a red "x"."""

    def read(pixels):
        if sum(red > 180 and green < 90 for red, green, _ in pixels) > len(pixels) / 10:
            return "x"
        return "#" if median(green for _, green, _ in pixels) < 128 else "."

    squares = "".join(map(read, tab.pixels(f"{selector} .square")))
    return [squares[at : at + 4] for at in range(0, len(squares), 4)]


def expect_cloth(tab, selector, rows):
    for scheme in ["light", "dark"]:
        for forced_colors in ["none", "active"]:
            tab.set_theme(scheme, forced_colors)
            drawn = read_cloth(tab, selector)
            assert drawn == rows, (selector, scheme, forced_colors, drawn)


def expect_the_miss(tab):
    tab.wait_for_text("2 crossings differ")
    expect_cloth(tab, ".target .cloth", PLAIN)
    expect_cloth(tab, ".loom .cloth", ["#.#.", ".x.x"])


def set_up_the_miss(tab):
    for thread, shaft in enumerate([1, 2, 1, 2], 1):
        tab.click(f"Thread {thread} on shaft {shaft}")
    tab.click("Raise shaft 1 in row 1")


with server(), browser() as mill, browser() as office:
    ida = Person()
    ida.call("account/sign_in", email="ida@example.com", password=PASSWORD)
    invited(ida, "ann")
    plain = published(ida, "Plain", PLAIN)

    ann = mill.open_tab(f"/patterns/{plain}")
    ann.sign_in("ann")
    set_up_the_miss(ann)
    expect_the_miss(ann)

    ann.click("Hand in")
    ann.wait_for_text("Attempts (1)")
    ann_id = ida.call("attempts/all")[0]["apprentice_id"]
    ann.visit(f"/patterns/{plain}/attempts/{ann_id}/1")
    expect_the_miss(ann)

    desk = office.open_tab(f"/patterns/{plain}/edit")
    desk.sign_in("ida")
    expect_cloth(desk, ".fixed-grid", PLAIN)
