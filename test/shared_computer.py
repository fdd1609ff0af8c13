#!/usr/bin/env python3
"""An instructor signs out, and the next person reads all that's left in Chromium's storage."""
from chromium import browser
from harness import PASSWORD, Person, published, server

# The name of each unsaved pattern has the first of these, and its grid has the second.
SECRETS = ["Secret", "columns"]


def leave_unsaved(tab, path, name):
    tab.visit(path)
    tab.click("Thread 3 on top in row 1")
    tab.type("Name", name)
    assert all(it in tab.stored() for it in SECRETS + [name])


def expect_nothing_left(*tabs):
    for tab in tabs:
        tab.wait_for_text("Welcome")
    for tab in tabs:
        stored = tab.stored()
        assert not any(it in stored for it in SECRETS), stored[:300]


with server(), browser() as computer:
    ida = Person()
    ida.call("account/sign_in", email="ida@example.com", password=PASSWORD)
    twill = published(ida, "Twill", ["##.#", ".##.", "#.##"])
    forms = ["/patterns/new", f"/patterns/{twill}/copy", f"/patterns/{twill}/edit"]

    tab = computer.open_tab("/")
    tab.sign_in("ida")
    for at, path in enumerate(forms):
        leave_unsaved(tab, path, f"Secret {at}")
    tab.click("Sign out")
    tab.click("Erase and sign out")
    expect_nothing_left(tab)
