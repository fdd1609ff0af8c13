#!/usr/bin/env python3
"""An instructor signs out, and the next person reads all that's left in Chromium's storage."""
from chromium import browser
from harness import PASSWORD, invitation, published, server, signed_in

# The name of each unsaved pattern has the first of these, and its grid has the second.
SECRETS = ["Secret", "columns"]


def leave_unsaved(tab, path, name):
    tab.visit(path)
    tab.click("Thread 3 on top in row 1")
    tab.type("Name", name)
    assert all(it in tab.stored() for it in SECRETS + [name])


def sign_out(tab):
    tab.click("Sign out")
    tab.click("Erase and sign out")


def expect_nothing_left(*tabs):
    for tab in tabs:
        tab.send("Page.bringToFront")
        tab.wait_for_text("Welcome")
    for tab in tabs:
        stored = tab.stored()
        assert not any(it in stored for it in SECRETS), stored[:300]


# Each of these begins in a tab whose form has unsaved work, and ends with a sign-out.
def from_the_form(tab):
    sign_out(tab)


def from_another_screen(tab):
    tab.click("Class")
    tab.wait_for("() => document.title == 'Class'")
    sign_out(tab)


def from_another_tab(tab):
    other = computer.open_tab("/")
    sign_out(other)
    expect_nothing_left(other, tab)
    other.close()


def after_a_reload(tab):
    tab.visit(tab.run("() => location.pathname"))
    sign_out(tab)


def once_the_session_has_ended_unnoticed(tab):
    tab.block("*/_calls/live*")
    tab.send("Network.clearBrowserCookies")
    sign_out(tab)


def while_a_save_waits_in_another_tab(tab):
    tab.block("*/_calls/patterns/add", "*/_calls/patterns/update")
    tab.click(tab.run("() => document.querySelector('form .primary').innerText"))
    tab.wait_for_text("Waiting for the server")
    from_another_tab(tab)


def by_someone_elses_link(tab):
    other = computer.open_tab(f"/reset#{invitation(ida, 'ann')}")
    other.type("Password", PASSWORD)
    for label in ["Set password", "Sign in with it"]:
        other.click(label)
    expect_nothing_left(other, tab)
    other.close()


WAYS = [
    from_the_form,
    from_another_screen,
    from_another_tab,
    after_a_reload,
    once_the_session_has_ended_unnoticed,
    while_a_save_waits_in_another_tab,
    by_someone_elses_link,
]

with server():
    ida = signed_in("ida")
    twill = published(ida, "Twill", ["##.#", ".##.", "#.##"])
    forms = ["/patterns/new", f"/patterns/{twill}/copy", f"/patterns/{twill}/edit"]

    for turn, way in enumerate(WAYS):
        print(way.__name__, flush=True)
        with browser() as computer:
            tab = computer.open_tab("/")
            tab.sign_in("ida")

            # All three forms have work in them, and they take turns to be the one that's open.
            for at in range(turn, turn + 3):
                leave_unsaved(tab, forms[at % 3], f"Secret {at}")
            way(tab)
            expect_nothing_left(tab)
