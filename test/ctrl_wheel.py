#!/usr/bin/env python3
"""Turns the wheel with Ctrl held. A page test can't, since its wheel ignores the keys."""
import json

from chromium import open_tab, run_tests, wait_until

CTRL = 2


def test_the_ice_under_the_pointer_stays_there(address):
    with open_tab(address, []) as tab:
        y = tab.run("document.querySelector('#ice').getBoundingClientRect().y") + 150
        spot = {"x": 36 + 303, "y": y}
        tab.call("Input.dispatchMouseEvent", type="mouseMoved", **spot)

        def turn_up():
            turn = {"deltaX": 0, "deltaY": -100, "modifiers": CTRL}
            tab.call("Input.dispatchMouseEvent", type="mouseWheel", **spot, **turn)
            tab.let_it_draw()
            return tab.run("document.querySelector('#magnification').textContent")

        wait_until("it was fully magnified", lambda: turn_up() == "100%")
        tab.mark(303)
        [entry] = json.loads(tab.run("localStorage.notebook"))["entries"]
        assert entry["marks"] == [303], entry


run_tests(test_the_ice_under_the_pointer_stays_there)
