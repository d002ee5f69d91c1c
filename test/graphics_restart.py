#!/usr/bin/env python3
"""Ends Chromium's graphics process, as a driver reset does, and sees that every picture comes back."""
import json
import time

from chromium import open_tab, run_tests

DATED = {
    "label": {"site": "halcyon", "number": 1},
    "marks": [126, 303, 935],
    "doubts": [935],
    "is_dated": True,
}
OTHER = {"label": {"site": "thaw", "number": 412}, "marks": [200]}


def test_a_count_in_progress(address):
    with open_tab(address, []) as tab:
        tab.mark(120)
        tab.press("Zoom in", "Zoom out")
        before = tab.picture()
        tab.restart_graphics()
        tab.expect(before, "the ice, the strip and the field guide came back")
        tab.press("Zoom in", "Zoom out")
        tab.expect(before, "the bands came back after zooming")
        assert "[120]" in tab.run("localStorage.notebook")
        tab.press("Undo")
        assert json.loads(tab.run("localStorage.notebook"))["entries"] == []


def test_a_dated_count(address):
    with open_tab(address, [DATED, OTHER]) as tab:
        before = tab.picture()
        tab.restart_graphics()
        tab.expect(before, "the chart and the rest came back")
        tab.press("Logbook", "Thaw Saddle, core 412")
        tab.back()
        tab.expect(before, "the bands came back after another core")


# Whatever the page drew or kept before a restart, or during one, it draws the same after it.
def test_every_magnification(address):
    def tour():
        pictures = []
        for title in ["Thaw Saddle, core 412", "Halcyon Dome, core 1"]:
            tab.press("Logbook", title, *["Zoom out"] * 3)
            for _ in range(4):
                pictures.append(tab.picture())
                tab.press("Zoom in")
        return pictures

    def go_to_another_tab_and_back():
        other = tab.call("Target.createTarget", url="about:blank")
        time.sleep(2)
        tab.call("Target.closeTarget", **other)
        tab.call("Target.activateTarget", targetId=tab.id)

    with open_tab(address, [DATED, OTHER]) as tab:
        before = tour()
        assert len(set(before)) >= 6, "The tour should show different pictures."
        for meanwhile in [go_to_another_tab_and_back, lambda: tab.press("Zoom out", "Zoom in")]:
            tab.press("Zoom out", "Zoom in")
            last_seen = tab.picture()
            tab.restart_graphics(meanwhile)
            tab.expect(last_seen, "every canvas came back by itself")
            assert all(map(tab.look_alike, tour(), before)), "A picture isn't what it was before."


run_tests(test_a_count_in_progress, test_a_dated_count, test_every_magnification)
