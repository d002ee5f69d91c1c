#!/usr/bin/env python3
"""Ends Chromium's graphics process, as a driver reset does, and sees that every picture comes back.

A page test can't do that, so this drives the built site through Chromium's DevTools pipe.
"""
import contextlib
import functools
import http.server
import json
import os
import subprocess
import tempfile
import threading
import time

# Canvases are accelerated, on a GPU that's drawn in software. Only our own page is ever loaded.
FLAGS = """--headless --no-sandbox --remote-debugging-pipe --window-size=1280,1600
  --force-prefers-reduced-motion --enable-gpu --use-angle=swiftshader --enable-unsafe-swiftshader
  --ignore-gpu-blocklist --enable-gpu-rasterization""".split()

DATED = {
    "label": {"site": "halcyon", "number": 1},
    "marks": [126, 303, 935],
    "doubts": [935],
    "is_dated": True,
}
OTHER = {"label": {"site": "thaw", "number": 412}, "marks": [200]}


def wait_until(what, condition, seconds=60):
    deadline = time.monotonic() + seconds
    while True:
        is_late = time.monotonic() > deadline
        if condition():
            return
        if is_late:
            raise AssertionError(f"It never happened that {what}.")
        time.sleep(0.1)


class Tab:
    def __init__(self, chromium):
        self.chromium, self.calls, self.unread, self.session = chromium, 0, b"", {}
        self.id = self.call("Target.createTarget", url="about:blank")["targetId"]
        self.session = self.call("Target.attachToTarget", targetId=self.id, flatten=True)

    def call(self, method, **params):
        self.calls += 1
        session = {} if method.startswith(("Browser.", "Target.")) else self.session
        request = {"id": self.calls, "method": method, "params": params, **session}
        self.chromium.stdin.write(json.dumps(request).encode() + b"\0")
        self.chromium.stdin.flush()
        while True:
            while b"\0" not in self.unread:
                more = self.chromium.stdout.read1()
                assert more, "Chromium has gone."
                self.unread += more
            message, self.unread = self.unread.split(b"\0", 1)
            reply = json.loads(message)
            if reply.get("id") == self.calls:
                assert "result" in reply, reply
                return reply["result"]

    def run(self, script):
        reply = self.call("Runtime.evaluate", expression=script, awaitPromise=True)
        assert "exceptionDetails" not in reply, reply
        return reply["result"].get("value")

    def visit(self, address):
        self.call("Page.navigate", url=address)
        wait_until("it opened", lambda: self.run("document.querySelector('#ice')?.width > 300"))

        # Only the canvases are compared, since a button may fade or take the focus.
        self.run("""document.adoptedStyleSheets = [new CSSStyleSheet()]
          document.adoptedStyleSheets[0].replaceSync(`* { visibility: hidden !important }
            canvas { visibility: visible !important; outline: none !important }`)""")

    def press(self, *labels):
        for label in labels:
            self.run(f"""[...document.querySelectorAll('button, a')]
              .find(it => (it.ariaLabel ?? it.textContent.trim()) == '{label}').click()""")
            self.let_it_draw()

    def back(self):
        self.run("new Promise(done => { addEventListener('popstate', done); history.back() })")

    def mark(self, depth):
        y = self.run("document.querySelector('#ice').getBoundingClientRect().y") + 150
        for kind in ["mousePressed", "mouseReleased"]:
            self.call("Input.dispatchMouseEvent", type=kind, x=36 + depth, y=y, button="left")
        self.call("Input.dispatchMouseEvent", type="mouseMoved", x=0, y=0)

    def let_it_draw(self):
        for _ in range(3):
            self.run("new Promise(requestAnimationFrame)")

    # Reading a canvas's own pixels would take it off the GPU, so this looks at the screen.
    def picture(self):
        self.let_it_draw()
        return self.call("Page.captureScreenshot")["data"]

    # From one painting to the next, the GPU may round any color by 1 in 255, and smooth a few
    # pixels on the rim of a bubble differently.
    def look_alike(self, first, second):
        both = json.dumps([first, second])
        return first == second or self.run(f"""Promise.all({both}.map(async png => {{
          const bytes = Uint8Array.from(atob(png), letter => letter.charCodeAt(0))
          const image = await createImageBitmap(new Blob([bytes]))
          const canvas = new OffscreenCanvas(image.width, image.height)
          const pen = canvas.getContext('2d', {{ willReadFrequently: true }})
          pen.drawImage(image, 0, 0)
          return pen.getImageData(0, 0, image.width, image.height).data
        }})).then(([a, b]) => a.filter((level, at) => Math.abs(level - b[at]) > 1).length <= 60)""")

    def expect(self, picture, what):
        wait_until(what, lambda: self.look_alike(self.picture(), picture), seconds=5)

    def restart_graphics(self, meanwhile=lambda: None):
        self.run("""window.isRestored = false
          document.querySelector('#ice').oncontextrestored = () => isRestored = true""")
        self.call("Browser.crashGpuProcess")
        meanwhile()
        wait_until("the browser recovered", lambda: self.run("isRestored"))


# Chromium gives up on a GPU that keeps failing, so each test has a browser of its own.
@contextlib.contextmanager
def open_tab(address, entries):
    program = os.environ.get("CHROME") or os.environ.get("CHROME_PATH") or "chromium"
    with tempfile.TemporaryDirectory(ignore_cleanup_errors=True) as profile:
        on_pipes = ["sh", "-c", 'exec "$@" 3<&0 4>&1 </dev/null >/dev/null 2>&1', "sh"]
        command = [*on_pipes, program, *FLAGS, f"--user-data-dir={profile}"]

        # It quits when its pipes are closed.
        with subprocess.Popen(command, stdin=subprocess.PIPE, stdout=subprocess.PIPE) as chromium:
            tab = Tab(chromium)
            tab.visit(address)
            tab.run(f"localStorage.notebook = {json.dumps(json.dumps({'entries': entries}))}")
            tab.visit(f"{address}?core=halcyon-1")
            yield tab


def test_a_count_in_progress(address):
    with open_tab(address, []) as tab:
        tab.mark(120)
        tab.press("Zoom in", "Zoom out")
        before = tab.picture()
        tab.restart_graphics()
        tab.expect(before, "the ice, the strip and the field guide came back")
        tab.press("Zoom in", "Zoom out")
        tab.expect(before, "the bands came back after zooming")
        assert "[120]" in tab.run("localStorage.notebook")
        tab.press("Undo")
        assert json.loads(tab.run("localStorage.notebook"))["entries"] == []


def test_a_dated_count(address):
    with open_tab(address, [DATED, OTHER]) as tab:
        before = tab.picture()
        tab.restart_graphics()
        tab.expect(before, "the chart and the rest came back")
        tab.press("Logbook", "Thaw Saddle, core 412")
        tab.back()
        tab.expect(before, "the bands came back after another core")


# Whatever the page drew or kept before a restart, or during one, it draws the same after it.
def test_every_magnification(address):
    def tour():
        pictures = []
        for title in ["Thaw Saddle, core 412", "Halcyon Dome, core 1"]:
            tab.press("Logbook", title, *["Zoom out"] * 3)
            for _ in range(4):
                pictures.append(tab.picture())
                tab.press("Zoom in")
        return pictures

    def go_to_another_tab_and_back():
        other = tab.call("Target.createTarget", url="about:blank")
        time.sleep(2)
        tab.call("Target.closeTarget", **other)
        tab.call("Target.activateTarget", targetId=tab.id)

    with open_tab(address, [DATED, OTHER]) as tab:
        before = tour()
        assert len(set(before)) >= 6, "The tour should show different pictures."
        for meanwhile in [go_to_another_tab_and_back, lambda: tab.press("Zoom out", "Zoom in")]:
            tab.press("Zoom out", "Zoom in")
            last_seen = tab.picture()
            tab.restart_graphics(meanwhile)
            tab.expect(last_seen, "every canvas came back by itself")
            assert all(map(tab.look_alike, tour(), before)), "A picture isn't what it was before."


class Files(http.server.SimpleHTTPRequestHandler):
    def log_message(self, *_):
        pass


files = functools.partial(Files, directory=os.environ["SITE"])
with http.server.ThreadingHTTPServer(("127.0.0.1", 0), files) as server:
    threading.Thread(target=server.serve_forever, daemon=True).start()
    for test in [test_a_count_in_progress, test_a_dated_count, test_every_magnification]:
        test(f"http://127.0.0.1:{server.server_port}/")
