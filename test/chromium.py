"""Drives the built site through Chromium's DevTools pipe, for what a page test can't do."""
import contextlib
import functools
import http.server
import json
import os
import subprocess
import tempfile
import threading
import time

# Canvases are accelerated, on a GPU that's drawn in software. Only our own page is ever loaded.
FLAGS = """--headless --no-sandbox --remote-debugging-pipe --window-size=1280,1600
  --force-prefers-reduced-motion --enable-gpu --use-angle=swiftshader --enable-unsafe-swiftshader
  --ignore-gpu-blocklist --enable-gpu-rasterization""".split()


def wait_until(what, condition, seconds=60):
    deadline = time.monotonic() + seconds
    while True:
        is_late = time.monotonic() > deadline
        if condition():
            return
        if is_late:
            raise AssertionError(f"It never happened that {what}.")
        time.sleep(0.1)


class Tab:
    def __init__(self, chromium):
        self.chromium, self.calls, self.unread, self.session = chromium, 0, b"", {}
        self.id = self.call("Target.createTarget", url="about:blank")["targetId"]
        self.session = self.call("Target.attachToTarget", targetId=self.id, flatten=True)

    def call(self, method, **params):
        self.calls += 1
        session = {} if method.startswith(("Browser.", "Target.")) else self.session
        request = {"id": self.calls, "method": method, "params": params, **session}
        self.chromium.stdin.write(json.dumps(request).encode() + b"\0")
        self.chromium.stdin.flush()
        while True:
            while b"\0" not in self.unread:
                more = self.chromium.stdout.read1()
                assert more, "Chromium has gone."
                self.unread += more
            message, self.unread = self.unread.split(b"\0", 1)
            reply = json.loads(message)
            if reply.get("id") == self.calls:
                assert "result" in reply, reply
                return reply["result"]

    def run(self, script):
        reply = self.call("Runtime.evaluate", expression=script, awaitPromise=True)
        assert "exceptionDetails" not in reply, reply
        return reply["result"].get("value")

    def visit(self, address):
        self.call("Page.navigate", url=address)
        wait_until("it opened", lambda: self.run("document.querySelector('#ice')?.width > 300"))

        # Only the canvases are compared, since a button may fade or take the focus.
        self.run("""document.adoptedStyleSheets = [new CSSStyleSheet()]
          document.adoptedStyleSheets[0].replaceSync(`* { visibility: hidden !important }
            canvas { visibility: visible !important; outline: none !important }`)""")

    def press(self, *labels):
        for label in labels:
            self.run(f"""[...document.querySelectorAll('button, a')]
              .find(it => (it.ariaLabel ?? it.textContent.trim()) == '{label}').click()""")
            self.let_it_draw()

    def back(self):
        self.run("new Promise(done => { addEventListener('popstate', done); history.back() })")

    def mark(self, depth):
        y = self.run("document.querySelector('#ice').getBoundingClientRect().y") + 150
        for kind in ["mousePressed", "mouseReleased"]:
            self.call("Input.dispatchMouseEvent", type=kind, x=36 + depth, y=y, button="left")
        self.call("Input.dispatchMouseEvent", type="mouseMoved", x=0, y=0)

    def let_it_draw(self):
        for _ in range(3):
            self.run("new Promise(requestAnimationFrame)")

    # Reading a canvas's own pixels would take it off the GPU, so this looks at the screen.
    def picture(self):
        self.let_it_draw()
        return self.call("Page.captureScreenshot")["data"]

    # From one painting to the next, the GPU may round any color by 1 in 255, and smooth a few
    # pixels on the rim of a bubble differently.
    def look_alike(self, first, second):
        both = json.dumps([first, second])
        return first == second or self.run(f"""Promise.all({both}.map(async png => {{
          const bytes = Uint8Array.from(atob(png), letter => letter.charCodeAt(0))
          const image = await createImageBitmap(new Blob([bytes]))
          const canvas = new OffscreenCanvas(image.width, image.height)
          const pen = canvas.getContext('2d', {{ willReadFrequently: true }})
          pen.drawImage(image, 0, 0)
          return pen.getImageData(0, 0, image.width, image.height).data
        }})).then(([a, b]) => a.filter((level, at) => Math.abs(level - b[at]) > 1).length <= 60)""")

    def expect(self, picture, what):
        wait_until(what, lambda: self.look_alike(self.picture(), picture), seconds=5)

    def restart_graphics(self, meanwhile=lambda: None):
        self.run("""window.isRestored = false
          document.querySelector('#ice').oncontextrestored = () => isRestored = true""")
        self.call("Browser.crashGpuProcess")
        meanwhile()
        wait_until("the browser recovered", lambda: self.run("isRestored"))


# Chromium gives up on a GPU that keeps failing, so each test has a browser of its own.
@contextlib.contextmanager
def open_tab(address, entries):
    program = os.environ.get("CHROME") or os.environ.get("CHROME_PATH") or "chromium"
    with tempfile.TemporaryDirectory(ignore_cleanup_errors=True) as profile:
        on_pipes = ["sh", "-c", 'exec "$@" 3<&0 4>&1 </dev/null >/dev/null 2>&1', "sh"]
        command = [*on_pipes, program, *FLAGS, f"--user-data-dir={profile}"]

        # It quits when its pipes are closed.
        with subprocess.Popen(command, stdin=subprocess.PIPE, stdout=subprocess.PIPE) as chromium:
            tab = Tab(chromium)
            tab.visit(address)
            tab.run(f"localStorage.notebook = {json.dumps(json.dumps({'entries': entries}))}")
            tab.visit(f"{address}?core=halcyon-1")
            yield tab


class Files(http.server.SimpleHTTPRequestHandler):
    def log_message(self, *_):
        pass


# Serves the built site, and gives each test its address.
def run_tests(*tests):
    files = functools.partial(Files, directory=os.environ["SITE"])
    with http.server.ThreadingHTTPServer(("127.0.0.1", 0), files) as server:
        threading.Thread(target=server.serve_forever, daemon=True).start()
        for test in tests:
            test(f"http://127.0.0.1:{server.server_port}/")
