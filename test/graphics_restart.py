#!/usr/bin/env python3
# Restarts Chromium's graphics process under the built page, which no page test can do, and checks
# that both pictures come back whole and that the game is as it was.
import functools, http.server, json, os, select, shutil, subprocess, tempfile, threading, time

CHROMIUM = os.environ.get("CHROME") or os.environ.get("CHROME_PATH") or shutil.which("chromium")

# These put the canvases on a GPU that's drawn in software, and let it restart any number of times.
FLAGS = """--headless --no-sandbox --remote-debugging-pipe --use-gl=angle --use-angle=swiftshader
  --enable-unsafe-swiftshader --ignore-gpu-blocklist --enable-gpu-rasterization --enable-gpu
  --disable-gpu-process-crash-limit --force-prefers-reduced-motion""".split()

# The most that two PNGs differ by, in any color of any pixel.
DIFFERENCE = """async (...pictures) => {
  const [one, other] = await Promise.all(pictures.map(async text => {
    const bytes = Uint8Array.from(atob(text), c => c.charCodeAt())
    const image = await createImageBitmap(new Blob([bytes]))
    const pen = new OffscreenCanvas(image.width, image.height)
      .getContext('2d', { willReadFrequently: true })
    pen.drawImage(image, 0, 0)
    return pen.getImageData(0, 0, image.width, image.height).data
  }))
  return one.reduce((most, value, i) => Math.max(most, Math.abs(value - other[i])), 0)
}"""


class Browser:
    """One tab, driven through the DevTools pipe, which Chromium has as files 3 and 4."""

    def __init__(self, profile):
        (its_input, self.output), (self.input, its_output) = os.pipe(), os.pipe()
        script = f'exec "$@" 3<&{its_input} 4>&{its_output}'
        self.process = subprocess.Popen(
            ["bash", "-c", script, "-", CHROMIUM, *FLAGS, f"--user-data-dir={profile}"],
            pass_fds=[its_input, its_output], stderr=subprocess.DEVNULL)
        self.unread, self.calls, self.session = b"", 0, None
        target = self.call("Target.createTarget", url="about:blank")["targetId"]
        tab = self.call("Target.attachToTarget", targetId=target, flatten=True)
        self.session = tab["sessionId"]

    def call(self, method, **params):
        self.calls += 1
        message = {"id": self.calls, "method": method, "params": params}
        if self.session and not method.startswith("Browser."):
            message["sessionId"] = self.session
        os.write(self.output, json.dumps(message).encode() + b"\0")
        while True:
            while b"\0" not in self.unread:
                assert select.select([self.input], [], [], 120)[0], f"no answer to {method}"
                self.unread += os.read(self.input, 1 << 20)
            text, self.unread = self.unread.split(b"\0", 1)
            reply = json.loads(text)
            if reply.get("id") == self.calls:
                return reply["result"]

    def ask(self, code):
        reply = self.call("Runtime.evaluate",
                          expression=code, returnByValue=True, awaitPromise=True)
        return reply["result"].get("value")

    def box(self, selector):
        return self.ask(f"document.querySelector('{selector}')?.getBoundingClientRect().toJSON()")

    def click(self, selector, across=0.5, down=0.5):
        box = self.box(selector)
        x, y = box["x"] + box["width"] * across, box["y"] + box["height"] * down
        for kind in ["mousePressed", "mouseReleased"]:
            self.call("Input.dispatchMouseEvent", type=kind, x=x, y=y, button="left", clickCount=1)

    # Reading a canvas's own pixels would take it off the GPU, so this looks at the screen.
    def pictures(self):
        boxes = self.ask("[...document.querySelectorAll('canvas')]"
                         ".map(it => it.getBoundingClientRect().toJSON())")
        return [self.call("Page.captureScreenshot", clip={**box, "scale": 1})["data"]
                for box in boxes]

    # A new graphics process may round a few pixels the other way.
    def shows(self, pictures):
        return all(self.ask(f"({DIFFERENCE})('{now}', '{before}')") <= 2
                   for now, before in zip(self.pictures(), pictures, strict=True))


def wait_until(what, condition):
    deadline = time.monotonic() + 60
    while not condition():
        assert time.monotonic() < deadline, f"gave up waiting until {what}"
        time.sleep(0.2)


def still_pictures(browser):
    seen = []
    wait_until("the canvases are still",
               lambda: seen.append(browser.pictures()) or seen[-3:] == [seen[-1]] * 3)
    return seen[-1]


def restart_graphics(browser):
    browser.ask("window.restored = 0")
    browser.call("Browser.crashGpuProcess")
    wait_until("the browser gives both canvases back", lambda: browser.ask("restored") >= 2)


def check(browser, address):
    saved = lambda: browser.ask("localStorage.shelves")
    marks = lambda: json.loads(saved())["boards"]["birch-1"]["marks"]
    browser.call("Emulation.setDeviceMetricsOverride",
                 width=390, height=664, deviceScaleFactor=1, mobile=False)
    browser.call("Page.navigate", url=f"{address}/?tree=birch-1")
    wait_until("the puzzle is set", lambda: browser.box(".bark"))
    browser.ask("addEventListener('contextrestored', () => restored++, true)")
    for row in [2, 3]:
        browser.click(".bark", 1.45 / 7.5, (0.95 + row) / 5.3)
    for tool in ["Undo", "Hint"]:
        browser.click(f"[aria-label={tool}]")
    pictures, before = still_pictures(browser), saved()
    for when in ["the first restart", "a second restart", "a restart under the book"]:
        if "book" in when:
            browser.click('[aria-label="Field book"]')
        restart_graphics(browser)
        if "book" in when:
            browser.click("[aria-label=Close]")
        wait_until(f"both look as they did, after {when}", lambda: browser.shows(pictures))

    assert saved() == before and marks() == [[2, 0]], "what's saved has changed"
    browser.click("[aria-label=Redo]")
    wait_until("Redo brings A4 back", lambda: marks() == [[2, 0], [3, 0]])

    # An oak has the other kind of grain, and its canvases are newer than the page.
    browser.click("[role=tab]:last-of-type")
    wait_until("the oak is set",
               lambda: browser.ask("document.title").startswith("Oak") and browser.box(".bark"))
    pictures = still_pictures(browser)
    restart_graphics(browser)
    wait_until("the oak looks as it did", lambda: browser.shows(pictures))


class QuietHandler(http.server.SimpleHTTPRequestHandler):
    def log_message(self, *_):
        pass


def main():
    handler = functools.partial(QuietHandler, directory=os.environ["SITE"])
    server = http.server.ThreadingHTTPServer(("127.0.0.1", 0), handler)
    threading.Thread(target=server.serve_forever, daemon=True).start()
    with tempfile.TemporaryDirectory(ignore_cleanup_errors=True) as profile:
        browser = Browser(profile)
        try:
            check(browser, f"http://127.0.0.1:{server.server_port}")
        finally:
            browser.process.terminate()
            browser.process.wait()


if __name__ == "__main__":
    main()
