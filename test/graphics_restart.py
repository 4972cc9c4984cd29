#!/usr/bin/env python3
# Restarts Chromium's graphics process under the built page, which no page test can do, and checks
# that both pictures come back whole and that the game is as it was.
import functools, http.server, json, os, select, shutil, subprocess, tempfile, threading, time

CHROMIUM = os.environ.get("CHROME") or os.environ.get("CHROME_PATH") or shutil.which("chromium")

# These put the canvases on a GPU that's drawn in software, and let it restart any number of times.
FLAGS = """--headless --no-sandbox --remote-debugging-pipe --use-gl=angle --use-angle=swiftshader
  --enable-unsafe-swiftshader --ignore-gpu-blocklist --enable-gpu-rasterization --enable-gpu
  --disable-gpu-process-crash-limit --force-prefers-reduced-motion""".split()


class Browser:
    """One tab, driven through the DevTools pipe, which Chromium has as files 3 and 4."""

    def __init__(self, profile):
        (its_input, self.output), (self.input, its_output) = os.pipe(), os.pipe()
        script = f'exec "$@" 3<&{its_input} 4>&{its_output}'
        self.process = subprocess.Popen(
            ["bash", "-c", script, "-", CHROMIUM, *FLAGS, f"--user-data-dir={profile}"],
            pass_fds=[its_input, its_output], stderr=subprocess.DEVNULL)
        self.unread, self.calls, self.session = b"", 0, None
        target = self.call("Target.createTarget", url="about:blank")["targetId"]
        self.session = self.call("Target.attachToTarget", targetId=target, flatten=True)["sessionId"]

    def call(self, method, **params):
        self.calls += 1
        message = {"id": self.calls, "method": method, "params": params}
        if self.session and not method.startswith("Browser."):
            message["sessionId"] = self.session
        os.write(self.output, json.dumps(message).encode() + b"\0")
        while True:
            while b"\0" not in self.unread:
                assert select.select([self.input], [], [], 120)[0], f"no answer to {method}"
                self.unread += os.read(self.input, 1 << 20)
            text, self.unread = self.unread.split(b"\0", 1)
            reply = json.loads(text)
            if reply.get("id") == self.calls:
                return reply["result"]

    def ask(self, code):
        return self.call("Runtime.evaluate", expression=code, returnByValue=True)["result"].get("value")

    def box(self, selector):
        return self.ask(f"document.querySelector('{selector}')?.getBoundingClientRect().toJSON()")

    def click(self, selector, across=0.5, down=0.5):
        box = self.box(selector)
        x, y = box["x"] + box["width"] * across, box["y"] + box["height"] * down
        for kind in ["mousePressed", "mouseReleased"]:
            self.call("Input.dispatchMouseEvent", type=kind, x=x, y=y, button="left", clickCount=1)

    # Reading a canvas's own pixels would take it off the GPU, so this looks at the screen.
    def picture(self):
        return self.call("Page.captureScreenshot")["data"]


def wait_until(what, condition):
    deadline = time.monotonic() + 60
    while not condition():
        assert time.monotonic() < deadline, f"gave up waiting until {what}"
        time.sleep(0.2)


def still_picture(browser):
    pictures = []
    wait_until("the page is still", lambda: pictures.append(browser.picture())
               or pictures[-4:] == [pictures[-1]] * 4)
    return pictures[-1]


def restart_graphics(browser):
    browser.ask("window.restored = 0")
    browser.call("Browser.crashGpuProcess")
    wait_until("the browser gives both canvases back", lambda: browser.ask("restored") >= 2)


def check(browser, address):
    saved = lambda: browser.ask("localStorage.shelves")
    marks = lambda: json.loads(saved())["boards"]["birch-1"]["marks"]
    browser.call("Emulation.setDeviceMetricsOverride",
                 width=390, height=664, deviceScaleFactor=1, mobile=False)
    browser.call("Page.navigate", url=f"{address}/?tree=birch-1")
    wait_until("the puzzle is set", lambda: browser.box(".bark"))
    browser.ask("addEventListener('contextrestored', () => restored++, true)")
    for row in [2, 3]:
        browser.click(".bark", 1.45 / 7.5, (0.95 + row) / 5.3)
    for tool in ["Undo", "Hint"]:
        browser.click(f"[aria-label={tool}]")
    picture, before = still_picture(browser), saved()

    for when in ["the first restart", "a second restart"]:
        restart_graphics(browser)
        wait_until(f"the page looks as it did, after {when}", lambda: browser.picture() == picture)

    assert saved() == before and marks() == [[2, 0]], "what's saved has changed"
    browser.click("[aria-label=Redo]")
    wait_until("Redo brings A4 back", lambda: marks() == [[2, 0], [3, 0]])


class QuietHandler(http.server.SimpleHTTPRequestHandler):
    def log_message(self, *_):
        pass


def main():
    handler = functools.partial(QuietHandler, directory=os.environ["SITE"])
    server = http.server.ThreadingHTTPServer(("127.0.0.1", 0), handler)
    threading.Thread(target=server.serve_forever, daemon=True).start()
    with tempfile.TemporaryDirectory(ignore_cleanup_errors=True) as profile:
        browser = Browser(profile)
        try:
            check(browser, f"http://127.0.0.1:{server.server_port}")
        finally:
            browser.process.terminate()
            browser.process.wait()


if __name__ == "__main__":
    main()
