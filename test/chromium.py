"""Opens the built site in Chromium, for scripts that need what a page test can't see.

A page test knows the elements, but not their computed styles or the pixels that they make.
"""
import contextlib
import functools
import http.server
import json
import os
import select
import shutil
import signal
import subprocess
import tempfile
import threading

PATIENCE = 120  # Seconds to wait for any one answer.


class Tab:
    """One tab, driven by the DevTools protocol over a pair of pipes."""

    def __init__(self, to_browser, from_browser, site):
        self.to_browser, self.from_browser, self.site = to_browser, from_browser, site
        self.last_id, self.unread, self.session = 0, b"", None
        target = self.call("Target.createTarget", url="about:blank")
        self.session = self.call("Target.attachToTarget", flatten=True, **target)["sessionId"]
        self.call("Page.enable")

    def wait_for(self, is_wanted):
        while True:
            while b"\0" not in self.unread:
                is_ready = select.select([self.from_browser], [], [], PATIENCE)[0]
                chunk = is_ready and os.read(self.from_browser, 1 << 20)
                if not chunk:
                    raise RuntimeError("Chromium has stopped answering")
                self.unread += chunk
            text, self.unread = self.unread.split(b"\0", 1)
            message = json.loads(text)
            if is_wanted(message):
                return message

    def send(self, method, **params):
        self.last_id += 1
        message = {"id": self.last_id, "method": method, "params": params}
        if self.session:
            message["sessionId"] = self.session
        self.to_browser.write(json.dumps(message).encode() + b"\0")
        self.to_browser.flush()

    def call(self, method, **params):
        self.send(method, **params)
        reply = self.wait_for(lambda message: message.get("id") == self.last_id)
        if "error" in reply:
            raise RuntimeError(f"{method}: {reply['error']}")
        return reply["result"]

    def run(self, function, *arguments):
        """Calls a JavaScript function in the page, and returns its result."""
        expression = f"({function})(...{json.dumps(arguments)})"
        reply = self.call(
            "Runtime.evaluate", expression=expression, awaitPromise=True, returnByValue=True
        )
        if "exceptionDetails" in reply:
            raise RuntimeError(reply["result"].get("description"))
        return reply["result"].get("value")

    def resize(self, width, height, pixel_ratio):
        self.call(
            "Emulation.setDeviceMetricsOverride",
            width=width, height=height, deviceScaleFactor=pixel_ratio, mobile=False,
        )

    def visit(self, address):
        self.send("Page.navigate", url=address)
        self.wait_for(lambda message: message.get("method") == "Page.loadEventFired")

    def open_window(self, slug):
        """Opens a window, with no saved work."""
        self.visit("about:blank")  # An open page could still be copying its save to IndexedDB.
        self.call("Storage.clearDataForOrigin", origin=self.site, storageTypes="all")
        self.resume_window(slug)

    def resume_window(self, slug):
        self.visit(f"{self.site}/?window={slug}")
        self.run("""async () => {
          while (!document.querySelector(".pane")) await new Promise(requestAnimationFrame)
        }""")

    def click(self, target):
        """Clicks the button that has this text, or the element that has this #id."""
        self.run("""async target => {
          const buttons = [...document.querySelectorAll("button")]
          const element = buttons.find(button => button.textContent.trim() == target)
            ?? document.querySelector(target)
          element.dispatchEvent(new MouseEvent("click", {bubbles: true}))
          await new Promise(done => setTimeout(done))
        }""", target)

    def settle(self):
        """Skips to the end of every glide and fade."""
        self.run("""async () => {
          for (let frame = 0; frame < 3; frame++) {
            await new Promise(requestAnimationFrame)
            document.getAnimations().forEach(animation => animation.finish())
          }
        }""")

    def take_picture(self):
        """Leaves the screen's pixels in the page, as the 2D context `picture`."""
        self.settle()
        self.run("""async png => {
          const bytes = Uint8Array.from(atob(png), letter => letter.charCodeAt(0))
          const image = await createImageBitmap(new Blob([bytes]))
          window.picture = new OffscreenCanvas(image.width, image.height)
            .getContext("2d", {willReadFrequently: true})
          picture.drawImage(image, 0, 0)
        }""", self.call("Page.captureScreenshot", optimizeForSpeed=True)["data"])


class QuietFiles(http.server.SimpleHTTPRequestHandler):
    def log_message(self, *_):
        pass


def find_chromium():
    names = [os.environ.get("CHROME_PATH"), os.environ.get("CHROME")]
    for name in names + ["chrome-headless-shell", "chromium", "chromium-browser", "google-chrome"]:
        if name and shutil.which(name):
            return name
    raise RuntimeError("put Chromium on PATH, or name it in CHROME_PATH")


@contextlib.contextmanager
def serve_site():
    """Serves the site in $SITE on the loopback address, and gives its address."""
    files = functools.partial(QuietFiles, directory=os.environ["SITE"])
    server = http.server.ThreadingHTTPServer(("127.0.0.1", 0), files)
    threading.Thread(target=server.serve_forever, daemon=True).start()
    try:
        yield f"http://127.0.0.1:{server.server_port}"
    finally:
        server.shutdown()


def new_profile():
    return tempfile.TemporaryDirectory(ignore_cleanup_errors=True)


@contextlib.contextmanager
def run_browser(site, profile):
    """Gives a tab. At the end all of the browser is killed, with no chance to write anything."""
    flags = ["--headless", "--remote-debugging-pipe", f"--user-data-dir={profile}"]
    flags += ["--force-color-profile=srgb", "--disable-background-networking"]
    if os.geteuid() == 0:
        flags.append("--no-sandbox")  # Chromium has none for root.

    # Chromium reads its commands from descriptor 3, and answers on 4.
    shell = ["sh", "-c", 'exec "$@" 3<&0 4>&1 </dev/null >/dev/null 2>&1', "sh"]
    command = shell + [find_chromium()] + flags
    pipes = {"stdin": subprocess.PIPE, "stdout": subprocess.PIPE}
    with subprocess.Popen(command, start_new_session=True, **pipes) as browser:
        try:
            yield Tab(browser.stdin, browser.stdout.fileno(), site)
        finally:
            os.killpg(browser.pid, signal.SIGKILL)


@contextlib.contextmanager
def open_tab():
    with serve_site() as site, new_profile() as profile, run_browser(site, profile) as tab:
        yield tab
