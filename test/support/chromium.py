"""Drives Chromium on the built site, for what a page test can't ask of it."""
import contextlib
import functools
import http.server
import json
import os
import shutil
import subprocess
import tempfile
import threading
import time


class Tab:
    def __init__(self, commands, replies, origin):
        self.commands, self.replies, self.origin = commands, replies, origin
        self.unread, self.count, self.session = b"", 0, {}
        target = self.send("Target.createTarget", url="about:blank")
        self.session = self.send("Target.attachToTarget", flatten=True, **target)
        self.send(
            "Emulation.setDeviceMetricsOverride",
            width=1366, height=768, deviceScaleFactor=2, mobile=False,
        )

    def send(self, method, **params):
        self.count += 1
        command = {"id": self.count, "method": method, "params": params, **self.session}
        self.commands.write(json.dumps(command).encode() + b"\0")
        while True:
            while b"\0" not in self.unread:
                more = self.replies.read(1 << 20)
                assert more, "Chromium has gone"
                self.unread += more
            text, _, self.unread = self.unread.partition(b"\0")
            reply = json.loads(text)
            if reply.get("id") == self.count:
                assert "error" not in reply, reply
                return reply["result"]

    def run(self, code):
        reply = self.send("Runtime.evaluate", expression=code, awaitPromise=True, returnByValue=True)
        assert "exceptionDetails" not in reply, reply
        return reply["result"].get("value")

    def wait_for(self, selector):
        deadline = time.monotonic() + 60
        while not self.run(f"document.querySelector({json.dumps(selector)}) !== null"):
            assert time.monotonic() < deadline, f"nothing matches {selector}"
            time.sleep(0.05)

    def visit(self, address):
        self.send("Page.navigate", url=self.origin + address)
        self.wait_for(".score")

    def click(self, selector):
        self.run(f"document.querySelector({json.dumps(selector)}).click()")

    def set_colors(self, forced):
        """`forced` is "light", "dark", or None for ordinary colors. Nothing is animated."""
        features = {"prefers-reduced-motion": "reduce"}
        if forced:
            features |= {"forced-colors": "active", "prefers-color-scheme": forced}
        named = [{"name": name, "value": value} for name, value in features.items()]
        self.send("Emulation.setEmulatedMedia", features=named)

    def boxes(self, selector):
        return self.run(f"""[...document.querySelectorAll({json.dumps(selector)})]
            .map(element => element.getBoundingClientRect().toJSON())""")

    def picture(self, box):
        """A PNG of that part of the window, in base64."""
        clip = {side: box[side] for side in ["x", "y", "width", "height"]}
        clip["scale"] = 1
        return self.send("Page.captureScreenshot", clip=clip, optimizeForSpeed=True)["data"]

    def brightness(self, box):
        """The rows of pixels in that part of the window, each from 0 to 255."""
        return self.run(f"""(async () => {{
            const bytes = Uint8Array.from(atob("{self.picture(box)}"), it => it.charCodeAt(0));
            const image = await createImageBitmap(new Blob([bytes]));
            const pen = new OffscreenCanvas(image.width, image.height).getContext("2d");
            pen.filter = "grayscale(1)";
            pen.drawImage(image, 0, 0);
            return Array.from({{length: image.height}}, (_, y) =>
                [...pen.getImageData(0, y, image.width, 1).data].filter((_, at) => at % 4 == 0));
        }})()""")


class QuietHandler(http.server.SimpleHTTPRequestHandler):
    def log_message(self, *_):
        pass


@contextlib.contextmanager
def open_tab():
    """A tab in a new browser."""
    program = os.environ.get("CHROME_PATH") or shutil.which("chromium")
    assert program, "this needs Chromium, on the PATH or in CHROME_PATH"
    handler = functools.partial(QuietHandler, directory=os.environ["SITE"])
    server = http.server.ThreadingHTTPServer(("127.0.0.1", 0), handler)
    threading.Thread(target=server.serve_forever, daemon=True).start()
    with tempfile.TemporaryDirectory(ignore_cleanup_errors=True) as profile:
        # Chromium takes its commands on descriptor 3, and answers on 4.
        browser = subprocess.Popen(
            ["sh", "-c", 'exec "$@" 3<&0 4>&1 >/dev/null 2>&1', "sh", program, "--headless",
             "--no-sandbox", "--remote-debugging-pipe", f"--user-data-dir={profile}"],
            stdin=subprocess.PIPE, stdout=subprocess.PIPE, bufsize=0,
        )
        try:
            yield Tab(browser.stdin, browser.stdout, f"http://127.0.0.1:{server.server_port}")
        finally:
            browser.terminate()
            browser.communicate()
            server.shutdown()
            server.server_close()
