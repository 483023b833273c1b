#!/usr/bin/env python3
"""A browser can wipe a canvas at any time, as when its GPU process is restarted.

A page test has no way to do that, so this plays the built site in Chromium.
"""
import functools
import http.server
import json
import os
import shutil
import signal
import subprocess
import sys
import tempfile
import threading

# Nobody moves in these photographs, so every one should come out the same.
HELPERS = """
const find = selector => document.querySelector(selector)
const until = async test => { while (!test()) await new Promise(requestAnimationFrame) }
const press = async words => {
  const button = () => [...document.querySelectorAll("button")].find(b => b.textContent.includes(words))
  await until(button)
  button().click()
}
const slitPasses = percent => until(() => parseFloat(find(".slit")?.style.left) >= percent)
const wipe = canvas => { canvas.width = canvas.width }
const restore = canvas => canvas.dispatchEvent(new Event("contextrestored"))

// A digest of what a canvas or a picture shows, down to this many pixels from its top.
const digest = async (picture, height = picture.height) => {
  const pen = new OffscreenCanvas(picture.naturalWidth ?? picture.width, height).getContext("2d")
  pen.drawImage(picture, 0, 0)
  const pixels = pen.getImageData(0, 0, pen.canvas.width, height).data
  return new Uint32Array(await crypto.subtle.digest("SHA-256", pixels)).join()
}

// The print's number is below the part that's read.
const photograph = async mishap => {
  await press("Take")
  await mishap()
  await until(() => find(".frame img")?.naturalWidth)
  await find(".frame img").decode()
  return digest(find(".frame img"), 1100)
}
"""

UNTROUBLED = """await photograph(() => press("Skip"))"""

# Each of these has to leave the finished picture as it would have been.
MISHAPS = {
    "the print is wiped during a pause": """
      await slitPasses(20); await press("Pause")
      wipe(find("#print")); restore(find("#print")); await press("Skip")""",
    "nothing happens": """await press("Skip")""",
    "the print is wiped early on, and the page isn't told": """
      await press("Skip"); await slitPasses(1); wipe(find("#print"))""",
    "the print is wiped twice, and the page is only told once": """
      await press("Skip"); await slitPasses(30); wipe(find("#print")); restore(find("#print"))
      await slitPasses(70); wipe(find("#print"))""",
    "the print takes no more ink, as when it's never restored": """
      await press("Skip"); await slitPasses(50); wipe(find("#print"))
      const pen = find("#print").getContext("2d"); pen.beginPath(); pen.clip()""",
}

# Each of these has to show what it did before, once it's restored, though the game is paused.
CANVASES = ["#print", "#stage canvas"]
RESTORED = """await (async canvas => {
  const settled = async () => { for (let i = 0; i < 30; i++) await new Promise(requestAnimationFrame) }
  await settled()
  const before = await digest(canvas)
  wipe(canvas); restore(canvas); await settled()
  return await digest(canvas) == before
})"""


class Browser:
    """Talks to Chromium by its debugging protocol, which it reads on descriptor 3 and answers on 4."""

    def __init__(self, program, profile):
        flags = ["--headless", "--disable-gpu", "--remote-debugging-pipe", "--window-size=500,500"]
        if os.getuid() == 0:
            flags.append("--no-sandbox")
        self.process = subprocess.Popen(
            ["sh", "-c", 'exec "$@" 3<&0 4>&1 </dev/null >/dev/null 2>&1', "sh", program, *flags,
             "--user-data-dir=" + profile],
            stdin=subprocess.PIPE, stdout=subprocess.PIPE, start_new_session=True)
        self.calls = 0
        self.session = {}

    def call(self, method, **params):
        self.calls += 1
        request = {"id": self.calls, "method": method, "params": params, **self.session}
        self.process.stdin.write(json.dumps(request).encode() + b"\0")
        self.process.stdin.flush()
        while True:
            reply = self.receive()
            if reply.get("id") == self.calls:
                assert "result" in reply and "exceptionDetails" not in reply["result"], reply
                return reply["result"]

    def receive(self):
        message = b""
        while (byte := self.process.stdout.read(1)) != b"\0":
            assert byte, "Chromium has gone"
            message += byte
        return json.loads(message)

    def open(self, address):
        target = self.call("Target.createTarget", url="about:blank")["targetId"]
        self.session = self.call("Target.attachToTarget", targetId=target, flatten=True)
        self.call("Page.enable")
        self.call("Page.addScriptToEvaluateOnNewDocument", source=HELPERS)
        self.call("Page.navigate", url=address)

    def run(self, code):
        reply = self.call("Runtime.evaluate", expression=code, replMode=True, returnByValue=True)
        return reply["result"].get("value")

    def stop(self):
        os.killpg(self.process.pid, signal.SIGKILL)
        self.process.wait()


def failures(browser):
    whole = browser.run(UNTROUBLED)
    assert whole
    for name, mishap in MISHAPS.items():
        if browser.run("await photograph(async () => {" + mishap + "})") != whole:
            yield "the picture is spoiled if " + name

    browser.run("""await press("Take"); await slitPasses(20); await press("Pause")""")
    for canvas in CANVASES:
        if not browser.run(f"{RESTORED}(find({canvas!r}))"):
            yield canvas + " isn't drawn again once it's restored"


def main():
    names = [os.environ.get("CHROME_PATH"), os.environ.get("CHROME"), "chromium", "google-chrome"]
    program = next((shutil.which(name) for name in names if name and shutil.which(name)), None)
    if not program:
        with open(os.environ["SKIP_FILE"], "w") as reason:
            reason.write("there's no Chromium")
        return

    handler = functools.partial(http.server.SimpleHTTPRequestHandler, directory=os.environ["SITE"])
    server = http.server.ThreadingHTTPServer(("127.0.0.1", 0), handler)
    threading.Thread(target=server.serve_forever, daemon=True).start()
    signal.signal(signal.SIGALRM, lambda *_: sys.exit("the page never got to its print"))
    signal.alarm(400)
    with tempfile.TemporaryDirectory(ignore_cleanup_errors=True) as profile:
        browser = Browser(program, profile)
        try:
            browser.open(f"http://127.0.0.1:{server.server_port}/")
            found = list(failures(browser))
        finally:
            browser.stop()

    sys.exit("\n".join(found) or 0)


main()
