"""What the scripts have in common, which is playing the built site in Chromium."""
import functools
import http.server
import json
import os
import shutil
import signal
import subprocess
import sys
import tempfile
import threading

HELPERS = """
const find = selector => document.querySelector(selector)
const all = selector => [...document.querySelectorAll(selector)]
const texts = selector => all(selector).map(element => element.textContent.trim())
const frames = async count => { while (count-- > 0) await new Promise(requestAnimationFrame) }
const until = async test => { while (!test()) await new Promise(requestAnimationFrame) }
const press = async words => {
  const button = () => all("button").find(b => b.textContent.includes(words))
  await until(button)
  button().click()
}

// A browser can wipe a canvas at any time. It may then tell the page, which is what `restore` does.
const wipe = canvas => { canvas.width = canvas.width }
const restore = canvas => canvas.dispatchEvent(new Event("contextrestored"))

// A digest of what a canvas or a picture shows, down to this many pixels from its top.
const digest = async (picture, height = picture.height) => {
  const pen = new OffscreenCanvas(picture.naturalWidth ?? picture.width, height).getContext("2d")
  pen.drawImage(picture, 0, 0)
  const pixels = pen.getImageData(0, 0, pen.canvas.width, height).data
  return new Uint32Array(await crypto.subtle.digest("SHA-256", pixels)).join()
}

// Takes a photograph, holding each [key, from, to] between those seconds. The page is handed its
// frames one by one, a tenth of a second apart, so it plays out the same on any machine. It waits
// for `between` before each one.
const play = async (title, holds, between = () => {}) => {
  await press(title)
  await frames(2)
  const realFrame = requestAnimationFrame, waiting = []
  let now = Math.ceil(performance.now())
  const frame = async () => {
    for (const callback of waiting.splice(0)) callback(now)
    now += 100
    await new Promise(resolve => setTimeout(resolve))
  }

  window.requestAnimationFrame = callback => waiting.push(callback)
  await new Promise(realFrame)
  await press("Take")
  await new Promise(realFrame)
  await frame()
  for (let tenths = 0; !find(".print-view"); tenths++) {
    for (const [code, from, to] of holds) {
      const type = { [from]: "keydown", [to]: "keyup" }[tenths / 10]
      if (type) find(".page").dispatchEvent(new KeyboardEvent(type, { code, bubbles: true }))
    }
    await between(tenths / 10)
    await frame()
  }

  window.requestAnimationFrame = realFrame
  await frame()
}
"""


class Browser:
    """Talks to Chromium by its debugging protocol, which it reads on descriptor 3 and answers on 4."""

    def __init__(self, program, profile):
        flags = ["--headless", "--disable-gpu", "--remote-debugging-pipe", "--window-size=500,500"]
        # Without this, a machine with no mouse tells the page that nothing can hover.
        flags.append("--blink-settings=primaryHoverType=2,availableHoverTypes=2")
        if os.getuid() == 0:
            flags.append("--no-sandbox")
        self.process = subprocess.Popen(
            ["sh", "-c", 'exec "$@" 3<&0 4>&1 </dev/null >/dev/null 2>&1', "sh", program, *flags,
             "--user-data-dir=" + profile],
            stdin=subprocess.PIPE, stdout=subprocess.PIPE, start_new_session=True)
        self.calls = 0
        self.session = {}
        self.unread = b""

    def call(self, method, **params):
        self.calls += 1
        request = {"id": self.calls, "method": method, "params": params, **self.session}
        self.process.stdin.write(json.dumps(request).encode() + b"\0")
        self.process.stdin.flush()
        while True:
            reply = self.receive()
            if reply.get("id") == self.calls:
                assert "result" in reply and "exceptionDetails" not in reply["result"], reply
                return reply["result"]

    def receive(self):
        while b"\0" not in self.unread:
            more = self.process.stdout.read1()
            assert more, "Chromium has gone"
            self.unread += more
        message, self.unread = self.unread.split(b"\0", 1)
        return json.loads(message)

    def open(self, address, helpers):
        target = self.call("Target.createTarget", url="about:blank")["targetId"]
        self.session = self.call("Target.attachToTarget", targetId=target, flatten=True)
        self.call("Page.enable")
        self.call("Page.addScriptToEvaluateOnNewDocument", source=HELPERS + helpers)
        self.call("Page.navigate", url=address)

    def reload(self):
        self.call("Page.reload")
        while self.receive().get("method") != "Page.loadEventFired":
            pass

    def run(self, code):
        reply = self.call("Runtime.evaluate", expression=code, replMode=True, returnByValue=True)
        return reply["result"].get("value")

    def stop(self):
        os.killpg(self.process.pid, signal.SIGKILL)
        self.process.wait()


def check_site(helpers, failures):
    """Opens the site with the JavaScript in `helpers`, and exits with what `failures` yields."""
    names = [os.environ.get("CHROME_PATH"), os.environ.get("CHROME"), "chromium", "google-chrome"]
    program = next((shutil.which(name) for name in names if name and shutil.which(name)), None)
    if not program:
        with open(os.environ["SKIP_FILE"], "w") as reason:
            reason.write("there's no Chromium")
        return

    handler = functools.partial(http.server.SimpleHTTPRequestHandler, directory=os.environ["SITE"])
    server = http.server.ThreadingHTTPServer(("127.0.0.1", 0), handler)
    threading.Thread(target=server.serve_forever, daemon=True).start()
    signal.signal(signal.SIGALRM, lambda *_: sys.exit("the page never got to what the script was waiting for"))
    signal.alarm(400)
    with tempfile.TemporaryDirectory(ignore_cleanup_errors=True) as profile:
        browser = Browser(program, profile)
        try:
            browser.open(f"http://127.0.0.1:{server.server_port}/", helpers)
            found = list(failures(browser))
        finally:
            browser.stop()

    sys.exit("\n".join(found) or 0)
