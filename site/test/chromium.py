"""Opens the built site in Chromium, for what a page test can't do."""
import contextlib, functools, http.server, json, os, shutil, subprocess, tempfile, threading

# The page is muted, and has a frame only when it's given one, so that a run repeats exactly.
SETUP = """
localStorage.setItem("one-field-every-event", '{"is_muted": true}');
let frameTime = 0, frameCount = 0;
const frameWaiters = new Map();
window.requestAnimationFrame = run => (frameWaiters.set(++frameCount, run), frameCount);
window.cancelAnimationFrame = id => frameWaiters.delete(id);
window.giveFrames = async (count, ms) => {
  for (let i = 0; i < count; i++) {
    frameTime += ms;
    const due = [...frameWaiters.values()];
    frameWaiters.clear();
    due.forEach(run => run(frameTime));
    await scheduler.yield();
  }
};
window.clickButton = async words => {
  for (let tries = 0; tries < 1500; tries++) {
    const button = [...document.querySelectorAll("button")].find(it => it.innerText.includes(words));
    if (button) return button.click();
    await new Promise(done => setTimeout(done, 20));
  }
  throw new Error("no button says " + words);
};
"""

MODIFIERS = {"": 0, "alt": 1, "ctrl": 2, "meta": 4, "shift": 8}


class QuietHandler(http.server.SimpleHTTPRequestHandler):
    def log_message(self, *_):
        pass


class Tab:
    def __init__(self, browser, address):
        self.browser, self.address = browser, address
        self.calls, self.unread, self.session = 0, b"", {}
        target = self.call("Target.createTarget", url="about:blank")["targetId"]
        self.session = self.call("Target.attachToTarget", targetId=target, flatten=True)
        self.call("Page.enable")
        self.call("Page.addScriptToEvaluateOnNewDocument", source=SETUP)

    def send(self, method, **params):
        self.calls += 1
        request = {"id": self.calls, "method": method, "params": params, **self.session}
        self.browser.stdin.write(json.dumps(request).encode() + b"\0")
        self.browser.stdin.flush()

    def call(self, method, **params):
        self.send(method, **params)
        while True:
            while b"\0" not in self.unread:
                more = self.browser.stdout.read1()
                assert more, "Chromium has gone"
                self.unread += more
            message, self.unread = self.unread.split(b"\0", 1)
            reply = json.loads(message)
            if reply.get("id") == self.calls:
                assert "result" in reply, reply
                return reply["result"]

    def run(self, script):
        reply = self.call("Runtime.evaluate", expression=script, awaitPromise=True, returnByValue=True)
        assert "exceptionDetails" not in reply, reply
        return reply["result"].get("value")

    def start(self, meet, seconds):
        """Starts a meet afresh on draw 3, and plays it this long with no orders."""
        self.call("Page.navigate", url=f"{self.address}/?draw=3")
        for words in [meet, "Start the meet"]:
            self.run(f"clickButton({json.dumps(words)}).then(() => giveFrames(2, 0))")
        self.run(f"giveFrames({seconds * 4}, 250)")

    def resize(self, width, height):
        self.call("Emulation.setDeviceMetricsOverride", width=width, height=height, deviceScaleFactor=1, mobile=False)

    def press(self, key, code, modifier=""):
        """`key` is what's typed, and `code` is the key's place."""
        event = {"key": key, "code": code, "modifiers": MODIFIERS[modifier]}
        self.send("Input.dispatchKeyEvent", type="keyDown", **event)
        self.call("Input.dispatchKeyEvent", type="keyUp", **event)
        self.run("giveFrames(2, 0)")

    def texts(self, selector):
        return self.run(f"[...document.querySelectorAll({json.dumps(selector)})].map(it => it.textContent)")


@contextlib.contextmanager
def open_tab():
    handler = functools.partial(QuietHandler, directory=os.environ["SITE"])
    server = http.server.ThreadingHTTPServer(("127.0.0.1", 0), handler)
    threading.Thread(target=server.serve_forever, daemon=True).start()
    program = os.environ.get("CHROME_PATH") or shutil.which("chromium") or "google-chrome"
    with tempfile.TemporaryDirectory(ignore_cleanup_errors=True) as profile:
        # Chromium takes its orders on descriptor 3, and answers on 4.
        browser = subprocess.Popen(
            ["sh", "-c", 'exec "$@" 3<&0 4>&1 </dev/null >/dev/null 2>&1', "sh", program]
            + ["--headless", "--remote-debugging-pipe", f"--user-data-dir={profile}"]
            + (["--no-sandbox"] if os.geteuid() == 0 else []),  # Root can't have Chromium's sandbox.
            stdin=subprocess.PIPE,
            stdout=subprocess.PIPE,
        )
        try:
            yield Tab(browser, f"http://127.0.0.1:{server.server_port}")
        finally:
            browser.terminate()
            browser.wait()
