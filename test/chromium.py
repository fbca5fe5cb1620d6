"""Plays the built site in a Chromium of its own, which a page test can't kill or slow down."""
import contextlib, functools, http.server, json, os, signal, subprocess, tempfile, threading, time
import unittest

flawless = "Flawless: no shocks and no hints."


class Chromium:
    """A browser that takes DevTools commands through its pipes."""

    def __init__(self, profile):
        command = ('exec "${CHROME_PATH:-chromium}" --headless --no-sandbox --disable-background-networking'
                   ' --remote-debugging-pipe --user-data-dir="$0" 3<&0 4>&1 >/dev/null 2>&1')
        self.process = subprocess.Popen(["sh", "-c", command, profile], start_new_session=True,
                                        stdin=subprocess.PIPE, stdout=subprocess.PIPE)
        self.commands_sent = 0

    def send(self, method, session=None, **params):
        self.commands_sent += 1
        command = {"id": self.commands_sent, "method": method, "params": params, **(session or {})}
        self.process.stdin.write(json.dumps(command).encode() + b"\0")
        self.process.stdin.flush()

    def call(self, method, session=None, **params):
        self.send(method, session, **params)
        while True:
            reply = json.loads(b"".join(iter(lambda: self.process.stdout.read(1) or b"\0", b"\0")))
            if reply.get("id") == self.commands_sent:
                return reply.get("result", {})

    def kill(self):
        os.killpg(self.process.pid, signal.SIGKILL)
        with contextlib.suppress(BrokenPipeError):
            self.process.communicate()


class Tab:
    def __init__(self, chromium, site):
        target = chromium.call("Target.createTarget", url="about:blank")
        session = chromium.call("Target.attachToTarget", flatten=True, **target)
        self.call = functools.partial(chromium.call, session=session)
        self.send = functools.partial(chromium.send, session=session)
        self.site = site
        self.call("Page.enable")

    def evaluate(self, expression):
        reply = self.call("Runtime.evaluate", expression=expression, awaitPromise=True, returnByValue=True)
        assert "exceptionDetails" not in reply, reply
        return reply.get("result", {}).get("value")

    def expect(self, expression, wanted=True):
        """Waits for a JavaScript expression to have that value."""
        deadline = time.time() + 20
        while (found := self.evaluate(expression)) != wanted:
            assert time.time() < deadline, f"{expression} is {found!r}, and not {wanted!r}"
            time.sleep(0.02)

    def expect_text(self, selector, wanted):
        self.expect(f"document.querySelector({selector!r})?.textContent", wanted)

    def load(self, path):
        self.call("Page.navigate", url=self.site + path)
        self.expect("document.readyState", "complete")

    def visit(self, path):
        self.load(path)
        self.expect("!!document.querySelector('.plan')")

    def visit_and_at_once(self, path, script, meanwhile=lambda: None):
        """Runs `script` at the first instant that the page has a floor."""
        watcher = self.call("Page.addScriptToEvaluateOnNewDocument", source="""
            new MutationObserver((_, observer) => {
              if (!document.querySelector('.plan')) return
              observer.disconnect()
              %s
              window.hasActed = true
            }).observe(document, {childList: true, subtree: true})""" % script)
        self.load(path)
        meanwhile()
        self.expect("window.hasActed")
        self.call("Page.removeScriptToEvaluateOnNewDocument", **watcher)

    def press(self, *keys):
        for key in keys:
            self.call("Input.dispatchKeyEvent", type="keyDown", key=key)

    def lay(self, initials):
        """Lays a material on each gap in turn, by its key, and moves on to the next."""
        for initial in initials:
            self.press(initial, "ArrowRight")


def key_script(key):
    """A script that presses a key, for when DevTools would be too late."""
    return f"document.body.dispatchEvent(new KeyboardEvent('keydown', {{key: '{key}', bubbles: true}}))"


class QuietHandler(http.server.SimpleHTTPRequestHandler):
    def log_message(self, *_):
        pass


class BrowserTest(unittest.TestCase):
    """Each test starts with a tab on a new profile."""

    def setUp(self):
        handler = functools.partial(QuietHandler, directory=os.environ["SITE"])
        server = self.enterContext(http.server.ThreadingHTTPServer(("127.0.0.1", 0), handler))
        threading.Thread(target=server.serve_forever, daemon=True).start()
        self.addCleanup(server.shutdown)
        self.site = f"http://127.0.0.1:{server.server_port}"
        self.profile = self.enterContext(tempfile.TemporaryDirectory(ignore_cleanup_errors=True))
        self.start()
        self.addCleanup(lambda: self.chromium.kill())

    def start(self):
        self.chromium = Chromium(self.profile)
        self.tab = self.new_tab()

    def new_tab(self):
        return Tab(self.chromium, self.site)

    def play(self, floor, initials):
        self.tab.visit(f"/?floor={floor}")
        self.tab.lay(initials)

    def crash(self):
        time.sleep(2)
        self.chromium.kill()
        self.start()
